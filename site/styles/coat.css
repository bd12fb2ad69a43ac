.tuft { cursor: pointer; transition: translate 0.7s cubic-bezier(0.5, 0, 0.8, 0.6) }
.fluff { transition: scale 0.7s }
.tuft.fallen { pointer-events: none }
.tuft.fallen .fluff { scale: 0.62 0.36 }

.wool { fill: var(--wool); stroke: var(--ink); transition: fill 0.6s }
.curls { fill: none; stroke: var(--curl); stroke-width: 2.5; transition: stroke 0.6s }

.tuft-number {
  fill: var(--ink);
  font: 700 20px var(--font-sans);
  text-anchor: middle;
  dominant-baseline: central;
}

/* The preview. A number's dye fades by way of `color`, so that its red can come and go at once. */
.tuft-mark { color: var(--wool); fill: currentColor; transition: color 0.6s }
.doomed .tuft-mark { fill: #c22b37 }
.doomed .tuft-number { fill: #fff }
.doomed .fluff { animation: tremble 0.16s ease-in-out infinite alternate }
.tuft-label, .cut-line, .scissors { pointer-events: none }
.cut-line { fill: none; stroke: #c22b37; stroke-width: 7 }

.scissor-half { rotate: 22deg; animation: snip 0.45s ease-in-out infinite alternate }
.blade { fill: #eef2f5; stroke: var(--ink); stroke-width: 2.5 }
.handle { fill: none; stroke: var(--ink); stroke-width: 5 }

@keyframes tremble { from { rotate: -3deg } to { rotate: 3deg } }
@keyframes snip { to { rotate: 13deg } }

/* The arrows */
.thread { fill: none; pointer-events: none; animation: appear 0.5s }
.thread-halo { stroke: #ffffffc0; stroke-width: 8 }
.thread-line { stroke: var(--ink); stroke-width: 3.5 }
.chain { transition: opacity 0.2s }
.chain.faint { opacity: 0.2 }
.shifts .thread-line { stroke: #0b6b62; stroke-width: 4.5; stroke-dasharray: 7 8; animation: march 0.6s linear infinite }

@keyframes appear { from { opacity: 0 } }
@keyframes march { to { stroke-dashoffset: -15 } }
