.shelf { container-type: inline-size; padding: 8px 14px; border-top: 1px solid var(--edge); font-size: 0.8rem; text-align: center }
.shelf p { margin: 0 0 4px; color: var(--muted-foreground) }
.shelf ul { display: flex; justify-content: space-evenly; gap: 4px; margin: 0; padding: 0; list-style: none }
.shelf li { display: grid; justify-items: center; margin: 0; color: var(--muted-foreground) }
.shelf li.won { color: inherit; font-weight: 700 }
.shelf svg { width: 27px; height: 36px; overflow: visible }

/* Until it's won, a rosette is only an outline. */
.rosette { fill: var(--paper); stroke: var(--curl); stroke-width: 2.5; stroke-linejoin: round }
.rosette .star { display: none }
.won .rosette { stroke: var(--ink); stroke-width: 2; animation: pin-on 0.6s cubic-bezier(0.3, 1.8, 0.5, 1) }
.won .ribbon { fill: var(--curl) }
.won .frill { fill: var(--wool) }
.won .boss { fill: #fffaf0 }
.won .star { display: inline; fill: var(--curl); stroke: none }
.prize .rosette { stroke-width: 1.4 }

@keyframes pin-on { from { scale: 0; rotate: -60deg } }
