.scene {
  --skin: #f6cfc2;
  position: relative;
  display: flex;
  flex-direction: column;
  min-height: 0;
  overflow: hidden;
  background: repeating-linear-gradient(90deg, var(--wall) 0 34px, var(--stripe) 34px 68px);
  color: var(--ink);
}

.scene > svg {
  flex: 1 0 200px;
  width: 100%;
  min-height: 0;
  overflow: visible;
  stroke-width: 3;
  stroke-linecap: round;
  stroke-linejoin: round;
  user-select: none;
  touch-action: manipulation;
  -webkit-tap-highlight-color: transparent;
}

.customer-goose {
  --wall: #d7ece4;
  --stripe: #cce5dc;
  --wainscot: #a9d0c4;
  --dress: #8e3d63;
  --hat: #5c3a6e;
  --trimming: #f2a541;
  --hair: #d9d3e6;
  --face: #f7d6bd;
}

.customer-marrow {
  --wall: #fbeccb;
  --stripe: #f7e3b8;
  --wainscot: #e6c58c;
  --dress: #3f7d4e;
  --hat: #e9c46a;
  --trimming: #d9534a;
  --hair: #4a4048;
  --face: #a9704c;
}

.customer-ferry {
  --wall: #f9dfdb;
  --stripe: #f5d3ce;
  --wainscot: #dfaea9;
  --dress: #2d4a7a;
  --hat: #fffaf0;
  --trimming: #d9534a;
  --hair: #d9823f;
  --face: #f3cdb0;
}

.speech {
  position: relative;
  align-self: start;
  margin: 14px 16px 0;
  padding: 9px 16px;
  border: 2px solid var(--ink);
  border-radius: 16px;
  background: #fff;
  font: italic 1.1rem/1.3 var(--font-heading);
  transform-origin: 90px 100%;
  animation: pipe-up 0.25s ease-out;
}

.speech::after {
  content: "";
  position: absolute;
  bottom: -9px;
  left: 84px;
  width: 14px;
  height: 14px;
  border: solid var(--ink);
  border-width: 0 2px 2px 0;
  background: #fff;
  rotate: 45deg;
}

/* The room */
.wainscot { fill: var(--wainscot) }
.rail { fill: #fffaf0 }
.floor { fill: #c99b72 }
.shadow { fill: #3b2b3a22 }
.table { fill: #e8695f; stroke: var(--ink) }
.table-legs { stroke: var(--ink); stroke-width: 9 }
.line { fill: none; stroke: var(--ink) }
.pupil, .nose, .shoe { fill: var(--ink) }

/* The owner */
.dress { fill: var(--dress); stroke: var(--ink) }
.sleeve-edge { fill: none; stroke: var(--ink); stroke-width: 31 }
.sleeve { fill: none; stroke: var(--dress); stroke-width: 25 }
.stocking { stroke: #8a6a62; stroke-width: 17 }
.face { fill: var(--face); stroke: var(--ink) }
.hair { fill: var(--hair); stroke: var(--ink) }
.rouge, .blush { fill: #e8695f55 }
.lens { fill: #ffffffcc; stroke: var(--ink) }
.mouth { fill: #5e1c2c; stroke: var(--ink); stroke-width: 2 }
.pearl { fill: #fffaf0 }
.pearls { fill: none; stroke: #fffaf0; stroke-width: 10; stroke-dasharray: 0 11 }
.hat { fill: var(--hat); stroke: var(--ink) }
.hatband { fill: none; stroke: var(--trimming); stroke-width: 8; stroke-linecap: butt }
.feather, .bag { fill: var(--trimming); stroke: var(--ink) }

/* The dog */
.skin { fill: var(--skin); stroke: var(--ink) }
.skin-patch { fill: var(--skin) }
.ear { fill: #e9b1a5 }
.limb-edge { fill: none; stroke: var(--ink); stroke-width: 21 }
.limb { fill: none; stroke: var(--skin); stroke-width: 15 }
.limb.far { stroke: #e9b1a5 }
.ribs { fill: none; stroke: #d99c90 }
.collar { fill: none; stroke: #1f6f68; stroke-width: 10 }
.tag { fill: #ffd978; stroke: var(--ink) }
.tongue { fill: #ef7d8b; stroke: var(--ink) }
.eye-white { fill: #fff; stroke: var(--ink) }

/* She talks until there's nothing left to say, and the dog keeps an eye on the scissors. */
.mouth, .eye { transform-box: fill-box; transform-origin: center }
.mouth { animation: chatter 0.9s linear infinite }
.gesture { transform-origin: 162px 282px; animation: wag-finger 1.4s ease-in-out infinite alternate }
.eye { animation: blink 5s infinite }
.eye .pupil, .brows, .tongue { transition: translate 0.2s }
.finished :is(.mouth, .gesture) { animation: none }
.finished .mouth { scale: 1.2 0.3 }
.scene:has(.scissors) .eye .pupil { translate: 7px 0 }
.scene:has(.scissors) .tongue { translate: 0 -27px }
.scene:has(.scissors) .brows, .finished .brows { translate: 0 -5px }

@keyframes chatter { 20%, 55% { scale: 1.1 0.25 } 35%, 80% { scale: 0.85 0.9 } }
@keyframes wag-finger { to { rotate: 9deg } }
@keyframes blink { 0%, 96%, 100% { scale: 1 } 98% { scale: 1 0.1 } }
@keyframes pipe-up { from { scale: 0.85; opacity: 0 } }
