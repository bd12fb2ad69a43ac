.finale {
  display: flex;
  flex: 1;
  flex-direction: column;
  justify-content: safe center;
  gap: 12px;
  padding: 16px 28px;
  overflow-y: auto;
  animation: appear 0.5s;
}

.finale > * { margin: 0 }
.finale .point { align-self: center }
.finale h2 { font: 700 clamp(1.6rem, 4dvh, 2.3rem)/1.2 var(--font-heading); text-align: center; overflow-wrap: anywhere; outline: none }
.byline { margin-top: -8px; color: var(--muted-foreground); font: italic 1rem var(--font-heading); text-align: center }
.tale { font: clamp(1rem, 2.3dvh, 1.3rem)/1.5 var(--font-heading) }
.tale::first-letter { font-size: 1.7em; font-weight: 700; line-height: 1 }

.finale .retitle { flex: none; align-self: center; margin-block: -6px }

/* It sits high, where a phone's keyboard won't cover it. */
.finale .titling { margin: min(12dvh, 6rem) auto auto }
.titling form { gap: 6px }
.titling p { margin: 0; font-size: 0.88rem }

.speech strong { display: block; color: #8e3d63; font: 700 0.78rem/1.6 var(--font-sans) }

.tray:has(.haircut) { gap: 2px; text-align: center }
.tray .haircut { font-size: 1.9rem }
.haircut + .words { font-style: italic }

.finished .tuft { cursor: default }
.finished .tuft:not(.fallen) .fluff { animation: flounce 0.5s ease-in-out 6 alternate }

@keyframes flounce { to { scale: 1.1; rotate: 8deg } }

/* A notice would otherwise cover the button that raised it. */
.toasts { --toasts-inset: 1rem 1rem auto auto }
