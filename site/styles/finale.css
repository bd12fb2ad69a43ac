.finale {
  display: flex;
  flex: 1;
  flex-direction: column;
  justify-content: safe center;
  gap: 12px;
  padding: 22px 32px;
  overflow-y: auto;
  animation: appear 0.5s;
}

.finale > * { margin: 0 }
.finale .point { align-self: center }
.finale h2 { font-size: 2.1rem; text-align: center; outline: none }
.byline { margin-top: -8px; color: var(--muted-foreground); font: italic 1rem var(--font-heading); text-align: center }
.tale { font: 1.14rem/1.5 var(--font-heading) }
.tale::first-letter { font-size: 1.7em; font-weight: 700; line-height: 1 }

.opinion {
  padding: 14px 18px;
  border-radius: 14px;
  background: color-mix(in srgb, var(--wool) 30%, transparent);
  box-shadow: inset 0 0 0 1px var(--curl);
}

.opinion figcaption { margin: 0 0 4px; color: inherit; font-size: 0.8rem; font-weight: 700 }

.opinion blockquote {
  margin: 0;
  padding: 0;
  border: 0;
  color: inherit;
  font: italic 1.12rem/1.4 var(--font-heading);
}

.tray:has(.haircut) { gap: 2px; text-align: center }
.tray .haircut { font-size: 2rem }

.finished .tuft { cursor: default }
.finished .tuft:not(.fallen) .fluff { animation: flounce 0.5s ease-in-out 6 alternate }

@keyframes flounce { to { scale: 1.1; rotate: 8deg } }

/* A notice would otherwise cover the button that raised it. */
.toasts { --toasts-inset: 1rem 1rem auto auto }
