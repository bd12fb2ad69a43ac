.order-pad {
  container-type: inline-size;
  display: grid;
  gap: 6px;
  padding: 8px 14px;
  border-bottom: 1px solid var(--edge);
  font-size: 0.85rem;
  line-height: 1.3;
}

.order-pad p { margin: 0 }

.orders { display: grid; grid-template-columns: repeat(3, minmax(0, auto)); gap: 6px }

.order {
  display: flex;
  align-items: center;
  justify-content: center;
  gap: 6px;
  min-height: 2.75rem;
  padding: 2px 4px;
  border: 1px solid var(--curl);
  border-radius: 10px;
  font-size: inherit;
  line-height: 1.2;
  text-align: start;
}

.order b { display: block }
.order.taken { background: var(--wool); box-shadow: inset 0 0 0 1px var(--curl); color: var(--ink) }

.conditions { display: grid; grid: repeat(3, auto) / auto-flow auto; gap: 1px 6px; margin: 0; padding: 0; list-style: none }
.conditions li { position: relative; display: flex; align-items: center; gap: 4px; margin: 0 }
.conditions svg { flex: none; width: 1.1em; height: 1.1em }
.conditions .met { color: light-dark(#176b4d, #7fd6b0) }

.counted { color: var(--muted-foreground); font-size: 0.92em }
.counted b { color: var(--foreground) }

/* The answer goes beside its button, or the story would move as it came and went. */
.hint { display: flex; align-items: center; gap: 8px }
.hint button { flex: none }
.hint p { font-weight: 700 }

.reply { display: flex; align-items: center; gap: 14px; padding: 12px 20px; border-bottom: 1px solid var(--edge); font-size: 0.85rem }
.reply p { margin: 0 }
.reply .words { display: block; font-style: italic }
.reply .medal { width: 2.2rem }

/* Until it's won, a medal is only an outline. */
.medal { flex: none; width: 1.6em; fill: none; stroke: var(--curl); stroke-width: 2.5; stroke-linejoin: round }
.medal-tick { display: none }
.awarded { stroke: var(--ink) }
.awarded .medal-ribbon { fill: var(--curl) }
.awarded .medal-disc { fill: #f5c542 }
.awarded .medal-tick { display: inline; stroke-width: 4; stroke-linecap: round }
.reply .awarded { animation: pin-on 0.6s cubic-bezier(0.3, 1.8, 0.5, 1) }
