.ramble { flex: 1; margin: 0; padding: 10px; overflow-y: auto; list-style: none }
.ramble li { margin: 0 }

.line-of-story {
  display: flex;
  align-items: start;
  justify-content: start;
  gap: 12px;
  width: 100%;
  padding: 6px 10px;
  border-radius: 10px;
  text-align: start;
}

.words { font: 1.08rem/1.45 var(--font-heading) }
.lead { font-style: italic; color: var(--muted-foreground) }

/* A tuft's number, in its dye. */
.puff {
  display: inline-grid;
  flex: none;
  place-items: center;
  width: 26px;
  height: 26px;
  border: 1.5px solid var(--curl);
  border-radius: 50%;
  background: var(--wool);
  color: var(--ink);
  font: 700 0.75rem/1 var(--font-sans);
}

/* A button's fade would keep a line red after its preview. */
.line-of-story { cursor: pointer; transition: none }
.line-of-story.shifted { background: color-mix(in srgb, var(--wool) 24%, transparent) }
.line-of-story.doomed { background: color-mix(in srgb, var(--snip) 12%, transparent) }
.line-of-story.doomed :is(.words, .lead) { color: var(--snip) }
.line-of-story.doomed .puff { border-color: #c22b37; background: #c22b37; color: #fff }

.point, .new-cause {
  margin: 0;
  border-radius: 99px;
  background: var(--wool);
  box-shadow: inset 0 0 0 1px var(--curl);
  color: var(--ink);
  font-weight: 600;
}

.point { padding: 4px 12px; transition: background 0.6s }
.new-cause { margin-inline-start: 8px; padding: 1px 8px; font-size: 0.72rem; white-space: nowrap }
