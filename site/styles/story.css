.ramble { flex: 1; margin: 0; padding: 10px; overflow-y: auto; list-style: none }
.ramble li { margin: 0 }

.line-of-story {
  display: flex;
  align-items: start;
  gap: 12px;
  width: 100%;
  padding: 6px 10px;
  border-radius: 10px;
  text-align: start;
}

.words { font: 1.08rem/1.45 var(--font-heading) }
.lead { font-style: italic; color: var(--muted-foreground) }

/* A tuft's number, in its dye. */
.puff {
  display: inline-grid;
  flex: none;
  place-items: center;
  width: 26px;
  height: 26px;
  border: 1.5px solid var(--curl);
  border-radius: 50%;
  background: var(--wool);
  color: var(--ink);
  font: 700 0.75rem/1 var(--font-sans);
}
