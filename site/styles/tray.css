/* A long preview rises over the floor. It can't scroll, since it closes when the pointer leaves. */
.tray {
  position: relative;
  display: flex;
  flex-direction: column;
  align-self: end;
  justify-content: safe center;
  gap: 6px;
  min-height: 100%;
  padding: 10px 20px;
  background: var(--paper);
}

.tray p { margin: 0 }
.tray-title { font: 700 1.2rem/1.25 var(--font-heading) }
.quoted { display: flex; gap: 12px }
.forecast { display: flex; align-items: end; justify-content: space-between; gap: 8px }

/* A cause isn't falling, so none of these is red. */
.causes, .causes ol { display: flex; flex-wrap: wrap; align-items: baseline; gap: 2px 6px }
.causes { color: var(--muted-foreground); font-size: 0.82rem; line-height: 1.35 }
.causes ol { margin: 0; padding: 0; list-style: none }
.causes li { margin: 0; padding: 0 5px; border: 1px solid transparent; border-radius: 5px }
.causes [data-role="in_use"] { background: var(--foreground); color: var(--paper) }
.causes [data-role="spare"] { border: 1px dashed; color: var(--foreground) }
.causes [data-role="gone"] { padding: 0 }
.causes [data-role="gone"] b { text-decoration: line-through }

.effects { display: flex; flex-wrap: wrap; gap: 5px; margin: 0; padding: 0; list-style: none }

.effects li {
  margin: 0;
  padding: 2px 10px;
  border: 1px solid var(--edge);
  border-radius: 14px;
  font-size: 0.88rem;
}

.effects .loss { border-color: var(--snip); color: var(--snip); font-weight: 600 }
.effects .turn { border-color: var(--curl); background: var(--wool); color: var(--ink); font-weight: 600 }
