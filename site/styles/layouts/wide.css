/* The wide layout: the stage on the left, and the sheet on the right. */
body { background: var(--counter) }

/* It fills the window, and outgrows it only if her words, the picture and the tray need more. */
.salon {
  display: grid;
  grid-template-rows: auto minmax(0, 1fr);
  gap: 14px;
  min-height: max(100dvh, 600px);
  max-width: 1560px;
  margin-inline: auto;
  padding: 14px 24px 20px;
}

.masthead { display: flex; flex-wrap: wrap; align-items: center; justify-content: space-between; gap: 6px 20px }
.masthead h1 { margin: 0; font-size: 1.9rem; font-style: italic }

.workbench {
  display: grid;
  height: 100%;
  margin: 0;
  padding: 0;
  grid-template-columns: minmax(0, 7fr) minmax(0, 5fr);
  grid-template-rows: minmax(0, 1fr);
  gap: 20px;
}

/* The tray's row is fixed, or the dog would move under the pointer as the words changed. */
.stage { display: grid; grid-template: minmax(0, 1fr) 9.6rem / minmax(0, 1fr) }
.sheet { display: flex; flex-direction: column }

.stage, .sheet {
  overflow: hidden;
  border: 1px solid var(--edge);
  border-radius: 18px;
  background: var(--paper);
}

/* The sheet is as tall as the stage, whatever it holds, and scrolls if that won't fit. */
.sheet { contain: size; overflow-y: auto }
.ramble, .finale { min-height: 6rem }

.sheet > header, .sheet > footer {
  display: flex;
  flex-wrap: wrap;
  align-items: center;
  gap: 6px;
  padding: 12px 20px;
}

.sheet > header { justify-content: space-between; border-bottom: 1px solid var(--edge) }
.sheet > footer { padding-inline: 12px; border-top: 1px solid var(--edge) }
.sheet > header h2 { margin: 0; font: 700 1.35rem/1.2 var(--font-heading) }
.finish { margin-inline-start: auto }

/* Under 1180 pixels wide, the words and buttons are smaller. A phone on its side may be this wide
   too, and `.salon` lets it keep these sizes in place of the stacked layout's. */
@media (860px <= width < 1180px) {
  .salon .words { font-size: 0.95rem; line-height: 1.3 }
  .salon .effects li, .salon .point { font-size: 0.78rem }
  .salon .speech { font-size: 1rem }
  .sheet > header h2 { font-size: 1.15rem }
  .sheet > footer { gap: 0 }
  .sheet > footer button { padding-inline: 9px }
  .sheet > footer svg { display: none }
}

/* Under 760 pixels tall (47.5em), an order's conditions take the place of the shelf's sentence, which
   leaves the story a few lines. */
@media (width >= 860px) and (height < 47.5em) {
  .sheet:has(.conditions) .shelf { padding-block: 4px }
  .sheet:has(.conditions) .shelf p { display: none }
  .sheet:has(.conditions) .shelf svg { width: 18px; height: 24px }
}

/* The story needs 860 by 600 pixels (53.75em by 37.5em) to scroll by itself. With less, the whole sheet
   scrolls, under its buttons. */
@media (width >= 860px) and ((width < 53.75em) or (height < 37.5em)) {
  .sheet { scroll-padding-bottom: 8rem }
  .sheet > :is(.ramble, .finale) { flex: 1 0 auto }
  .sheet > footer { position: sticky; bottom: 0; background: var(--paper) }
}

/* A mouse can't scroll to a preview's words without closing it. So under 600 pixels tall, the whole
   stage shrinks to fit, down to 480. packing.css packs the tray. */
@media (width >= 860px) and (height < 600px) and (not (pointer: coarse)) {
  .salon { gap: 6px; min-height: max(100dvh, 480px); padding-block: 6px 8px }
  .stage { grid-template-rows: minmax(0, 1fr) 8.4rem }
  .scene > svg { flex-basis: 10rem }
  .tuft-number { font-size: 27px }
}
