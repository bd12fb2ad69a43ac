/* On a small screen the page scrolls. The dog stays at the top, where each cut can be seen, and
   the tray and the buttons stay at the bottom, under the thumb. */
@media (width < 860px), (height < 560px) and (pointer: coarse) {
  html { scroll-padding-block: 40dvh 11rem }
  .salon { display: block; max-width: 640px; padding: 0 0 11rem }
  .masthead { justify-content: center; gap: 0; padding: 8px 8px 0 }
  .masthead h1 { width: 100%; font-size: 1.5rem; text-align: center }
  .masthead [role="tablist"] { flex-wrap: wrap; justify-content: center; row-gap: 0 }
  .masthead [role="tab"] { font-size: 0.85rem }
  .workbench { display: block }
  .stage { display: contents }
  .sheet { contain: none; overflow: hidden; border: 0; border-radius: 0 }
  .sheet > header { padding-inline: 14px }
  .sheet > header h2 { font-size: 1.15rem }
  .point { font-size: 0.8rem }

  .sheet > footer {
    position: fixed;
    inset: auto 0 0;
    flex-wrap: nowrap;
    gap: 0;
    height: 3.6rem;
    padding: 0 max(8px, 50% - 314px);
    background: var(--paper);
  }

  .sheet > footer button { flex: initial; padding-inline: 9px; font-size: 0.85rem; line-height: 1.15; white-space: normal }
  .sheet > footer svg { display: none }

  .scene { position: sticky; top: -3.6rem; z-index: 1 }
  .scene > svg { flex: none; max-height: 36dvh }
  .speech { min-height: 3.4em; margin: 8px 10px 0; padding: 4px 12px; align-content: center; font-size: 0.92rem }
  .speech::after { left: 36px }
  .tuft-number { font-size: 27px }

  .tray {
    position: fixed;
    inset: auto 0 3.6rem;
    z-index: 1;
    gap: 5px;
    min-height: 0;
    max-height: 40dvh;
    padding: 10px max(14px, 50% - 306px);
    overflow-y: auto;
    border-top: 1px solid var(--edge);
    box-shadow: 0 -4px 14px #0002;
  }

  .tray:has(.quoted) { bottom: 0 }
  .tray .muted { font-size: 0.82rem; line-height: 1.3 }
  .tray .words { font-size: 0.95rem; line-height: 1.3 }
  .tray-title { font-size: 1.05rem }
  .effects li, .causes { font-size: 0.78rem }
  .causes, .causes ol { column-gap: 4px }
  .causes li { padding-inline: 2px }

  .finale { padding: 18px }
  .finale h2 { font-size: 1.7rem }
  .salon:has(.finished) { padding-bottom: 3.6rem }
  .scene.finished, .finished + .tray { position: static; box-shadow: none }
}

/* A narrow or short phone packs a preview tightly, to fit all of it under the dog's ankles. */
@media (width < 360px), (width < 560px) and (520px <= height < 700px) {
  .tray { gap: 3px; padding: 6px 8px }
  .tray:has(.quoted) { max-height: 45dvh }
  .effects { gap: 3px }
  .effects li { padding: 0 6px }
}

@media (width < 360px) {
  .tray .words { font-size: 0.88rem; line-height: 1.2 }
}

/* A preview that rose over the mouse would take it off its line, and close itself. */
@media (width < 860px) and (not (pointer: coarse)) {
  .salon:has(.line-of-story:hover) .tray:has(.quoted) { pointer-events: none }
}

/* Large text makes a tall tray on a narrow screen, and the page has to end above it. */
@media (width < 20em) {
  .salon { padding-bottom: calc(40dvh + 3.6rem) }
}

/* A window that's low for its size of text has no room to keep the dog in view. Nor may the tray's
   idle words take the story's last few lines. */
@media (width < 860px) and (height < 32.5em), (width < 22.5em) and (height < 35em), (width < 16em) and (height < 40em) {
  html { scroll-padding-top: 0 }
  .scene { position: static }
  .scene > svg { max-height: 62dvh }
  .tray:not(:has(.quoted, .haircut)) { max-height: min(40dvh, 100dvh - 10.6rem) }
}

/* A phone on its side keeps the dog and the buttons on the left. The story scrolls on the right, with
   the tray at its foot, where no preview can reach the dog. */
@media (560px <= width < 860px) and (height < 560px), (560px <= width) and (height < 560px) and (pointer: coarse) {
  html { scroll-padding-top: 0 }
  .salon { max-width: none; min-height: 0; padding-left: 50vw }
  .masthead h1 { font-size: 1.25rem }

  .scene, .scene.finished { position: fixed; inset: 0 auto 3.6rem 0; width: 50vw }
  .scene > svg { flex: 1; max-height: none }
  .speech { flex: none; min-height: 0 }
  .sheet > footer { width: 50vw; padding-inline: 8px }
  .sheet > footer button { padding-inline: 7px; font-size: min(0.85rem, 2.1vw) }

  .tray { inset: auto 0 0 50vw; max-height: 100dvh; padding-inline: 14px }
  .tray:not(:has(.quoted, .haircut)) { max-height: calc(100dvh - 7rem) }
  .line-of-story .words { font-size: 0.95rem }

  /* In large text, her opinion can be longer than the screen. */
  .scene.finished { overflow-y: auto }
  .scene.finished > svg { min-height: 20dvh; overflow: hidden }

  /* Snip follows the effects, which then have the tray's whole width. */
  .forecast { flex-wrap: wrap; justify-content: start; gap: 5px }
  .forecast .effects { display: contents }
  .forecast button { margin-inline-start: auto }
}
