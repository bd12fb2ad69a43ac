/* The stacked layout. The page scrolls. The dog stays at the top, where each cut can be seen, and the
   tray and the buttons stay at the bottom, under the thumb. */

:root {
  --footer-height: 3.6rem;
  /* Two lines of her speech and their margin, which scroll off before the dog sticks. */
  --speech-height: 3.6rem;
  /* What the footer and an ordinary tray cover of the page's end. */
  --covered-end: 11rem;
  /* Enough for three lines of the story. */
  --story-room: 7rem;
  --tray-share: 40dvh;
  --under-tray: var(--footer-height);
}

/* The tray may take its share of the window's height. While it's idle, with no preview or finished
   haircut to show, it also has to leave the story room. */
.tray { --tallest-tray: var(--tray-share) }

.tray:not(:has(.quoted, .haircut)) {
  --tallest-tray: min(var(--tray-share), 100dvh - var(--under-tray) - var(--story-room));
}

@media (width < 860px), (height < 560px) and (pointer: coarse) {
  /* A line that gets the focus is scrolled clear of the dog and the tray. */
  html { scroll-padding-block: 40dvh var(--covered-end) }
  .salon { display: block; max-width: 640px; padding: 0 0 var(--covered-end) }
  .masthead { justify-content: center; gap: 0; padding: 8px 8px 0 }
  .masthead h1 { width: 100%; font-size: 1.5rem; text-align: center }
  .masthead [role="tablist"] { flex-wrap: wrap; justify-content: center; row-gap: 0 }
  .masthead [role="tab"] { font-size: 0.85rem }
  .workbench { display: block }
  .stage { display: contents }
  .sheet { contain: none; overflow: hidden; border: 0; border-radius: 0 }
  .sheet > header { padding-inline: 14px }
  .sheet > header h2 { font-size: 1.15rem }
  .point { font-size: 0.8rem }

  .sheet > footer {
    position: fixed;
    inset: auto 0 0;
    flex-wrap: nowrap;
    gap: 0;
    height: var(--footer-height);
    padding: 0 max(8px, 50% - 314px);
    background: var(--paper);
  }

  .sheet > footer button { flex: initial; padding-inline: 9px; font-size: 0.85rem; line-height: 1.15; white-space: normal }
  .sheet > footer svg { display: none }

  .scene { position: sticky; top: calc(-1 * var(--speech-height)); z-index: 1 }
  .scene > svg { flex: none; max-height: 36dvh }
  .speech { min-height: 3.4em; margin: 8px 10px 0; padding: 4px 12px; align-content: center; font-size: 0.92rem }
  .speech::after { left: 36px }
  .tuft-number { font-size: 27px }

  .tray {
    position: fixed;
    inset: auto 0 var(--under-tray);
    z-index: 1;
    gap: 5px;
    min-height: 0;
    max-height: var(--tallest-tray);
    padding: 10px max(14px, 50% - 306px);
    overflow-y: auto;
    border-top: 1px solid var(--edge);
    box-shadow: 0 -4px 14px #0002;
  }

  .tray:has(.quoted) { --under-tray: 0px }
  .tray .muted { font-size: 0.82rem; line-height: 1.3 }
  .tray .words { font-size: 0.95rem; line-height: 1.3 }
  .tray-title { font-size: 1.05rem }
  .effects li, .causes { font-size: 0.78rem }
  .causes, .causes ol { column-gap: 4px }
  .causes li { padding-inline: 2px }

  .finale { padding: 18px }
  .finale h2 { font-size: 1.7rem }
  .salon:has(.finished) { padding-bottom: var(--footer-height) }
  .scene.finished, .finished + .tray { position: static; box-shadow: none }
}

/* With a mouse, a preview that rose over it would take it off its line, and close itself. */
@media (width < 860px) and (not (pointer: coarse)) {
  .salon:has(.line-of-story:hover) .tray:has(.quoted) { pointer-events: none }
}

/* Under 320 pixels wide (20em), the tray may take all its share, and the page has to end above it. */
@media (width < 20em) {
  .salon { padding-bottom: calc(var(--tray-share) + var(--footer-height)) }
}

/* The dog scrolls away where he would leave the story no room. He needs 520 pixels of height (32.5em),
   which is README.md's limit for a phone. The narrower it is, the more the words wrap: under 360 wide
   (22.5em) he needs 560 (35em), and under 256 (16em) he needs 640 (40em). */
@media (width < 860px) and (height < 32.5em), (width < 22.5em) and (height < 35em), (width < 16em) and (height < 40em) {
  html { scroll-padding-top: 0 }
  .scene { position: static }
  .scene > svg { max-height: 62dvh }

  /* A font of 39 pixels or more can bring the wide layout here too, whose tray has no other limit. */
  .tray:not(:has(.quoted, .haircut)) { max-height: var(--tallest-tray) }
}
