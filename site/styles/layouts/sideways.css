/* The sideways layout. The dog and the buttons stay on the left. The story scrolls on the right, with
   the tray at its foot, where no preview can reach the dog. */
@media (560px <= width < 860px) and (height < 560px), (560px <= width) and (height < 560px) and (pointer: coarse) {
  html { scroll-padding-top: 0 }
  .salon { max-width: none; min-height: 0; padding-left: 50vw }
  .masthead h1 { font-size: 1.25rem }

  .scene, .scene.finished { position: fixed; inset: 0 auto var(--footer-height) 0; width: 50vw }
  .scene > svg { flex: 1; max-height: none }
  .speech { flex: none; min-height: 0 }
  .sheet > footer { width: 50vw; padding-inline: 8px }
  .sheet > footer button { padding-inline: 7px; font-size: min(0.85rem, 2.1vw) }

  .tray { --tray-share: 100dvh; --under-tray: 0px; left: 50vw; padding-inline: 14px }
  .line-of-story .words { font-size: 0.95rem }

  /* In large text, her opinion can be longer than the screen. */
  .scene.finished { overflow-y: auto }
  .scene.finished > svg { min-height: 20dvh; overflow: hidden }

  /* Snip follows the effects, which then have the tray's whole width. */
  .forecast { flex-wrap: wrap; justify-content: start; gap: 5px }
  .forecast .effects { display: contents }
  .forecast button { margin-inline-start: auto }
}
