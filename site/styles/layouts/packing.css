/* The parts that are packed tighter when they're short of room, in more than one layout. */

/* The tray is packed where a whole preview wouldn't otherwise fit under the dog's ankles: in the wide
   layout's low window, on a phone under 360 pixels wide, and on an upright one from 520 to 699 tall. */
@media (width >= 860px) and (height < 600px) and (not (pointer: coarse)),
  (width < 360px),
  (width < 560px) and (520px <= height < 700px) {
  .tray { gap: 3px; padding: 6px 12px }
  .effects { gap: 3px }
  .effects li { padding-block: 0 }

  /* The phones are short of width too, and let a preview rise higher. */
  @media (width < 560px) {
    .tray { padding-inline: 8px }
    .tray:has(.quoted) { --tray-share: 45dvh }
    .effects li { padding-inline: 6px }
  }

  @media (width < 360px) {
    .tray .words { font-size: 0.88rem; line-height: 1.2 }
  }
}

/* Under 1180 pixels wide, the three orders have to be smaller to share a row. */
@media (width < 1180px) {
  .order-pad { padding-inline: 10px; font-size: 0.76rem }
  .orders, .order { gap: 3px }
  .order { padding-inline: 2px }
  .order .medal { width: 1.3em }
}

/* Large text can leave the order pad and the shelf under 256 pixels wide (16rem), which is too little
   for their rows. */
@container (width < 16rem) {
  .orders, .conditions { grid: none }
  .shelf ul { flex-wrap: wrap; column-gap: 12px }
}
