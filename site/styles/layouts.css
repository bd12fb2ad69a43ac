/* There are three layouts, and each starts from the one before it.

   wide      The stage is beside the sheet. This is the layout unless one of the others applies.
   stacked   The dog is above the story, and the page scrolls. It's for any window under 860 pixels
             wide, with a mouse or a finger, and for a touch screen under 560 tall.
   sideways  The dog is fixed beside the story, as there's no room above it. It's for a stacked
             window that's at least 560 pixels wide and under 560 tall, such as a phone on its side.

   Each file ends with what its layout gives up when it's short of room, and packing.css has the
   parts that are packed tighter in more than one.

   A size in pixels is about the window alone. A size in ems is about how much text will fit, and
   grows with the reader's font. An em is 16 pixels at the ordinary font size, and each comment
   gives the pixels for that. */
@import "./layouts/wide.css";
@import "./layouts/stacked.css";
@import "./layouts/sideways.css";
@import "./layouts/packing.css";
