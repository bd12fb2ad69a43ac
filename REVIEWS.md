# Reviews

## 2027-01-09, after Retitle

Three small bugs, all in which titles are accepted. None was found in the cuts, previews, tales, Undo,
orders, hints or prizes.

Below, TALE is `?story=goose&cuts=1-3-4-7-9-10-12&finished=yes`, which is titled "The First Wife".

### Bugs, worst first

Each was seen both by typing the title into Retitle and by opening the address.

**1. Invisible characters get "because" or "so" into a title.**

- *Input:* TALE with
  `&title=%E2%80%8Fe%E2%80%8Fs%E2%80%8Fu%E2%80%8Fa%E2%80%8Fc%E2%80%8Fe%E2%80%8Fb`. That's "esuaceb",
  with a right-to-left mark, U+200F, before each letter.
- *Right answer:* it's refused, or ignored in an address, or else shown as "esuaceb". SPEC.md keeps the
  word for real causal links, and README.md said that an invisible character hides neither word.
- *What it did:* the heading reads "because", in ordinary letters, and the copied link gives a friend
  the same. `%E2%80%8Fo%E2%80%8Fs` reads "so". `And%E3%85%A4so%E3%85%A4she` is accepted too, and shows
  "so" as a word apart, between two Hangul fillers, which this machine's fonts draw as boxes. It takes
  a reader who means to do it.

**2. A longer word is refused as "so" if it has a ligature.**

- *Input:* Retitle TALE "Soﬁa's Goose", with the single character ﬁ, U+FB01, as text that's pasted from
  a PDF may have. In an address, `&title=So%EF%AC%81a`.
- *Right answer:* it's saved. The ticket allows plain text in any alphabet, and README.md says that a
  longer word is fine.
- *What it did:* "Word 1 is kept for the tale's real causes. Try a title without it." The address's
  title is ignored.

**3. A title with nothing to see can be saved.**

- *Input:* TALE with `&title=%E2%A0%80`. That's the blank Braille cell, U+2800, which people paste to
  get an empty name.
- *Right answer:* "The First Wife". README.md says that a title with nothing in it that can be seen is
  blank, and a blank one brings hers back.
- *What it did:* the heading is empty, as is the copied tale's first line, and the address keeps `title=`.

### For the owner to decide

- **Should an ordinary title be refused for "so"?** "So Long, Maud" is, though the ticket allows any
  plain text, and the reason doesn't name the word. README.md lists this as left open.
- **Look-alike letters pass,** as README.md says. "Sо whаt", with a Cyrillic о and а, and "ＳＯ ＷＨＡＴ"
  are both saved.
- **A slow second press on Keep clipping changes the haircut,** since Undo and Start over take its
  place. With a finger at 390 by 844, open TALE and tap the button's middle twice, half a second apart.
  The cut of 12 is taken back, and there's no redo. At its right end, the second tap starts over, which
  Undo can mend until a reload. A mouse does the same, and a quick double click or tap is harmless.
- **A short, narrow phone loses sight of the dog.** At 375 by 553, open `?story=goose&cuts=1-3-4`,
  scroll to line 8 and tap it. The preview's words show, but the dog and its marks have scrolled away.
  At 375 by 560 the dog stays. A comment in phone.css says that this is meant.
- **A low, wide window cuts off the preview's words.** With a mouse at 1093 by 500, open
  `?story=goose&cuts=1-3` and point at 4. The marks show, but its causes and "Takes 5 with it" are
  below the window's edge until the page is scrolled.
- **On a phone, a preview can cover the line that opened it.** At 390 by 844, open
  `?story=goose&cuts=1-3-4-7-9-10-12` and tap line 8 just above the panel. A second tap in that place
  does nothing, though the page says to tap again. Snip still shows.

### What was tried

All of it was on the built site, in headless Chromium. No real phone or other browser was tried.

- 720 random steps by mouse and keys, against a model written for this review: 334 previews and cuts,
  45 hints and 26 showings, mixed with Undo, Start over, orders, changes of customer and reloads. The
  marks, sentences, joining words, conditions, hints, medals and address all agreed with it.
- 35 titles, with each saved one read back from the page, the copied tale and its link: markup, `%`
  and `&`, 40 and 41 code points, emoji, right-to-left text, odd spaces and invisible characters. Also
  an input method's Enter, Ctrl+Z and Escape in the field, and each way that a title is dropped.
- Addresses with repeated, huge or senseless cuts, broken escapes and unknown stories, and Back from
  another link.
- Double clicks and taps, a held Enter, a held arrow key on the customers, and a drag between tufts.
- Two tabs winning at once, which kept both prizes. Damaged storage is set aside, and blocked storage
  gets a notice.
- The longest previews and a long opinion in 25 sizes of window, from 320 by 454 to 1366 by 650.
