# Reviews

## 2027-01-09, a second look

One bug, which needs the browser's text to be set very large. This review looked where the one below
didn't. The code hasn't changed since, so that one's three bugs are still open.

### The bug

**With very large text, the story can't be read, and Show the owner can be out of a mouse's reach.**

- *Input:* set the browser's default font size to 24 pixels, which is Chromium's "Very large", and don't
  zoom. Then, with a mouse:
  1. At 860 by 760, open `?story=ferry&order=3&cuts=1-4-5-6-10`, which fills its order.
  2. At 1280 by 600, open `?story=ferry`.
  3. At 1280 by 600, open `?story=ferry&order=2&cuts=1-4-5-6-10-20&finished=yes`.
- *Right answer:* the story or the tale can be read, and every button can be reached, by scrolling if
  need be. SPEC.md has readers finish with a short tale, and README.md has them click its lines and show
  the owner.
- *What it did:*
  1. Undo, Start over and Show the owner are cut off below the sheet's edge, and the wheel doesn't bring
     them up. Tab still reaches Show the owner. The story is a slit 20 pixels high. At 1180 by 760 it's
     the same slit, and only the top edge of Show the owner shows, without its words.
  2. The story is a slit 22 pixels high, which is less than one line, and opens with no word showing.
  3. The title and tale share a slit 32 pixels high, only the top edge of Copy tale and link shows, and
     the dog is about 50 pixels tall.

  At 16 and 20 pixels, none of the twelve sizes of window that were compared lost its last button, and
  the story always had 90 pixels or more.

### For the owner to decide

- **She praises ankles that are bare.** Open `?story=goose&order=2`, follow the hints and show her. She
  says "four warm ankles", though the hints had 9 clipped, and the picture has three. Mrs. Kowalski's
  order 3 gets "a cheese to each ankle", and the only haircut that fills it has three too.
- **A friend's link pins a rosette on the wall, though it wins nothing.** In a fresh browser, open
  `?story=ferry&order=3&cuts=1-4-5-6-10&finished=yes`. The picture has the large rosette, just as after
  a win, while the shelf says that it's not won yet.
- **The page is blank without its script,** whether that's slow to come, fails to load or is turned off.
  Nothing tells the reader why.
- **After a burst of changes, the address is half a second late.** Change customer 120 times in five
  seconds by the arrow key, clip a tuft, and reload within 0.3 seconds: the cut is lost. The lag showed
  after 60 such changes, but not after 45, nor at three a second.
- **The notice for full storage covers most of Keep clipping** at 1280 by 800, until it's dismissed.

### What was tried

All but the last was on the built site, in headless Chromium. No real phone, screen reader or other
browser was tried.

- Default font sizes from 16 to 32 pixels, tablets, and windows as small as a zoom of 400% makes them.
  Forced colors, dark mode, and the names that a screen reader is given.
- A tap on each of the 20 tufts on five touch screens, which always aimed at the right one. Tab and
  Shift+Tab through the page in eight windows, where the focus always showed and had its own preview.
- Ctrl+Z in Retitle with the focus on its buttons, its backdrop or nothing, which never touched the dog.
  Ctrl+Z with Caps Lock, Shift, AltGr, and Russian and German keys. Five quick clicks on Undo.
- Winning with full storage and again once it was freed, after Back to a cached page, and in a tab left
  open from an older build. Each kept its prizes. Clipping and hints also worked offline.
- A separate model of all 56,483 haircuts of eight tufts or fewer, in which each of the nine orders can
  be filled. All three stories were read against their causes and their orders' words.

## 2027-01-09, after Retitle

Three small bugs, all in which titles are accepted. None was found in the cuts, previews, tales, Undo,
orders, hints or prizes.

Below, TALE is `?story=goose&cuts=1-3-4-7-9-10-12&finished=yes`, which is titled "The First Wife".

### Bugs, worst first

Each was seen both by typing the title into Retitle and by opening the address.

**1. Invisible characters get "because" or "so" into a title.**

- *Input:* TALE with
  `&title=%E2%80%8Fe%E2%80%8Fs%E2%80%8Fu%E2%80%8Fa%E2%80%8Fc%E2%80%8Fe%E2%80%8Fb`. That's "esuaceb",
  with a right-to-left mark, U+200F, before each letter.
- *Right answer:* it's refused, or ignored in an address, or else shown as "esuaceb". SPEC.md keeps the
  word for real causal links, and README.md said that an invisible character hides neither word.
- *What it did:* the heading reads "because", in ordinary letters, and the copied link gives a friend
  the same. `%E2%80%8Fo%E2%80%8Fs` reads "so". `And%E3%85%A4so%E3%85%A4she` is accepted too, and shows
  "so" as a word apart, between two Hangul fillers, which this machine's fonts draw as boxes. It takes
  a reader who means to do it.

**2. A longer word is refused as "so" if it has a ligature.**

- *Input:* Retitle TALE "Soﬁa's Goose", with the single character ﬁ, U+FB01, as text that's pasted from
  a PDF may have. In an address, `&title=So%EF%AC%81a`.
- *Right answer:* it's saved. The ticket allows plain text in any alphabet, and README.md says that a
  longer word is fine.
- *What it did:* "Word 1 is kept for the tale's real causes. Try a title without it." The address's
  title is ignored.

**3. A title with nothing to see can be saved.**

- *Input:* TALE with `&title=%E2%A0%80`. That's the blank Braille cell, U+2800, which people paste to
  get an empty name.
- *Right answer:* "The First Wife". README.md says that a title with nothing in it that can be seen is
  blank, and a blank one brings hers back.
- *What it did:* the heading is empty, as is the copied tale's first line, and the address keeps `title=`.

### For the owner to decide

- **Should an ordinary title be refused for "so"?** "So Long, Maud" is, though the ticket allows any
  plain text, and the reason doesn't name the word. README.md lists this as left open.
- **Look-alike letters pass,** as README.md says. "Sо whаt", with a Cyrillic о and а, and "ＳＯ ＷＨＡＴ"
  are both saved.
- **A slow second press on Keep clipping changes the haircut,** since Undo and Start over take its
  place. With a finger at 390 by 844, open TALE and tap the button's middle twice, half a second apart.
  The cut of 12 is taken back, and there's no redo. At its right end, the second tap starts over, which
  Undo can mend until a reload. A mouse does the same, and a quick double click or tap is harmless.
- **A short, narrow phone loses sight of the dog.** At 375 by 553, open `?story=goose&cuts=1-3-4`,
  scroll to line 8 and tap it. The preview's words show, but the dog and its marks have scrolled away.
  At 375 by 560 the dog stays. A comment in phone.css says that this is meant.
- **A low, wide window cuts off the preview's words.** With a mouse at 1093 by 500, open
  `?story=goose&cuts=1-3` and point at 4. The marks show, but its causes and "Takes 5 with it" are
  below the window's edge until the page is scrolled.
- **On a phone, a preview can cover the line that opened it.** At 390 by 844, open
  `?story=goose&cuts=1-3-4-7-9-10-12` and tap line 8 just above the panel. A second tap in that place
  does nothing, though the page says to tap again. Snip still shows.

### What was tried

All of it was on the built site, in headless Chromium. No real phone or other browser was tried.

- 720 random steps by mouse and keys, against a model written for this review: 334 previews and cuts,
  45 hints and 26 showings, mixed with Undo, Start over, orders, changes of customer and reloads. The
  marks, sentences, joining words, conditions, hints, medals and address all agreed with it.
- 35 titles, with each saved one read back from the page, the copied tale and its link: markup, `%`
  and `&`, 40 and 41 code points, emoji, right-to-left text, odd spaces and invisible characters. Also
  an input method's Enter, Ctrl+Z and Escape in the field, and each way that a title is dropped.
- Addresses with repeated, huge or senseless cuts, broken escapes and unknown stories, and Back from
  another link.
- Double clicks and taps, a held Enter, a held arrow key on the customers, and a drag between tufts.
- Two tabs winning at once, which kept both prizes. Damaged storage is set aside, and blocked storage
  gets a notice.
- The longest previews and a long opinion in 25 sizes of window, from 320 by 454 to 1366 by 650.
