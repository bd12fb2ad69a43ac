# Clip the Shaggy Dog

This is a web page where you shorten a rambling story by giving a poodle a haircut. A customer tells
the groomer an endless anecdote, and each incident in it is a tuft on her dog. When you clip one, the
later incidents lean on another cause or fall away, and the rescue of a goose can turn into a theft or
a courtship. There are three customers, and each has a story with five endings and three orders to fill.

## How to run it

The page is HTML and SVG, written in Stet. You need Stet, and Node 22.15 or later. Run
`stet run --watch` in this folder, and it serves the page at http://127.0.0.1:8080. To publish it, run
`stet release`, which writes the site to site/dist.

## How to finish a tale

A tale can be finished once the dog has eight tufts or fewer. Here is one way to get there.

1. Open http://127.0.0.1:8080/?story=goose. Mrs. Pargeter's dog has 20 tufts, and her story sounds
   like a rescue.
2. Clip tufts 2, 3, 4 and 6, in that order. Point at each one to see what would fall with it, and then
   click it. Seven tufts are left.
3. Press **Show the owner**.

You get a short tale called "Major and Mrs.", a haircut called The Archipelago, and her opinion, which
begins "I seem to be in love with the Major." The tip of the tail is still on, so the tale has its
punchline, and you win the rosette for a courtship.

There are other ways to work the page, and more to try.

- A tuft's line in the story can be clipped just as the tuft can. With a finger, tap once to see and
  again to clip. With a keyboard, Tab to a line and press Enter. Escape closes the scissors, and Ctrl+Z
  or ⌘Z is Undo.
- The arrows lead from an opening circumstance to the tale's point. An incident takes on its cause's
  color if it can be told that way, and the last tuft that isn't white decides what the story is about.
- An order gives you something to plan, and a medal to win. Press one to take it or swap to it, and
  press it again to drop it. If you're stuck, ask for a **Hint**.
- You can **Retitle** a finished tale before you send it on. Enter saves the title, and Escape cancels.

## The rules: what is proved, and what is only tested

The proofs hold for any story and any cuts. They cover what each step does, such as a cut or an Undo.
Three things are only tested, for every rule: that each click, tap or key takes the right step, that
the page draws the result, and that the address and the browser's storage bring things back.

**1. Every remaining event is an opening circumstance, or has a surviving cause earlier in the
story.**

- *Proved:* the rule, and that nothing is gone unless it was clipped or has lost all its causes. A
  story that loads has the causes that its author wrote. An incident leans on the first of them that's
  left, and takes that cause's slant, such as a theft or a rescue, if it can be told that way.
- *Only tested:* that the three stories load, and that just the right incidents are openings. The
  proofs take any incident that was written with no causes for one.

**2. "Because" and "so" appear only for real causal links.** A reader's title is refused for either
word, though not for a longer one such as "Also" or "Soñar". The reason gives the word's place, and
doesn't quote it. Stet's notice for a very old browser may say "so", since its cause is real.

- *Proved:* a tale has one sentence for each remaining incident, in order. A sentence is joined on by
  *so* only if it leans on the sentence just before, a *because* recalls the very incident that it
  leans on, and an opening has no joining words. The search for the two words finds either one, in
  capitals or not, wherever it has no letter from A to Z beside it.
- *Checked by that search:* the stories, all that the owners say, and the names of the haircuts and
  slants. The compiler checks text that's written out, and text that's pieced together is checked as
  the page runs.
- *Only tested:* that the stock phrases, such as "So naturally", say the right word, and that a title
  is refused, even where an invisible character turns the word round or sets it apart. For all other
  text, a test reads the source, the style sheets and index.html, and allows the words only in
  comments, tale.stet and prose.stet.
- *Not checked:* whether a cause makes sense, which is the author's judgment; Stet's own notices, apart
  from the one for full storage; and what a reader has typed and not saved.

**3. Before a cut, the preview marks exactly the tufts that will fall with it.** At every moment, no
other tuft looks marked: a mark goes the moment that its preview does, and only the dyes fade. A press
in the instant that you aim only shows the preview. Turning the wheel points at whatever it leaves
under the mouse, but a line that a key or a cut slides there isn't pointed at.

- *Proved:* a press cuts only if that tuft's preview has been open for a tenth of a second. It then
  removes just the tufts that the preview lists, brings none back, and leaves the other dogs alone.
  The preview names every new cause and no others, and the new ending if there is one. It's always
  about the dog on the table as it is now, and Undo, Start over, a change of customer and showing the
  owner all close it. A pointer that moves off doesn't close the keyboard's preview, nor the other way
  round.
- *Only tested:* that the red marks are on just the tufts that the preview lists, that none lingers,
  and what the wheel points at.

**4. Every preview lists its tuft's possible causes, in the order that it would try them.** Each is
called in use, spare or gone, and an opening says that it needs none.

- *Proved:* the list has the story's causes in the story's order, the one in use is the one that the
  tuft leans on, and those that are gone are just the ones that don't stand.

**5. An arrow touches the number of no standing tuft but the two that it joins.** It runs unbroken and
inside the picture, and may cross wool.

- *Only tested:* the way between each of the 190 pairs of tufts, which is the same for any story and
  any cuts. In Chromium, that the arrows of three haircuts and all their previews miss the numbers as
  they're drawn, and have nothing but other arrows over them.

**6. Undo puts the dog back exactly as it was before the latest cut or Start over, and leaves the other
dogs alone.** It takes them back one at a time, and is enabled just when there's one to take back. A
Start over's cuts come back in the same order, ready for more clipping even if the tale was finished.
Each dog has its own history, which outlasts a change of customer. After a reload, only the cuts in the
address can be taken back.

- *Proved:* a cut or a Start over, and then Undo, leaves every dog's cuts, tufts, causes and history as
  they were. Undo never leaves a tale finished, and changes the cuts just when it's offered. Aiming,
  showing the owner and a change of customer leave the histories alone. A page that has just opened has
  no Start over to take back.

**7. An order changes no haircut or history, and never forbids a cut.** No preview mentions it. Each dog
has its own, or none. It can be taken, swapped or dropped at any time while clipping, and cuts already
made count. Undo and Start over keep it. She asks for it when it's taken, and whenever there's no fresh
cut for her to protest at. All the tufts that count toward its haircut are listed, and those that have
gone are struck out.

- *Proved:* taking, swapping or dropping an order changes no dog's haircut or history, and no other
  dog's order. Whether a press cuts doesn't depend on the order. Cuts, Undo, Start over, showing the
  owner and a change of customer leave all the orders alone.
- *Only tested:* that taking an order changes no preview, when she asks for it, and which tufts are
  struck out.

**8. Hint says to undo exactly when no further cuts could fill the order, and following the hints
always fills it.** It says to show the owner, or names the lowest tuft after whose cut the order is
filled or still can be, or the fewest cuts to undo. It answers within half a second, cuts and marks
nothing, and goes when the haircut, the order or the customer changes.

- *Proved:* any hint that's given is the right one of the three, with the lowest tuft or the fewest
  cuts, judged against every haircut that further cuts could make. Following the hints comes to an
  end, with the order filled. Asking changes nothing but the hint, and a cut, an Undo, a Start over or
  a change of order or customer takes it away.
- *Only tested:* that Hint always answers, and how quickly. It would stop with an error for an order
  that no haircut fills, and a test fills all nine. The hardest hints that were found took 30 ms in
  Chromium on a desktop.

**9. A prize is won only by showing the owner,** and never by Undo, retitling or opening a link. A
friend's dog may still win, without a cut, by Keep clipping and then Show the owner.

A **rosette** is won if the tale has eight tufts or fewer, the tip of the tail and one of her five
endings.

- *Proved:* the owner is never shown a longer tale, and she judges a tale worth a rosette just when it
  meets this rule. For each of her endings, she gives the title and starts with the opinion that were
  written for it. Each standing tuft has the same slant as its line. Retitling awards no rosette.
- *Only tested:* that the rosette is then awarded, and not by Undo or at any other time, and the rest of
  her opinion.

A **medal** is won if the haircut fills its order: the tale has its ending, the blame's first tuft
stands and leans on the second, the haircut has its name, the cuts number no more than its snips, eight
tufts or fewer stand, and the tip of the tail is on. Her praise is true of every such haircut.
Otherwise she names every condition that was missed, and no other. Either answer comes above the
finished tale, apart from her opinion.

- *Proved:* an order is filled just when those six hold. A medal is never awarded unless the owner has
  been shown a dog that fills that order, and retitling awards none. For a filled order she gives the
  remark that was written for it. Otherwise she makes as many complaints as there are missed conditions.
- *Only tested:* that a filled order does get its medal, under the right customer, and that opening a
  link wins nothing. Also the nine orders' terms, the haircut's name and the tufts that count toward
  it, and that the ticks and complaints are about the right conditions. For every haircut that fills an
  order, that she doesn't miscount its ankles or the wool behind. The rest of her praise is the
  author's judgment.

**10. A saved title reads the same on the page, in the copied tale, after a reload and for a friend who
opens the link.** Any white space counts as a space, even a line break or a no-break space. Spaces at
the ends are dropped, and a run of them becomes one. A title with nothing in it that can be seen is
blank, and brings the owner's back. Any other is plain text in any alphabet, of up to 40 code points,
with no control character, no invisible character that sets the direction of text, no Hangul filler,
and neither word of rule 2. One that can't be used is refused with a reason, and the tale keeps the
title that it had.

- *Proved:* a saved title has at most 40 code points. Its spelling in a link decodes to the very same
  title, and has no `&` or `#` to cut it short.
- *Checked each time that a title is typed in or read from an address:* that reading it a second time
  wouldn't change it.
- *Only tested:* that it reads the same in all four places, how it's tidied, which titles are blank or
  refused and why, and that 40 Ws can be read on a phone.

**11. Retitling changes no haircut, history or order.** The field opens with the reader's title
selected, or empty if the tale has the owner's. While it's open, Ctrl+Z and ⌘Z don't touch the dog. The
title belongs to one showing: Keep clipping, Undo, Start over and a change of customer drop it, and it
doesn't come back.

- *Proved:* retitling changes nothing but the title. Only a finished tale has a reader's title. Those
  four steps drop it, and showing the owner doesn't bring it back.
- *Only tested:* that Ctrl+Z and ⌘Z leave the dog alone while the field is open, and that a refused or
  canceled title isn't saved.

**12. Haircuts live only in the address, and prizes are kept in the browser.** The address holds all
three haircuts and their orders, for a reload, a bookmark or a friend, and the bare site starts three
fresh dogs. The dog on the table has `cuts=1-4` and `order=2`, which are read only if the address names
a story. One that's waiting has `ferry=1-4` and `ferry-order=3`. A title in `title=` is tidied as a
typed one is, and ignored if it can't be used or the tale isn't finished. A copied tale's link has just
its own dog, order and title.

- *Only tested:* all of it.

**13. A small window or large text doesn't hide what a reader needs.** Within the limits below, a
preview's marks and all its words are in view together, whether a tuft or a line was aimed at. The
story or tale shows at least three lines at a time, and every button can be reached whole, by scrolling
up and down if need be. The picture is at least 200 pixels tall in a desktop window from 860 by 600 up.
The reader's text isn't shrunk to make room: with large text, or in a low window, the whole sheet
scrolls under its buttons. On a phone held sideways, the whole dog and the buttons stay on the left,
and the story scrolls on the right, above the preview.

- *Only tested:* all of it, in Chromium. The marks and words are tested for the tallest previews and
  some others, at the limits and in some larger sizes. The story, buttons and picture are tested on 23
  screens of different sizes and fonts.

## Limits that a reader could meet

- Stet's pages are experimental, and this one has been tried only in Chromium.
- The page is blank without its script, whether that's slow to come, fails to load or is turned off.
- A preview's marks and words are in view together at the ordinary font size, from 360 by 520 up on an
  upright phone, and from 860 by 480 up with a mouse. Otherwise the dog or the words may be out of sight.
- The story and the buttons are kept within reach at font sizes up to 24 pixels.
- With large text, a long preview may cover its own tuft, which then has to be clipped by its line.
- With large text on a phone, the dog may scroll away, to leave the story its lines.
- On a phone, a preview can cover the line that opened it. A second tap there doesn't clip it, but
  Snip does.
- A slow second press on Keep clipping lands on Undo or Start over, which take its place.
- A title can show "because" or "so" by look-alike letters, such as a Cyrillic о in "Sо".
- A ligature can get a longer word in a title refused as "so", as the single character ﬁ does in "Soﬁa".
- A blank Braille cell, U+2800, counts as something seen, so a title of just that isn't blank.

## The tests

`stet prove` proves the claims, and `stet test` runs the .tests files in site/src. Each of those is named
for the module or the part of the page that it tests. `stet test --scripts` adds the scripts in test/,
which look at the built site in Chromium. Each script begins by saying what it checks.

| To find | Look in |
|-|-|
| The slow, plain accounts, which share no code with the rules | plain_story.tests, plain_order.tests |
| Generated cuts and whole visits | rules.tests, visit.tests |
| The search of the source for "because" and "so" | source.tests |
| The helpers for .tests files | groomer.tests, appointments.tests, samples.tests, tray_checks.tests, arrow_paths.tests |
| Layouts: a preview, the whole dog on a phone, and the story and buttons | test/layout_preview.mjs, layout_dog.mjs, layout_reach.mjs |
| Layouts: the sizes at which they change | test/layout_thresholds.mjs |
| The helpers for scripts | test/groomer.mjs to work the page, in_page.mjs to read it |

## Where things are

The code is in site/src, and the styles are in site/styles, where layouts.css says which layouts there
are and when each applies.

| | |
|-|-|
| The rules, which have no vars or views | prose, slant, story, footing, trim, tale, forecast, causes, verdict, order, hint, title, grooming, haircut, bookmark |
| The stories | customer, customers and customers/ |
| The state | salon, prizes |
| The mouse, the wheel and double clicks | scissors |
| The picture | scene, owner, poodle, tufts, threads, with coat, fluff and arcs for the geometry |
| The rest of the page | app, worksheet, order_pad, ramble, tray, shelf, finale, retitle |

To add a customer, write a file like customers/goose.stet and list her in customers.stet. She needs
five slants of her own in slant.stet, colors in styles/scene.css, her openings and a way to win
each rosette in customers.tests, and her orders and a way to fill each in plain_order.tests and
appointments.tests.

The page uses Stet's look, icons, tabs, toasts and shortcuts. It leaves these parts that might have
fit. extra/undo isn't needed, since the history is just the list of cuts, which survives a reload, and
the haircuts that Start over wiped. A tooltip would cover the tufts that the preview marks, so the
preview has a panel of its own. A dialog would hide the finished poodle, so the tale appears beside
it. Retitle does open one, but the browser's own: widgets/dialog either closes at a stray tap outside,
which would lose the typing, or is an alert. The orders are plain buttons and not tabs, since a tab
can't be pressed again to choose none.
