# Clip the Shaggy Dog

A customer tells the groomer an endless story, and each incident in it is a tuft on her poodle. Clip
one, and the later incidents lean on another cause or fall away. The rescue of a goose can turn into
a theft, a courtship, a feud or a haunting, and the dog changes color as it does. There are three
customers, and each story has five endings.

It's a web page of HTML and SVG, written in Stet. Stet's pages are experimental, and this one has
been tried only in Chromium.

    stet run --watch    # serves it at http://127.0.0.1:8080, and needs Node 22.15 or later
    stet prove          # proves the claims
    stet test           # runs the tests, some of them in Chromium
    stet release        # writes the site to site/dist

## How to play

- **Point at a tuft,** or at its line in the story, to see what would fall with it. **Click** to clip
  it. With a finger, tap once to see and again to clip. With a keyboard, Tab to a line and press
  Enter. Escape closes the scissors, and Ctrl+Z or ⌘Z takes back a cut.
- **Follow the arrows.** They lead from an opening circumstance to the tale's point. An incident
  leans on the first of its causes that's left, and takes on that cause's color if it can be told
  that way. The last tuft that isn't white decides what the story is about.
- **Get down to eight tufts or fewer, and show the owner.** You get the short tale, a name for the
  haircut and her opinion of what she meant. If the tip of the tail is still on, the tale has its
  punchline, and wins the rosette for that ending.

The address holds the haircut that's on the table, so you can reload it or send it to a friend. The
other two dogs keep theirs until a reload. Rosettes are kept in the browser.

## The rules that it keeps

**1. Every remaining event is an opening circumstance, or has a surviving cause earlier in the
story.** This is proved for any story, after any cuts and undos. So is the converse: nothing is gone
unless it was clipped or has lost every one of its causes. Which surviving cause it picks, and that
Undo restores things exactly, are only tested.

**2. "Because" and "so" appear only for real causal links.** It's proved that a tale has one sentence
for each remaining incident, in order; that a sentence is joined on by *so* only if it leans on the
sentence just before; and that a *because* recalls the very incident that it leans on. The stories'
own text is of a type that refuses both words, which is checked whenever a story is loaded. The check
itself, turning a link into its words, and the absence of both words from the rest of the page are
only tested. Whether a cause makes sense to a reader is the author's judgment.

**3. Before a cut, the preview marks exactly the tufts that will fall with it.** It's proved that a
cut removes just the incidents that the preview lists, and brings none back. That the page marks
those tufts and lines, and cuts nothing without a preview first, is only tested. So is the rest of
the preview: the new causes and the new point.

No proof covers what's drawn. Page tests read back the tufts, dyes, arrows, sentences and rosettes,
and rules.tests checks all three rules on the page after generated cuts to each story. Another test
wins each of the fifteen rosettes.

## Where things are

Everything is in site/src, and the styles are in site/styles.

| | |
|-|-|
| The rules, which have no vars or views | prose, slant, story, footing, trim, tale, forecast, verdict, haircut, bookmark |
| The stories | customer, customers and customers/ |
| The state | salon, prizes |
| The picture | scene, owner, poodle, tufts, threads, with coat and fluff for the geometry |
| The rest of the page | app, worksheet, ramble, tray, shelf, finale |

To add a customer, write a file like customers/goose.stet and list her in customers.stet. She needs
five slants of her own in slant.stet, colors in styles/scene.css, and a way to win each rosette in
customers.tests.

The page uses Stet's look, icons, tabs, toasts and shortcuts. It leaves three parts that might have
fit. extra/undo isn't needed, since the list of cuts is already the history, and that survives a
reload. A tooltip would cover the tufts that the preview marks, so the preview has a panel under the
dog. A dialog would hide the finished poodle, so the tale appears beside it.
