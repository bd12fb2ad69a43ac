// What a reader can see and reach as the page is scrolled.
import assert from "node:assert/strict"
import { all, boxOf, hiddenAmong, isWhole } from "./in_page.mjs"

// These run in the page.

// Each line of the story or the tale, and each button, with whether it's now whole on the screen with
// nothing over it.
export function glance() {
  const linesOf = passage => {
    const text = new Range(), lines = []
    text.selectNodeContents(passage)
    for (const piece of [...text.getClientRects()].filter(it => it.width > 2).sort((a, b) => a.y - b.y)) {
      if (lines.length === 0 || piece.y + piece.height / 2 > lines.at(-1)[0].bottom) lines.push([])
      lines.at(-1).push(piece)
    }

    return lines.map(pieces => ({ isWhole: pieces.every(it => isWhole(passage.parentNode, it)) }))
  }

  const buttons = all("button:not(.line-of-story)").filter(it => it.checkVisibility())
  return {
    lines: all(".ramble .words, .tale").flatMap(linesOf),
    others: all(".reply .words, #tale-title").flatMap(linesOf),
    buttons: buttons.map(it => ({ name: it.textContent, isWhole: isWhole(it) })),
  }
}

// The preview's marks and words, and those of them that are off the screen or under something else.
export function previewInView() {
  const shown = selector => all(selector).filter(it => it.checkVisibility())
  const marks = shown(".cut-line"), words = shown(".causes, .effects li, .tray button")
  return {
    marks: marks.map(it => Number(it.dataset.tuft)),
    words: words.map(it => it.textContent),
    hidden: hiddenAmong([...marks, ...shown(".quoted"), ...words]),
  }
}

// The height that the picture is drawn at, less any of it that's cut off or under the tray.
export function pictureHeight() {
  const picture = boxOf(".scene > svg"), foot = Math.min(boxOf(".scene").bottom, boxOf(".tray").top)
  return Math.min(picture.height, picture.width * 2 / 3) - Math.max(0, picture.bottom - foot)
}

export function scrollsSideways() {
  return document.documentElement.scrollWidth > document.documentElement.clientWidth
}

// These run here.

// Any three lines running have to be seen together at some glance, and all else has to be seen whole.
export function expectAllSeen(glances, where) {
  const neverSeen = (kind, run) => glances[0][kind].flatMap((part, at, parts) => {
    const start = Math.max(0, Math.min(at, parts.length - run))
    return glances.some(it => it[kind].slice(start, start + run).every(it => it.isWhole)) ? [] : [part.name ?? at + 1]
  })

  assert(glances[0].lines.length > 0 && glances[0].buttons.length > 0, `there's nothing to see in ${where}`)
  const faults = [
    ["three lines never show together, from line", neverSeen("lines", 3).slice(0, 1)],
    ["her answer and the title never show their line", neverSeen("others", 1)],
    ["can't reach", neverSeen("buttons", 1)],
  ].filter(([, parts]) => parts.length > 0).map(([fault, parts]) => `${fault} ${parts.join(", ")}`)

  assert(faults.length === 0, `in ${where}: ${faults.join("; ")}`)
}
