#!/usr/bin/env node
// Layout checks of what can be reached. Whatever the window and the size of text, scrolling up and down
// brings the story or the tale into view three lines at a time, and every button whole. A desktop's picture
// is 200 pixels tall or more.
import assert from "node:assert/strict"
import { withTab } from "./chromium.mjs"
import {
  fireClick, line, onEachScreen, open, press, turnWheel, until, untilAimedAt, untilReadyToCut,
} from "./groomer.mjs"
import { all, boxOf, has, holdStill, isWhole, lineNumbers, middleOf, scrollToEnd, textOf } from "./in_page.mjs"

// Each layout at its tightest, and some common sizes, as a width, a height and the sizes of text to try.
const windows = [
  [860, 480, 16, 24], [860, 600, 16, 20, 24], [860, 760, 24], [1075, 750, 20], [1180, 600, 16, 24], [1290, 900, 24],
  [500, 600, 24],
]

const phones = [
  [320, 568, 16, 24], [360, 520, 16, 20, 24], [360, 780, 24], [480, 780, 24], [480, 320, 24], [568, 320, 16, 24],
  [932, 430, 24], [1024, 768, 24],
]

const screensOf = (sizes, isTouch) =>
  sizes.flatMap(([width, height, ...fonts]) => fonts.map(font => ({ width, height, font, isTouch })))

const screens = [...screensOf(windows, false), ...screensOf(phones, true)]

// She has most to say about this one.
const finished = "/?story=goose&order=3&cuts=2-1-3-4-9-10-12-20&finished=yes"

// These run in the page.

// Each line of the story or the tale, and each button, with whether it's now whole on the screen with
// nothing over it.
function glance() {
  const linesOf = passage => {
    const text = new Range(), lines = []
    text.selectNodeContents(passage)
    for (const piece of [...text.getClientRects()].filter(it => it.width > 2).sort((a, b) => a.y - b.y)) {
      if (lines.length === 0 || piece.y + piece.height / 2 > lines.at(-1)[0].bottom) lines.push([])
      lines.at(-1).push(piece)
    }

    return lines.map(pieces => ({ isWhole: pieces.every(it => isWhole(passage.parentNode, it)) }))
  }

  const buttons = all("button:not(.line-of-story)").filter(it => it.checkVisibility())
  return {
    lines: all(".ramble .words, .tale").flatMap(linesOf),
    others: all(".reply .words, #tale-title").flatMap(linesOf),
    buttons: buttons.map(it => ({ name: it.textContent, isWhole: isWhole(it) })),
  }
}

// The height that the picture is drawn at, less any of it that's cut off or under the tray.
function pictureHeight() {
  const picture = boxOf(".scene > svg"), foot = Math.min(boxOf(".scene").bottom, boxOf(".tray").top)
  return Math.min(picture.height, picture.width * 2 / 3) - Math.max(0, picture.bottom - foot)
}

function scrollsSideways() {
  return document.documentElement.scrollWidth > document.documentElement.clientWidth
}

function distanceScrolled() {
  return all("*").reduce((sum, it) => sum + it.scrollTop, 0)
}

// Scrolls down as a wheel or a finger would over `selector`: the innermost box first, and never one
// that only hides what overflows it. It glances at each step, and then goes back to the top.
function scrollThrough(glance, selector) {
  const boxes = [], glances = []
  for (let box = document.querySelector(selector); box; box = box.parentElement) {
    if (box === document.scrollingElement || /auto|scroll/.test(getComputedStyle(box).overflowY)) boxes.push(box)
  }

  const rewind = () => boxes.forEach(box => { box.scrollTop = 0 })
  const moves = box => {
    const before = box.scrollTop
    box.scrollTop += 40
    return box.scrollTop !== before
  }

  rewind()
  do glances.push(glance()); while (boxes.some(moves))
  rewind()
  return JSON.stringify(glances) // This crosses to the script much faster than objects do.
}

// These run here.

// Any three lines running have to be seen together at some glance, and all else has to be seen whole.
function expectAllSeen(glances, where) {
  const neverSeen = (kind, run) => glances[0][kind].flatMap((part, at, parts) => {
    const start = Math.max(0, Math.min(at, parts.length - run))
    return glances.some(it => it[kind].slice(start, start + run).every(it => it.isWhole)) ? [] : [part.name ?? at + 1]
  })

  assert(glances[0].lines.length > 0 && glances[0].buttons.length > 0, `there's nothing to see in ${where}`)
  const faults = [
    ["three lines never show together, from line", neverSeen("lines", 3).slice(0, 1)],
    ["her answer and the title never show their line", neverSeen("others", 1)],
    ["can't reach", neverSeen("buttons", 1)],
  ].filter(([, parts]) => parts.length > 0).map(([fault, parts]) => `${fault} ${parts.join(", ")}`)

  assert(faults.length === 0, `in ${where}: ${faults.join("; ")}`)
}

async function glancesOver(tab, selector) {
  return JSON.parse(await tab.run(`selector => (${scrollThrough})(${glance}, selector)`, selector))
}

async function checkPage(tab, screen, where) {
  expectAllSeen(await glancesOver(tab, ".ramble, .finale"), where)
  assert(!await tab.run(scrollsSideways), `${where} scrolls sideways`)
  if (screen.width < 860 || screen.height < 600) return
  const height = await tab.run(pictureHeight)
  assert(height >= 200, `the picture is ${Math.round(height)} pixels tall in ${where}`)
}

// A preview or a dialog lies over the page, and its own buttons are the ones to reach.
async function checkButton(tab, selector, name, where) {
  const isSeen = (await glancesOver(tab, selector)).some(it => it.buttons.some(it => it.name === name && it.isWhole))
  assert(isSeen, `can't reach ${name} in ${where}`)
}

async function checkScreen(tab, screen) {
  await open(tab, "/?story=marrow&order=2&cuts=1-2-3-5-6-11-15-19")
  await fireClick(tab, ".hint button")
  await checkPage(tab, screen, "an order")

  await open(tab, "/?story=goose&cuts=2-5-6-7-8-17")
  await fireClick(tab, line(9))
  await untilAimedAt(tab, 9)
  if (screen.isTouch) await checkButton(tab, ".tray", "Snip", "a preview")
  await untilReadyToCut()
  await fireClick(tab, line(9))
  await until(() => tab.run(() => textOf(".tray").startsWith("Snip!")), "the cut")
  await checkPage(tab, screen, "a long report")

  await open(tab, finished)
  await checkPage(tab, screen, "a finished tale")
  await fireClick(tab, ".retitle")
  for (const name of ["Cancel", "Save"]) await checkButton(tab, ".titling", name, "Retitle")
}

// Turns the wheel over the sheet until nothing more will move.
async function readToTheEnd(tab, screen, where) {
  const point = { x: (await tab.run(middleOf, ".sheet")).x, y: screen.height / 2 }, glances = []
  for (let still = 0, last; still < 5;) {
    glances.push(await tab.run(glance))
    await turnWheel(tab, point, 60)
    await tab.run(holdStill)
    const distance = await tab.run(distanceScrolled)
    still = distance === last ? still + 1 : 0
    last = distance
  }

  expectAllSeen(glances, where)
}

// This and the next go by a real wheel and real clicks alone, as a reader would.
async function checkFinishingByWheel(tab, screen) {
  await open(tab, "/?story=ferry&order=3&cuts=1-4-5-6-10")
  assert.deepEqual(await tab.run(lineNumbers), [3, 8, 13, 16, 17, 18, 19, 20])
  await readToTheEnd(tab, screen, "a filled order")
  await press(tab, "#finish")
  await until(async () => await tab.run(textOf, "#tale-title") === "Nothing to Declare", "the tale")
  assert.equal((await tab.run(textOf, ".shelf .won")).trim(), "a racket")
  assert(await tab.run(has, ".reply .awarded"), "it won no medal")
  await tab.run(holdStill)
  await readToTheEnd(tab, screen, "the tale that it makes")
}

async function checkReadingByWheel(tab, screen) {
  await open(tab, "/?story=ferry")
  assert((await tab.run(glance)).lines.filter(it => it.isWhole).length >= 3, "the story opens as a slit")
  await readToTheEnd(tab, screen, "an unclipped story")

  await open(tab, "/?story=ferry&order=2&cuts=1-4-5-6-10-20&finished=yes")
  assert(await tab.run(pictureHeight) >= 200, "the picture is too small")
  await readToTheEnd(tab, screen, "a finished tale")
  await press(tab, ".finish")
  await until(async () => /Copied|wouldn't copy/.test(await tab.run(textOf, ".toasts")), "an answer to Copy tale and link")
}

async function checkFinishedButtons(tab) {
  await open(tab, "/?story=goose&cuts=1-3-4-7-9-10-12&finished=yes")
  await tab.run(scrollToEnd)
  const whole = (await tab.run(glance)).buttons.filter(it => it.isWhole).map(it => it.name)
  assert.deepEqual(whole.slice(-3), ["Keep clipping", "Start over", "Copy tale and link"])
  assert(!await tab.run(scrollsSideways), "the page scrolls sideways")
}

await withTab(async tab => {
  await onEachScreen(tab, screens, checkScreen)
  await onEachScreen(tab, [{ width: 860, height: 760, font: 24 }], checkFinishingByWheel)
  await onEachScreen(tab, [{ width: 1280, height: 600, font: 24 }], checkReadingByWheel)
  await onEachScreen(tab, [{ width: 390, height: 844, font: 24, isTouch: true }], checkFinishedButtons)
})
