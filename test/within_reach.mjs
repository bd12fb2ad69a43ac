#!/usr/bin/env node
// Whatever the window and the size of text, scrolling up and down brings the story or the tale into
// view three lines at a time, and every button whole. A desktop's picture is 200 pixels tall or more.
import assert from "node:assert/strict"
import { withTab } from "./chromium.mjs"
import { fireClick, line, open, until, untilAimedAt, untilReadyToCut, useScreen } from "./groomer.mjs"
import { textOf } from "./in_page.mjs"
import { expectAllSeen, glance, pictureHeight, scrollsSideways } from "./sight.mjs"

// Each layout at its tightest, and some common sizes, as a width, a height and the sizes of text to try.
const windows = [
  [860, 480, 16, 24], [860, 600, 16, 20, 24], [860, 760, 24], [1075, 750, 20], [1180, 600, 16, 24], [1290, 900, 24],
  [500, 600, 24],
]

const phones = [
  [320, 568, 16, 24], [360, 520, 16, 20, 24], [360, 780, 24], [480, 780, 24], [480, 320, 24], [568, 320, 16, 24],
  [932, 430, 24], [1024, 768, 24],
]

const screensOf = (sizes, isTouch) =>
  sizes.flatMap(([width, height, ...fonts]) => fonts.map(font => ({ width, height, font, isTouch })))

const screens = [...screensOf(windows, false), ...screensOf(phones, true)]

// She has most to say about this one.
const finished = "/?story=goose&order=3&cuts=2-1-3-4-9-10-12-20&finished=yes"

// These run in the page.

// Scrolls down as a wheel or a finger would over `selector`: the innermost box first, and never one
// that only hides what overflows it. It glances at each step, and then goes back to the top.
function scrollThrough(glance, selector) {
  const boxes = [], glances = []
  for (let box = document.querySelector(selector); box; box = box.parentElement) {
    if (box === document.scrollingElement || /auto|scroll/.test(getComputedStyle(box).overflowY)) boxes.push(box)
  }

  const rewind = () => boxes.forEach(box => { box.scrollTop = 0 })
  const moves = box => {
    const before = box.scrollTop
    box.scrollTop += 40
    return box.scrollTop !== before
  }

  rewind()
  do glances.push(glance()); while (boxes.some(moves))
  rewind()
  return JSON.stringify(glances) // This crosses to the script much faster than objects do.
}

// These run here.

async function glancesOver(tab, selector) {
  return JSON.parse(await tab.run(`selector => (${scrollThrough})(${glance}, selector)`, selector))
}

async function checkPage(tab, screen, where) {
  expectAllSeen(await glancesOver(tab, ".ramble, .finale"), where)
  assert(!await tab.run(scrollsSideways), `${where} scrolls sideways`)
  if (screen.width < 860 || screen.height < 600) return
  const height = await tab.run(pictureHeight)
  assert(height >= 200, `the picture is ${Math.round(height)} pixels tall in ${where}`)
}

// A preview or a dialog lies over the page, and its own buttons are the ones to reach.
async function checkButton(tab, selector, name, where) {
  const isSeen = (await glancesOver(tab, selector)).some(it => it.buttons.some(it => it.name === name && it.isWhole))
  assert(isSeen, `can't reach ${name} in ${where}`)
}

async function checkScreen(tab, screen) {
  const size = `${screen.width} by ${screen.height} with text of ${screen.font}`
  await useScreen(tab, screen)
  await open(tab, "/?story=marrow&order=2&cuts=1-2-3-5-6-11-15-19")
  await fireClick(tab, ".hint button")
  await checkPage(tab, screen, `an order at ${size}`)

  await open(tab, "/?story=goose&cuts=2-5-6-7-8-17")
  await fireClick(tab, line(9))
  await untilAimedAt(tab, 9)
  if (screen.isTouch) await checkButton(tab, ".tray", "Snip", `a preview at ${size}`)
  await untilReadyToCut()
  await fireClick(tab, line(9))
  await until(() => tab.run(() => textOf(".tray").startsWith("Snip!")), "the cut")
  await checkPage(tab, screen, `a long report at ${size}`)

  await open(tab, finished)
  await checkPage(tab, screen, `a finished tale at ${size}`)
  await fireClick(tab, ".retitle")
  for (const name of ["Cancel", "Save"]) await checkButton(tab, ".titling", name, `Retitle at ${size}`)
}

await withTab(async tab => {
  const faults = []
  for (const screen of screens) await checkScreen(tab, screen).catch(error => faults.push(error.message))
  assert(faults.length === 0, `${faults.length} of ${screens.length} screens fail:\n${faults.join("\n")}`)
})
