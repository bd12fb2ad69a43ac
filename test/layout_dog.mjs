#!/usr/bin/env node
// Layout checks of the whole dog on a phone. Held either way, it shows him as the page opens and through
// any preview, beside all of the preview's words and Snip. The story and the buttons can still be reached,
// and with an order taken, its conditions and Hint.
import assert from "node:assert/strict"
import { withTab } from "./chromium.mjs"
import { aimAtTuft, fireClick, longPreviews, onEachScreen, open, scrollAndPress, until } from "./groomer.mjs"
import { all, has, hiddenAmong, lineNumbers, textOf } from "./in_page.mjs"

const sizes = [[844, 390], [667, 375], [568, 320], [740, 300], [932, 430], [360, 740], [390, 844]]
const phones = sizes.map(([width, height]) => ({ width, height, isTouch: true }))

// She has most to say about this one, which leaves least room for the dog.
const finished = "/?story=goose&cuts=1-3-4-9-10-12-20&finished=yes"

// This runs in the page. A part that `mayScroll` is first brought into view.
function hidden(selector, mayScroll = false) {
  if (!has(selector)) return [`any ${selector}`]
  return all(selector).flatMap(part => {
    if (mayScroll) part.scrollIntoView({ block: "start" })
    return hiddenAmong([part])
  })
}

// These run here.

const dog = ".tuft:not(.fallen), .poodle > .skin, .poodle > .limb"

async function expectSeen(tab, selector, where, mayScroll) {
  const parts = await tab.run(hidden, selector, mayScroll)
  assert(parts.length === 0, `can't see ${parts.join(", ")} in ${where}`)
}

async function checkPage(tab, screen, address, numbers) {
  await open(tab, address)
  await expectSeen(tab, `${dog}, .sheet > footer button, [role=tab]`, address)
  for (const number of numbers ?? await tab.run(lineNumbers)) {
    await aimAtTuft(tab, number)
    await expectSeen(tab, `${dog}, .quoted, .causes, .effects li, .tray button`, `${address}, after a tap on ${number}`)
  }

  // The lowest screens have no room for both a long preview and a line, until a tap on the wall.
  if (screen.height < 375) await fireClick(tab, ".scene")
  await expectSeen(tab, "[data-line]", `${address}, even by scrolling`, true)
}

// Tuft 10 has the most causes, and its preview stays open throughout.
async function checkOrder(tab) {
  const where = "an order"
  await open(tab, "/?story=goose&order=1")
  await aimAtTuft(tab, 10)
  assert.equal(await tab.run(() => all(".causes li").length), 5)
  await expectSeen(tab, `${dog}, .quoted, .causes li, .effects li, .tray button`, where)
  await expectSeen(tab, ".order, .conditions li, .counted, .hint button", `${where}, even by scrolling`, true)

  await scrollAndPress(tab, ".hint button")
  await until(async () => await tab.run(textOf, ".hint p") === "Clip 1.", `the hint for ${where}`)
  await expectSeen(tab, `${dog}, .hint p, .tray button`, `${where}, after Hint`)
  await scrollAndPress(tab, `[data-order="2"]`)
  await until(async () => await tab.run(textOf, ".taken b") === "Drop order 2", `a swap of ${where}`)
}

async function checkScreen(tab, screen) {
  await checkPage(tab, screen, "/?story=goose")
  for (const story of ["marrow", "ferry"]) await checkPage(tab, screen, `/?story=${story}`, [])
  for (const [address, number] of longPreviews) await checkPage(tab, screen, address, [number])
  for (const [place, [address, number]] of longPreviews.entries()) {
    await checkPage(tab, screen, `${address}&order=${place % 3 + 1}`, [number])
  }

  await checkOrder(tab)
  await open(tab, finished)
  await expectSeen(tab, `${dog}, .speech, .sheet > footer button`, "the finished tale")
}

await withTab(tab => onEachScreen(tab, phones, checkScreen))
