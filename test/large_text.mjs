#!/usr/bin/env node
// A reader whose browser has very large text reads the story and finishes it, by the wheel and clicks alone.
import assert from "node:assert/strict"
import { withTab } from "./chromium.mjs"
import { open, press, turnWheel, until, useScreen } from "./groomer.mjs"
import { all, has, holdStill, lineNumbers, middleOf, scrollToEnd, textOf } from "./in_page.mjs"
import { expectAllSeen, glance, pictureHeight, scrollsSideways } from "./sight.mjs"

// These run in the page.

function distanceScrolled() {
  return all("*").reduce((sum, it) => sum + it.scrollTop, 0)
}

// These run here.

// Turns the wheel over the sheet until nothing more will move.
async function readToTheEnd(tab, screen, where) {
  const point = { x: (await tab.run(middleOf, ".sheet")).x, y: screen.height / 2 }, glances = []
  for (let still = 0, last; still < 5;) {
    glances.push(await tab.run(glance))
    await turnWheel(tab, point, 60)
    await tab.run(holdStill)
    const distance = await tab.run(distanceScrolled)
    still = distance === last ? still + 1 : 0
    last = distance
  }

  expectAllSeen(glances, where)
}

async function checkOrder(tab) {
  const screen = { width: 860, height: 760, font: 24 }
  await useScreen(tab, screen)
  await open(tab, "/?story=ferry&order=3&cuts=1-4-5-6-10")
  assert.deepEqual(await tab.run(lineNumbers), [3, 8, 13, 16, 17, 18, 19, 20])
  await readToTheEnd(tab, screen, "a filled order")
  await press(tab, "#finish")
  await until(async () => await tab.run(textOf, "#tale-title") === "Nothing to Declare", "the tale")
  assert.equal((await tab.run(textOf, ".shelf .won")).trim(), "a racket")
  assert(await tab.run(has, ".reply .awarded"), "it won no medal")
  await tab.run(holdStill)
  await readToTheEnd(tab, screen, "the tale that it makes")
}

async function checkLowWindow(tab) {
  const screen = { width: 1280, height: 600, font: 24 }
  await useScreen(tab, screen)
  await open(tab, "/?story=ferry")
  assert((await tab.run(glance)).lines.filter(it => it.isWhole).length >= 3, "the story opens as a slit")
  await readToTheEnd(tab, screen, "an unclipped story")

  await open(tab, "/?story=ferry&order=2&cuts=1-4-5-6-10-20&finished=yes")
  assert(await tab.run(pictureHeight) >= 200, "the picture is too small")
  await readToTheEnd(tab, screen, "a finished tale")
  await press(tab, ".finish")
  await until(async () => /Copied|wouldn't copy/.test(await tab.run(textOf, ".toasts")), "an answer to Copy tale and link")
}

async function checkPhone(tab) {
  await useScreen(tab, { width: 390, height: 844, font: 24, isTouch: true })
  await open(tab, "/?story=goose&cuts=1-3-4-7-9-10-12&finished=yes")
  await tab.run(scrollToEnd)
  const whole = (await tab.run(glance)).buttons.filter(it => it.isWhole).map(it => it.name)
  assert.deepEqual(whole.slice(-3), ["Keep clipping", "Start over", "Copy tale and link"])
  assert(!await tab.run(scrollsSideways), "the page scrolls sideways")
}

await withTab(async tab => {
  await checkOrder(tab)
  await checkLowWindow(tab)
  await checkPhone(tab)
})
