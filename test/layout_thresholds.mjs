#!/usr/bin/env node
// Layout checks of the very pixel at which something comes or goes, which moves with the size of text.
import assert from "node:assert/strict"
import { withTab } from "./chromium.mjs"
import { line, onEachScreen, open, press, until } from "./groomer.mjs"
import { all, bringIntoView, isWhole } from "./in_page.mjs"

// This runs in the page.
function isShelfExplained() { return document.querySelector(".shelf p").checkVisibility() }

// These run here.

async function checkShelf(tab, screen) {
  await open(tab, "/?story=goose&order=1")
  assert.equal(await tab.run(() => all(".shelf svg").filter(it => it.checkVisibility()).length), 5)
  assert.equal(await tab.run(isShelfExplained), screen.hasRoom, "the shelf's sentence is wrong beside an order")
  await press(tab, ".order.taken")
  await until(() => tab.run(isShelfExplained), "the shelf's sentence, once the order is dropped")
}

async function checkDog(tab, screen) {
  await open(tab, "/?story=goose")
  await tab.run(bringIntoView, line(20), "center")
  const inView = await tab.run(() => all(".tuft-number").filter(it => isWhole(it)).length)
  assert.equal(inView, screen.hasRoom ? 20 : 0, `${inView} of the dog's numbers are in view`)
}

// The lowest screen that has room, and the one that's a pixel lower.
const eachSideOf = screen => [{ ...screen, hasRoom: true }, { ...screen, height: screen.height - 1, hasRoom: false }]

const windows = [{ width: 1280, height: 760 }, { width: 1280, height: 950, font: 20 }]
const phones = [{ width: 375, height: 520, isTouch: true }, { width: 390, height: 840, font: 24, isTouch: true }]

await withTab(async tab => {
  await onEachScreen(tab, windows.flatMap(eachSideOf), checkShelf)
  await onEachScreen(tab, phones.flatMap(eachSideOf), checkDog)
})
