#!/usr/bin/env node
// Retitling by real keys, clicks and taps, and with text that a page test can't type.
import assert from "node:assert/strict"
import { withTab } from "./chromium.mjs"
import { ctrl, meta, open, pressAt, pressKey, scrollAndPress, until, useScreen } from "./groomer.mjs"
import { address, has, holdStill, isWhole, textOf } from "./in_page.mjs"

const haunting = "/?story=goose&cuts=1-3-4-7-9-10-12&finished=yes"
const desktop = { width: 1280, height: 800 }

// This runs in the page. It counts the title's letters that are on the screen with nothing over them.
function readableLetters() {
  const heading = document.querySelector("#tale-title"), text = heading.firstChild
  heading.scrollIntoView({ block: "start" })
  return [...text.data].filter((_, at) => {
    const letter = new Range()
    letter.setStart(text, at)
    letter.setEnd(text, at + 1)
    return isWhole(heading, letter.getBoundingClientRect())
  }).length
}

// These run here.

const title = tab => tab.run(textOf, "#tale-title")

async function startTyping(tab, text) {
  await scrollAndPress(tab, ".retitle")
  await until(() => tab.run(() => document.activeElement.id === "new-title"), "the field")
  await tab.send("Input.insertText", { text })
  await tab.run(holdStill)
}

// A stray click keeps what's been typed, and wherever the focus goes, the dog is out of Undo's reach.
async function checkStrayKeys(tab) {
  await open(tab, `${haunting}&title=Maud`)
  await startTyping(tab, "Goose")
  await pressAt(tab, { x: 5, y: 700 })
  await tab.run(holdStill)
  assert.equal(await tab.run(() => document.querySelector("#new-title").value), "Goose")
  for (const isBlurred of [false, true]) {
    if (isBlurred) await tab.run(() => document.activeElement.blur())
    for (const modifier of [ctrl, meta]) await pressKey(tab, "z", modifier)
    await tab.run(holdStill)
    assert.equal(await tab.run(address), `${haunting}&title=Maud`)
  }

  await pressKey(tab, "Escape")
  await until(async () => !await tab.run(has, "#new-title"), "the field to close")
  assert.equal(await title(tab), "Maud")
  await tab.run(() => document.activeElement.blur())
  await pressKey(tab, "z", ctrl)
  await until(async () => await tab.run(address) === "/?story=goose&cuts=1-3-4-7-9-10", "Undo to work again")
}

// The browser may respell an address, and half of a surrogate pair has no spelling in one.
async function checkReload(tab, typed, expected) {
  await open(tab, haunting)
  await startTyping(tab, "?")
  await tab.run(typed => {
    const field = document.querySelector("#new-title")
    field.value = typed
    field.dispatchEvent(new InputEvent("input", { bubbles: true }))
  }, typed)

  await pressKey(tab, "Enter")
  await until(async () => (await tab.run(address)).includes("title="), `${expected} in the address`)
  assert.equal(await title(tab), expected)
  await open(tab, await tab.run(address))
  assert.equal(await title(tab), expected)
}

async function checkHugeTitle(tab) {
  await open(tab, `${haunting}&title=${"W+".repeat(5000)}`)
  assert.equal(await title(tab), "The First Wife")
  await startTyping(tab, "W".repeat(100_000))
  await pressKey(tab, "Enter")
  await tab.run(holdStill)
  assert.match(await tab.run(textOf, "#title-flaw"), /100000 characters/)
}

async function checkWidestTitle(tab, screen) {
  const where = `at ${screen.width} by ${screen.height}`
  await useScreen(tab, screen)
  await open(tab, "/?story=goose&cuts=1-3-4-6&finished=yes")
  assert.equal(await title(tab), "A Minute's Silence")
  await startTyping(tab, "W".repeat(40))
  await scrollAndPress(tab, ".titling .primary")
  await until(async () => await title(tab) === "W".repeat(40), `the title ${where}`)
  assert.equal(await tab.run(readableLetters), 40, where)
  for (const selector of ["html", ".finale"]) {
    const excess = await tab.run(it => document.querySelector(it).scrollWidth - document.querySelector(it).clientWidth, selector)
    assert.equal(excess, 0, `${selector} scrolls sideways ${where}`)
  }
}

await withTab(async tab => {
  await useScreen(tab, desktop)
  await checkStrayKeys(tab)
  await checkReload(tab, `<b>'Brie'</b> & "Café" #1 + 50%?`, `<b>'Brie'</b> & "Café" #1 + 50%?`)
  await checkReload(tab, "\ufeff🐩\u00a0Maud", "🐩 Maud")
  await checkReload(tab, "Maud \ud83d", "Maud \ufffd")
  await checkHugeTitle(tab)
  await checkWidestTitle(tab, { width: 860, height: 600 })
  for (const [width, height] of [[390, 844], [667, 375], [320, 568], [568, 320]]) {
    await checkWidestTitle(tab, { width, height, isTouch: true })
  }
})
