#!/usr/bin/env node
// A story that slides under a resting mouse. The page is told of that only by a real browser.
import assert from "node:assert/strict"
import { setTimeout as sleep } from "node:timers/promises"
import { withTab } from "./chromium.mjs"
import { open, until, untilAimedAt, useScreen } from "./groomer.mjs"
import { all, lineNumbers, middleOf, middleOfNumber, textOf } from "./in_page.mjs"

// These run in the page.

function marked() {
  return all(".doomed .tuft-number").map(it => Number(it.textContent))
}

function numberAt({ x, y }) {
  const { line, tuft } = document.elementFromPoint(x, y).closest("[data-line], .tuft")?.dataset ?? {}
  return line ?? tuft ?? null
}

function aimedAt() { return textOf(".quoted .puff") ?? null }

function focusedLine() { return document.activeElement.dataset.line }

// Waits until the story has kept still for a dozen frames, by when the browser has noticed what's under the mouse.
async function settle() {
  for (let still = 0, last; still < 12;) {
    await new Promise(requestAnimationFrame)
    const { y } = document.querySelector("[data-line]").getBoundingClientRect()
    still = y === last ? still + 1 : 0
    last = y
  }
}

// These run here.

const laptop = { width: 1366, height: 768, scheme: "light" }

const mouse = (tab, type, point, more) => tab.send("Input.dispatchMouseEvent", { type, ...point, ...more })

const turnWheel = (tab, point, deltaY) => mouse(tab, "mouseWheel", point, { deltaX: 0, deltaY })

// A touchpad's scroll comes as many small turns.
const stroke = (tab, point, deltaY) =>
  tab.send("Input.synthesizeScrollGesture", { ...point, yDistance: -deltaY, gestureSourceType: "mouse", speed: 3000 })

const keys = {
  tab: { key: "Tab", windowsVirtualKeyCode: 9 },
  pageDown: { key: "PageDown", windowsVirtualKeyCode: 34 },
  right: { key: "ArrowRight", windowsVirtualKeyCode: 39 },
  undo: { key: "z", code: "KeyZ", modifiers: process.platform === "darwin" ? 4 : 2 },
}

async function press(tab, key) {
  for (const type of ["rawKeyDown", "keyUp"]) await tab.send("Input.dispatchKeyEvent", { type, ...key })
}

const focusLine = (tab, number) => tab.run(it => document.querySelector(`[data-line="${it}"]`).focus(), number)

async function expectAim(tab, when, expected, ...args) {
  await tab.run(settle)
  assert.equal(await tab.run(aimedAt), await tab.run(expected, ...args), `the wrong preview after ${when}`)
}

async function click(tab, point, clickCount = 1) {
  for (const type of ["mousePressed", "mouseReleased"]) await mouse(tab, type, point, { button: "left", clickCount })
}

async function restOnLine(tab, screen, number) {
  await useScreen(tab, screen)
  await open(tab, "/?story=goose")
  const point = await tab.run(middleOf, `[data-line="${number}"]`)
  await mouse(tab, "mouseMoved", point)
  await untilAimedAt(tab, number)
  return point
}

async function checkClickAfterWheel(tab) {
  const point = await restOnLine(tab, laptop, 3)
  await turnWheel(tab, point, 300)
  await untilAimedAt(tab, 8)
  await sleep(200) // A preview has to have been up for a tenth of a second.
  assert.deepEqual(await tab.run(marked), [8])
  await click(tab, point)
  await until(async () => (await tab.run(lineNumbers)).length === 19, "the cut")
}

// The smallest turn leaves the same line under the mouse, and takes the preview from the keyboard.
async function checkTurns(tab, screen) {
  const point = await restOnLine(tab, screen, 2)
  await focusLine(tab, 1)
  for (const scroll of [turnWheel, stroke]) {
    for (const distance of [3, 120, 300, -70, 2000, -2500]) {
      await scroll(tab, point, distance)
      await expectAim(tab, `a scroll by ${distance} at ${screen.width}`, numberAt, point)
    }
  }
}

// A narrow page scrolls as a whole, and the dog with it at first.
async function checkTuftSlidesUnder(tab, screen) {
  await useScreen(tab, screen)
  await open(tab, "/?story=goose")
  const { x, y } = await tab.run(middleOfNumber, 20), point = { x, y: y - 60 }
  await mouse(tab, "mouseMoved", point)
  await turnWheel(tab, point, 60)
  await untilAimedAt(tab, 20)
}

// Each of these slides other lines under the mouse, just after a wheel has aimed it.
async function checkOtherSlides(tab) {
  const point = await restOnLine(tab, laptop, 3), nothing = () => null
  const aimByWheel = async distance => {
    await turnWheel(tab, point, distance)
    await expectAim(tab, "the wheel", numberAt, point)
  }

  await aimByWheel(50)
  await focusLine(tab, 15)
  await expectAim(tab, "a scroll to the focus", focusedLine)
  await aimByWheel(-300)
  await press(tab, keys.tab)
  await expectAim(tab, "Tab", focusedLine)
  await press(tab, keys.pageDown)
  await expectAim(tab, "Tab and Page Down", focusedLine)

  // Over the heading, the wheel has nothing to aim at.
  await mouse(tab, "mouseMoved", { x: point.x, y: 90 })
  await turnWheel(tab, { x: point.x, y: 90 }, 50)
  await expectAim(tab, "a wheel over no line", focusedLine)
  await mouse(tab, "mouseMoved", point)
  await aimByWheel(-2000)
  await press(tab, keys.pageDown)
  await expectAim(tab, "Page Down", nothing)

  await aimByWheel(-2000)
  await sleep(200) // A preview has to have been up for a tenth of a second.
  await click(tab, point)
  await expectAim(tab, "a cut", nothing)
  await click(tab, point, 2)
  assert.equal((await tab.run(lineNumbers)).length, 19, "a double click cuts once")

  await aimByWheel(3)
  await press(tab, keys.undo)
  await expectAim(tab, "Undo", nothing)
  assert.equal((await tab.run(lineNumbers)).length, 20)

  await tab.run(() => document.querySelector("[role=tab]").focus())
  await aimByWheel(3)
  await press(tab, keys.right)
  await until(() => tab.run(() => location.search.includes("marrow")), "the next customer")
  await expectAim(tab, "a change of customer", nothing)
}

await withTab(async tab => {
  await tab.send("Emulation.setFocusEmulationEnabled", { enabled: true })
  const narrow = { width: 600, height: 900, scheme: "light" }
  for (const screen of [laptop, narrow, { width: 844, height: 390, scheme: "light" }]) await checkTurns(tab, screen)
  await checkTuftSlidesUnder(tab, narrow)
  await checkClickAfterWheel(tab)
  await checkOtherSlides(tab)
})
