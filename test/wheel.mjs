#!/usr/bin/env node
// A story that slides under a resting mouse. The page is told of that only by a real browser.
import assert from "node:assert/strict"
import { withTab } from "./chromium.mjs"
import {
  ctrl, focus, line, meta, moveMouse, open, pressAt, pressKey, turnWheel, until, untilAimedAt, untilReadyToCut,
  useScreen,
} from "./groomer.mjs"
import { boxOf, lineNumbers, markedNumbers, middleOf, middleOfNumber, textOf } from "./in_page.mjs"

// These run in the page.

function numberAt({ x, y }) {
  const { line, tuft } = document.elementFromPoint(x, y).closest("[data-line], .tuft")?.dataset ?? {}
  return line ?? tuft ?? null
}

function aimedAt() { return textOf(".quoted .puff") ?? null }

function focusedLine() { return document.activeElement.dataset.line }

// Waits until the story has kept still for a dozen frames, by when the browser has noticed what's under the mouse.
async function settle() {
  for (let still = 0, last; still < 12;) {
    await new Promise(requestAnimationFrame)
    const { y } = boxOf("[data-line]")
    still = y === last ? still + 1 : 0
    last = y
  }
}

// These run here.

const laptop = { width: 1366, height: 768 }

// A touchpad's scroll comes as many small turns.
const stroke = (tab, point, deltaY) =>
  tab.send("Input.synthesizeScrollGesture", { ...point, yDistance: -deltaY, gestureSourceType: "mouse", speed: 3000 })

async function expectAim(tab, when, expected, ...args) {
  await tab.run(settle)
  assert.equal(await tab.run(aimedAt), await tab.run(expected, ...args), `the wrong preview after ${when}`)
}

async function restOnLine(tab, screen, number) {
  await useScreen(tab, screen)
  await open(tab, "/?story=goose")
  const point = await tab.run(middleOf, line(number))
  await moveMouse(tab, point)
  await untilAimedAt(tab, number)
  return point
}

async function checkClickAfterWheel(tab) {
  const point = await restOnLine(tab, laptop, 3)
  await turnWheel(tab, point, 300)
  await untilAimedAt(tab, 8)
  await untilReadyToCut()
  assert.deepEqual(await tab.run(markedNumbers), [8])
  await pressAt(tab, point)
  await until(async () => (await tab.run(lineNumbers)).length === 19, "the cut")
}

// The smallest turn leaves the same line under the mouse, and takes the preview from the keyboard.
async function checkTurns(tab, screen) {
  const point = await restOnLine(tab, screen, 2)
  await focus(tab, line(1))
  for (const scroll of [turnWheel, stroke]) {
    for (const distance of [3, 120, 300, -70, 2000, -2500]) {
      await scroll(tab, point, distance)
      await expectAim(tab, `a scroll by ${distance} at ${screen.width}`, numberAt, point)
    }
  }
}

// A narrow page scrolls as a whole, and the dog with it at first.
async function checkTuftSlidesUnder(tab, screen) {
  await useScreen(tab, screen)
  await open(tab, "/?story=goose")
  const { x, y } = await tab.run(middleOfNumber, 20), point = { x, y: y - 60 }
  await moveMouse(tab, point)
  await turnWheel(tab, point, 60)
  await untilAimedAt(tab, 20)
}

// Each of these slides other lines under the mouse, just after a wheel has aimed it.
async function checkOtherSlides(tab) {
  const point = await restOnLine(tab, laptop, 3), nothing = () => null
  const aimByWheel = async distance => {
    await turnWheel(tab, point, distance)
    await expectAim(tab, "the wheel", numberAt, point)
  }

  await aimByWheel(50)
  await focus(tab, line(15))
  await expectAim(tab, "a scroll to the focus", focusedLine)
  await aimByWheel(-300)
  await pressKey(tab, "Tab")
  await expectAim(tab, "Tab", focusedLine)
  await pressKey(tab, "PageDown")
  await expectAim(tab, "Tab and Page Down", focusedLine)

  // Over the heading, the wheel has nothing to aim at.
  await moveMouse(tab, { x: point.x, y: 90 })
  await turnWheel(tab, { x: point.x, y: 90 }, 50)
  await expectAim(tab, "a wheel over no line", focusedLine)
  await moveMouse(tab, point)
  await aimByWheel(-2000)
  await pressKey(tab, "PageDown")
  await expectAim(tab, "Page Down", nothing)

  await aimByWheel(-2000)
  await untilReadyToCut()
  await pressAt(tab, point)
  await expectAim(tab, "a cut", nothing)
  await pressAt(tab, point, 2)
  assert.equal((await tab.run(lineNumbers)).length, 19, "a double click cuts once")

  await aimByWheel(3)
  await pressKey(tab, "z", process.platform === "darwin" ? meta : ctrl)
  await expectAim(tab, "Undo", nothing)
  assert.equal((await tab.run(lineNumbers)).length, 20)

  await focus(tab, "[role=tab]")
  await aimByWheel(3)
  await pressKey(tab, "ArrowRight")
  await until(() => tab.run(() => location.search.includes("marrow")), "the next customer")
  await expectAim(tab, "a change of customer", nothing)
}

await withTab(async tab => {
  await tab.send("Emulation.setFocusEmulationEnabled", { enabled: true })
  const narrow = { width: 600, height: 900 }
  for (const screen of [laptop, narrow, { width: 844, height: 390 }]) await checkTurns(tab, screen)
  await checkTuftSlidesUnder(tab, narrow)
  await checkClickAfterWheel(tab)
  await checkOtherSlides(tab)
})
