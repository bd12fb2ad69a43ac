#!/usr/bin/env node
// A story that slides under a resting mouse. The page is told of that only by a real browser.
import assert from "node:assert/strict"
import { setTimeout as sleep } from "node:timers/promises"
import { withTab } from "./chromium.mjs"
import { lineNumbers, open, until, untilAimedAt, useScreen } from "./groomer.mjs"

// These run in the page.

function middleOfLine(number) {
  const box = document.querySelector(`[data-line="${number}"]`).getBoundingClientRect()
  return { x: box.x + box.width / 2, y: box.y + box.height / 2 }
}

function marked() {
  return [...document.querySelectorAll(".doomed .tuft-number")].map(it => Number(it.textContent))
}

// These run here.

const laptop = { width: 1366, height: 768, scheme: "light" }

const mouse = (tab, type, point, more) => tab.send("Input.dispatchMouseEvent", { type, ...point, ...more })

const turnWheel = (tab, point, deltaY) => mouse(tab, "mouseWheel", point, { deltaX: 0, deltaY })

async function click(tab, point, clickCount = 1) {
  for (const type of ["mousePressed", "mouseReleased"]) await mouse(tab, type, point, { button: "left", clickCount })
}

async function restOnLine(tab, screen, number) {
  await useScreen(tab, screen)
  await open(tab, "/?story=goose")
  const point = await tab.run(middleOfLine, number)
  await mouse(tab, "mouseMoved", point)
  await untilAimedAt(tab, number)
  return point
}

async function checkClickAfterWheel(tab) {
  const point = await restOnLine(tab, laptop, 3)
  await turnWheel(tab, point, 300)
  await untilAimedAt(tab, 8)
  await sleep(200) // A preview has to have been up for a tenth of a second.
  assert.deepEqual(await tab.run(marked), [8])
  await click(tab, point)
  await until(async () => (await tab.run(lineNumbers)).length === 19, "the cut")
}

await withTab(async tab => {
  await checkClickAfterWheel(tab)
})
