#!/usr/bin/env node
// A mark comes and goes with its preview, since a click may cut a tenth of a second later. The other
// scripts let the page settle before they look, and this one stops the clock.
import assert from "node:assert/strict"
import { withTab } from "./chromium.mjs"
import {
  aimAtTuft, focus, line, moveMouse, open, photograph, pressKey, until, untilAimedAt, useScreen,
} from "./groomer.mjs"
import { all, has, holdStill, readPixels } from "./in_page.mjs"

// These run in the page.

// The arrows may fade, and aren't marks. Nor should a tremble's angle count as a change of color.
function leaveOnlyFades() {
  for (const thread of all(".thread")) thread.style.visibility = "hidden"
  for (const animation of document.getAnimations()) {
    if (animation.effect.getComputedTiming().endTime === Infinity) animation.cancel()
  }
}

// The average color of each standing tuft, its number and its line.
async function measure(png) {
  const pen = await readPixels(png)
  const colorOf = (element, inset) => {
    const box = element.getBoundingClientRect(), margin = box.height * inset, sums = [0, 0, 0, 0]
    const { data } = pen.getImageData(box.x + margin, box.y + margin, box.width - 2 * margin, box.height - 2 * margin)
    data.forEach((value, at) => { sums[at % 4] += value })
    return sums.slice(0, 3).map(sum => sum * 4 / data.length)
  }

  return Object.fromEntries([
    ...all(".tuft-label").map(it => [`number ${it.textContent}`, colorOf(it.querySelector("circle"), 0.16)]),
    ...all(".tuft:not(.fallen)").map(it => [`tuft ${it.dataset.tuft}`, colorOf(it, 0)]),
    ...all("[data-line]").map(it => [`line ${it.dataset.line}`, colorOf(it, 0)]),
  ])
}

// These run here.

const screen = { width: 1280, height: 1800 } // This is tall enough for the whole story.

async function look(tab) {
  await tab.run(leaveOnlyFades)
  return tab.run(measure, await photograph(tab))
}

async function closeBy(tab, step) {
  await step()
  await until(() => tab.run(() => !has(".quoted")), "the scissors to close")
}

// The first picture after a change has to have the colors that the page then settles to.
async function expectAtOnce(tab, what, change) {
  await tab.run(holdStill)
  await change()
  const first = await look(tab)
  await tab.run(holdStill)
  const settled = await look(tab)
  const late = Object.keys(settled).filter(part => first[part].some((it, at) => Math.abs(it - settled[part][at]) > 2))
  assert(late.length === 0, `after ${what}, the old color lingers on ${late.join(", ")}`)
}

await withTab(async tab => {
  for (const scheme of ["light", "dark"]) {
    await useScreen(tab, { ...screen, scheme })
    await tab.send("Emulation.setFocusEmulationEnabled", { enabled: true })
    await open(tab, "/?story=marrow")
    await tab.send("Animation.setPlaybackRate", { playbackRate: 0 })
    for (const number of [1, 2, 10]) await expectAtOnce(tab, `pointing at ${number}`, () => aimAtTuft(tab, number))
    await expectAtOnce(tab, "Escape", () => closeBy(tab, () => pressKey(tab, "Escape")))
    await expectAtOnce(tab, "the focus on 1", async () => {
      await focus(tab, line(1))
      await untilAimedAt(tab, 1)
    })

    await expectAtOnce(tab, "pointing at 14", () => aimAtTuft(tab, 14))
    await expectAtOnce(tab, "moving off", () => closeBy(tab, () => moveMouse(tab, { x: 1, y: 1 })))
  }
})
