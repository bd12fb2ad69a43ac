#!/usr/bin/env node
// A mark comes and goes with its preview, since a click may cut a tenth of a second later. The other
// scripts let the page settle before they look, and this one stops the clock.
import assert from "node:assert/strict"
import { withTab } from "./chromium.mjs"
import { holdStill, open, touchTuft, untilAimedAt, useScreen } from "./groomer.mjs"

// This runs in the page. It gives the average color of each tuft's number.
async function measure(png) {
  const picture = await createImageBitmap(new Blob([Uint8Array.from(atob(png), it => it.charCodeAt(0))]))
  const pen = new OffscreenCanvas(picture.width, picture.height).getContext("2d", { willReadFrequently: true })
  pen.drawImage(picture, 0, 0)
  const colorOf = (element, inset) => {
    const box = element.getBoundingClientRect(), margin = box.height * inset, sums = [0, 0, 0, 0]
    const { data } = pen.getImageData(box.x + margin, box.y + margin, box.width - 2 * margin, box.height - 2 * margin)
    data.forEach((value, at) => { sums[at % 4] += value })
    return sums.slice(0, 3).map(sum => sum * 4 / data.length)
  }

  const all = selector => [...document.querySelectorAll(selector)]
  return Object.fromEntries([
    ...all(".tuft-label").map(it => [`number ${it.textContent}`, colorOf(it.querySelector("circle"), 0.16)]),
  ])
}

// These run here.

const screen = { width: 1280, height: 1800, scheme: "light" } // This is tall enough for the whole story.

async function look(tab) {
  return tab.run(measure, (await tab.send("Page.captureScreenshot", { optimizeForSpeed: true })).data)
}

async function aimAt(tab, number) {
  await touchTuft(tab, screen, number, false)
  await untilAimedAt(tab, number)
}

// The first picture after a change has to have the colors that the page then settles to.
async function expectAtOnce(tab, what, change) {
  await tab.run(holdStill)
  await change()
  const first = await look(tab)
  await tab.run(holdStill)
  const settled = await look(tab)
  const late = Object.keys(settled).filter(part => first[part].some((it, at) => Math.abs(it - settled[part][at]) > 2))
  assert(late.length === 0, `after ${what}, the old color lingers on ${late.join(", ")}`)
}

await withTab(async tab => {
  await useScreen(tab, screen)
  await open(tab, "/?story=marrow")
  await tab.send("Animation.setPlaybackRate", { playbackRate: 0 })
  await aimAt(tab, 1)
  await expectAtOnce(tab, "pointing at 2", () => aimAt(tab, 2))
})
