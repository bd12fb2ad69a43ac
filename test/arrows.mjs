#!/usr/bin/env node
// The arrows as Chromium lays them out, in every preview of each story. Page tests don't know how
// large a number is drawn, or what's drawn over what.
import assert from "node:assert/strict"
import { withTab } from "./chromium.mjs"
import { aimAtTuft, open, useScreen } from "./groomer.mjs"
import { all, lineNumbers } from "./in_page.mjs"

// A phone's numbers are larger for their tufts.
const screens = [
  { width: 1366, height: 768 },
  { width: 360, height: 740, isTouch: true },
]

// This runs in the page.
function faults() {
  // A hit test finds only what takes the pointer, so for a moment all that's painted does.
  const style = new CSSStyleSheet()
  style.replaceSync(".poodle * { pointer-events: visiblePainted !important }")
  document.adoptedStyleSheets = [style]

  const labels = all(".tuft-label").map(label => ({
    number: label.textContent,
    disc: label.querySelector("circle").getBoundingClientRect(),
    digits: label.querySelector("text").getBoundingClientRect(),
  }))

  const gap = ({ x, y }, { disc, digits }) => Math.min(
    Math.hypot(x - disc.x - disc.width / 2, y - disc.y - disc.height / 2) - disc.width / 2,
    Math.hypot(Math.max(digits.left - x, 0, x - digits.right), Math.max(digits.top - y, 0, y - digits.bottom)),
  )

  const found = new Set()
  for (const thread of all(".thread")) {
    const { from, to } = thread.dataset, halo = thread.querySelector(".thread-halo")
    const toScreen = halo.getScreenCTM(), reach = parseFloat(getComputedStyle(halo).strokeWidth) / 2 * toScreen.a
    for (let along = 0; along <= halo.getTotalLength(); along += 4) {
      const point = halo.getPointAtLength(along).matrixTransform(toScreen)
      const touched = labels.find(it => it.number != from && it.number != to && gap(point, it) <= reach)
      if (touched) found.add(`${from} to ${to} touches ${touched.number}`)
      const top = document.elementFromPoint(point.x, point.y)
      if (!top?.closest(".thread")) found.add(`${from} to ${to} is under ${top?.getAttribute("class")}`)
    }
  }

  document.adoptedStyleSheets = []
  return all(".thread").length > 0 ? [...found] : ["there are no arrows"]
}

await withTab(async tab => {
  for (const screen of screens) {
    await useScreen(tab, screen)
    for (const address of ["/?story=goose&cuts=2", "/?story=marrow", "/?story=ferry"]) {
      await open(tab, address)
      assert.deepEqual(await tab.run(faults), [], `${address} at ${screen.width}`)
      for (const number of await tab.run(lineNumbers)) {
        await aimAtTuft(tab, number)
        assert.deepEqual(await tab.run(faults), [], `${address} at ${screen.width}, aiming at ${number}`)
      }
    }
  }
})
