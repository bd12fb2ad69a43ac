#!/usr/bin/env node
// The dyes and the arrows, as the eye has them. Page tests read classes, and would pass if two dyes
// were one color or an arrow had no ink.
import assert from "node:assert/strict"
import { withTab } from "./chromium.mjs"
import { aimAtTuft, open, photograph, useScreen } from "./groomer.mjs"
import { all, holdStill, pointsAlong, readPixels } from "./in_page.mjs"

// This runs in the page.
async function measure(png) {
  const pen = await readPixels(png)
  const colorAt = (x, y) => [...pen.getImageData(x, y, 1, 1).data.slice(0, 3)]

  // The commonest color, where nothing else lies over the element.
  const colorOf = element => {
    const box = element.getBoundingClientRect(), counts = new Map()
    for (let y = box.top; y < box.bottom; y += box.height / 12) {
      for (let x = box.left; x < box.right; x += box.width / 12) {
        if (document.elementFromPoint(x, y) !== element) continue
        const color = colorAt(x, y).join()
        counts.set(color, (counts.get(color) ?? 0) + 1)
      }
    }

    return [...counts].sort((a, b) => b[1] - a[1])[0][0].split(",").map(Number)
  }

  const along = path => pointsAlong(path, 60).map(({ x, y }) => colorAt(x, y))
  return {
    tufts: all(".tuft").map(it => ({
      dye: [...it.classList].find(name => name.startsWith("dye-")),
      wool: colorOf(it.querySelector(".wool")),
      puff: colorOf(document.querySelector(`[data-line="${it.dataset.tuft}"] .puff`)),
    })),
    chain: all(".chain .thread-line").map(along),
    shifts: all(".shifts .thread-line").map(along),
  }
}

// These run here.

async function look(tab) {
  await tab.run(holdStill)
  return tab.run(measure, await photograph(tab))
}

const hues = {
  "dye-white": ([r, g, b]) => Math.min(r, g, b) > 230,
  "dye-blue": ([r, g, b]) => b > g + 15 && g > r + 15,
  "dye-gold": ([r, g, b]) => r > g + 15 && g > b + 50,
  "dye-pink": ([r, g, b]) => r > b + 15 && b > g + 10,
  "dye-green": ([r, g, b]) => g > r + 15 && r > b + 15,
  "dye-violet": ([r, g, b]) => b > r + 15 && r > g + 10,
}

const isInk = color => Math.max(...color) < 90
const isTeal = ([r, g, b]) => g > r + 60 && b > r + 50 && g < 150

// Arrows cross each other, and a new cause's is dashed.
function expectDrawn(arrows, isItsColor, what) {
  assert(arrows.length > 0, `there's no ${what}`)
  for (const colors of arrows) assert(colors.filter(isItsColor).length > colors.length * 0.4, `can't see ${what}`)
}

await withTab(async tab => {
  for (const scheme of ["light", "dark"]) {
    await useScreen(tab, { width: 1280, height: 1800, scheme }) // This is tall enough for the whole story.
    await open(tab, "/?story=goose")
    const { tufts, chain } = await look(tab)
    assert.deepEqual(new Set(tufts.map(it => it.dye)), new Set(Object.keys(hues)))
    for (const { dye, wool, puff } of tufts) {
      assert(hues[dye](wool), `${dye} shows as ${wool}`)
      assert.deepEqual(puff, wool, `a line's ${dye} isn't its tuft's`)
    }

    expectDrawn(chain, isInk, "an arrow of the chain")
    await aimAtTuft(tab, 10)
    expectDrawn((await look(tab)).shifts, isTeal, "an arrow from a new cause")
  }
})
