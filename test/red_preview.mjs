#!/usr/bin/env node
// The third rule, as the eye has it: the tufts and lines that turn red on the screen are just the ones
// that the cut then takes. Page tests read classes, and would pass if no style answered to them.
import assert from "node:assert/strict"
import { withTab } from "./chromium.mjs"
import { aimAtTuft, cutAimedTuft, line, open, photograph, until, useScreen } from "./groomer.mjs"
import { all, bringIntoView, holdStill, isWhole, lineNumbers, pointsAlong, readPixels } from "./in_page.mjs"

// Each cut is an address and the tuft to clip there. The second takes all that's left of the coat.
const screens = [
  {
    name: "desktop", width: 1280, height: 800,
    cuts: [["/?story=goose", 1], ["/?story=goose&cuts=1-3-6", 4]],
  },
  { name: "dark laptop", width: 1000, height: 700, scheme: "dark", cuts: [["/?story=marrow&cuts=2-4", 6]] },
  { name: "phone", width: 360, height: 740, isTouch: true, cuts: [["/?story=ferry&cuts=1-3", 4]] },
]

// This runs in the page.

// The share of each part that's red in the screenshot. A line that's scrolled away or covered is
// left out.
async function measureRed(png) {
  const pen = await readPixels(png)
  const { data, width } = pen.getImageData(0, 0, pen.canvas.width, pen.canvas.height)
  const isRed = ({ x, y }) => {
    const at = (Math.floor(y) * width + Math.floor(x)) * 4
    return data[at] - data[at + 1] > 100 && data[at] - data[at + 2] > 95
  }

  const share = points => points.filter(isRed).length / points.length
  const over = element => {
    const box = element.getBoundingClientRect(), points = []
    for (let y = box.top; y < box.bottom; y += 2) for (let x = box.left; x < box.right; x += 2) points.push({ x, y })
    return points
  }

  const lines = all("[data-line]").filter(it => isWhole(it))
  return {
    outlines: all(".tuft:not(.fallen)").map(it => [it.dataset.tuft, share(pointsAlong(it.querySelector(".wool"), 40))]),
    discs: all(".tuft-label").map(it => [it.textContent, share(over(it.querySelector("circle")))]),
    puffs: lines.map(it => [it.dataset.line, share(over(it.querySelector(".puff")))]),
    words: lines.map(it => [it.dataset.line, share(over(it.querySelector(".words")))]),
  }
}

// These run here.

// How much of a part has to be red to count. An unmarked tuft's outline is crossed by its neighbors'.
const enough = { outlines: 0.6, discs: 0.15, puffs: 0.25, words: 0.005 }

async function look(tab) {
  await tab.run(holdStill)
  return tab.run(measureRed, await photograph(tab))
}

// The dog is looked at as it first shows, and then the story is scrolled through.
async function redParts(tab) {
  const seen = await look(tab)
  for (const number of await tab.run(lineNumbers)) {
    if (seen.puffs.some(([it]) => it == number)) continue
    await tab.run(bringIntoView, line(number), "start")
    const { puffs, words } = await look(tab)
    assert(puffs.some(([it]) => it == number), `line ${number} can't be brought into view`)
    seen.puffs.push(...puffs)
    seen.words.push(...words)
  }

  const red = kind => [...new Set(seen[kind].filter(([, share]) => share >= enough[kind]).map(([it]) => Number(it)))]
  return Object.fromEntries(Object.keys(enough).map(kind => [kind, red(kind).sort((a, b) => a - b)]))
}

function expectRed(found, numbers, when) {
  const expected = { outlines: numbers, discs: numbers, puffs: numbers, words: numbers }
  assert.deepEqual(found, expected, `${when}, [${numbers}] should be red, but saw ${JSON.stringify(found)}`)
}

// Tufts overlap, and none may lie over another's number.
async function checkAims(tab) {
  await open(tab, "/")
  for (const number of await tab.run(lineNumbers)) await aimAtTuft(tab, number)
}

async function checkCut(tab, screen, address, number) {
  await open(tab, address)
  const before = await tab.run(lineNumbers)
  await aimAtTuft(tab, number)
  const red = await redParts(tab)
  await cutAimedTuft(tab, number)
  await until(async () => !(await tab.run(lineNumbers)).includes(number), `tuft ${number} to fall`)
  const after = await tab.run(lineNumbers)
  expectRed(red, before.filter(it => !after.includes(it)), `${screen.name}, aiming at ${number}`)
  expectRed(await redParts(tab), [], `${screen.name}, after cutting ${number}`)
}

await withTab(async tab => {
  for (const screen of screens) {
    await useScreen(tab, screen)
    await checkAims(tab)
    for (const [address, number] of screen.cuts) await checkCut(tab, screen, address, number)
  }
})
