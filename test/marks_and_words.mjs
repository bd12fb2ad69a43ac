#!/usr/bin/env node
// Within README.md's limits, a preview's marks and all its words are in view together and the dog keeps
// still, whether a tuft or a line was aimed at, and wherever the page was scrolled to.
import assert from "node:assert/strict"
import { withTab } from "./chromium.mjs"
import { aimAt, line, longPreviews, open, until, untilAimedAt, useScreen } from "./groomer.mjs"
import { bringIntoView, has, lineNumbers, middleOfNumber, scrollToEnd } from "./in_page.mjs"
import { previewInView } from "./sight.mjs"

// The limits, and each side of a size at which the layout changes.
const phones = [[360, 520], [360, 560], [360, 699], [360, 700], [430, 530], [559, 560], [600, 610]]
const windows = [[860, 480], [860, 599], [860, 600], [1180, 480], [1180, 600], [1920, 480]]

const screens = [
  ...phones.map(([width, height]) => ({ width, height, isTouch: true })),
  ...windows.map(([width, height]) => ({ width, height })),
]

// Of every preview that any haircut has, these were the tallest on a phone and in a window. Each marks an ankle.
const tallest = [["/?story=marrow&cuts=8-9-14-17", 10], ["/?story=marrow&cuts=3-7-8-12-13-16", 14]]

// The same draws come on every run.
let seed = 1
const below = limit => (seed = seed * 48271 % 2147483647) % limit
const drawFrom = choices => choices[below(choices.length)]

function drawAddress() {
  const cuts = Array.from({ length: below(7) }, () => below(20) + 1)
  return `/?story=${drawFrom(["goose", "marrow", "ferry"])}&cuts=${cuts.join("-")}`
}

async function checkAim(tab, point, number, where) {
  const dog = await tab.run(middleOfNumber, number)
  await aimAt(tab, point)
  await untilAimedAt(tab, number).catch(() => assert.fail(`no preview came from ${where}`))
  const { marks, hidden } = await tab.run(previewInView)
  assert(marks.includes(number) && hidden.length === 0, `can't see ${hidden.join(", ")} from ${where}`)
  assert.deepEqual(await tab.run(middleOfNumber, number), dog, `the dog moved from ${where}`)
  await aimAt(tab, { x: 40, y: dog.y }) // That's well to the left of him.
  await until(() => tab.run(() => !has(".quoted")), `the scissors to close from ${where}`)
}

// Her request for an order is the most that she says while he's clipped, and it pushes him down.
async function checkPreview(tab, screen, address, chosen) {
  const ordered = `${address}&order=${below(3) + 1}`
  await open(tab, ordered)
  const number = chosen ?? drawFrom(await tab.run(lineNumbers))
  const where = `${number} of ${ordered} at ${screen.width} by ${screen.height}`
  await checkAim(tab, await tab.run(middleOfNumber, number), number, `tuft ${where}`)
  await checkAim(tab, await tab.run(bringIntoView, line(number), "center"), number, `line ${where}`)
  await tab.run(scrollToEnd)
  await checkAim(tab, await tab.run(middleOfNumber, number), number, `the page's end and tuft ${where}`)
}

async function checkScreen(tab, screen) {
  await useScreen(tab, screen)
  for (const [address, number] of [...tallest, drawFrom(longPreviews), [drawAddress()], [drawAddress()]]) {
    await checkPreview(tab, screen, address, number)
  }
}

await withTab(async tab => {
  const faults = []
  for (const screen of screens) await checkScreen(tab, screen).catch(error => faults.push(error.message))
  assert(faults.length === 0, `${faults.length} of ${screens.length} screens fail:\n${faults.join("\n")}`)
})
