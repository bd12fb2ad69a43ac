#!/usr/bin/env node
// Hint answers within half a second in a real browser, and its answer doesn't move the story.
import assert from "node:assert/strict"
import { withTab } from "./chromium.mjs"
import { open, useScreen } from "./groomer.mjs"
import { boxOf, textOf } from "./in_page.mjs"

// For each order, the six cuts or fewer that make a hint search furthest, and how many to undo.
const hardest = [
  ["goose&order=1&cuts=14-13-3-19-18-11", 5],
  ["goose&order=2&cuts=17-4-19-18-15-14", 6],
  ["goose&order=3&cuts=19-6-4-18-17-15", 6],
  ["marrow&order=1&cuts=18-6-19-17-15-14", 6],
  ["marrow&order=2&cuts=18-19-15-14-13-12", 6],
  ["marrow&order=3&cuts=17-19-18-15-14-20", 6],
  ["ferry&order=1&cuts=16-14-2-19-18-15", 5],
  ["ferry&order=2&cuts=2-15-19-18-17-14", 6],
  ["ferry&order=3&cuts=19-6-18-17-20", 5],
]

// This runs in the page.
async function askForHint() {
  const answer = () => textOf(".hint p")
  const storyTop = () => boxOf(".ramble").top
  const top = storyTop(), start = performance.now()
  document.querySelector(".hint button").click()
  while (answer() === "" && performance.now() - start < 5000) await new Promise(done => setTimeout(done))
  return { answer: answer(), ms: performance.now() - start, moved: storyTop() - top }
}

await withTab(async tab => {
  await useScreen(tab, { width: 860, height: 600 })
  for (const [address, count] of hardest) {
    await open(tab, `/?story=${address}`)
    const { answer, ms, moved } = await tab.run(askForHint)
    assert.equal(answer, `No further cuts can fill it. Undo ${count} cuts.`)
    assert(ms < 500, `the hint for ${address} took ${ms} ms`)
    assert.equal(moved, 0)
  }
})
