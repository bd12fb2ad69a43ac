#!/usr/bin/env node
// A preview closes when the mouse or the focus leaves its tuft, so it has to show without scrolling.
// Page tests have no scroll bars, which take room from the words.
import assert from "node:assert/strict"
import { withTab } from "./chromium.mjs"
import { aimAtTuft, longPreviews, open, useScreen } from "./groomer.mjs"
import { all, boxOf, hiddenAmong, middleOfNumber } from "./in_page.mjs"

// Each layout at its narrowest, and the tightest again for a reader who has set a larger font.
const screens = [
  { width: 500, height: 800, font: 16 },
  { width: 860, height: 600, font: 16 },
  { width: 860, height: 800, font: 18 },
  { width: 1180, height: 700, font: 16 },
  { width: 1180, height: 800, font: 20 },
]

// This runs in the page.
function hiddenParts() {
  // The tray may not make room by covering a tuft that's marked.
  const trayTop = boxOf(".tray").top
  const covered = all(".doomed .tuft-mark").filter(it => it.getBoundingClientRect().bottom > trayTop)
  return [...hiddenAmong(all(".quoted, .causes, .effects li")), ...covered.map(it => it.parentNode.textContent)]
}

async function checkPreview(tab, screen, address, number) {
  const where = `${address} at ${JSON.stringify(screen)}`
  await open(tab, address)
  const place = await tab.run(middleOfNumber, number)
  await aimAtTuft(tab, number)
  const hidden = await tab.run(hiddenParts)
  assert.deepEqual(hidden, [], `can't see ${JSON.stringify(hidden)} in ${where}`)
  assert.deepEqual(await tab.run(middleOfNumber, number), place, `the dog moved in ${where}`)
}

await withTab(async tab => {
  for (const screen of screens) {
    await useScreen(tab, screen)
    for (const [address, number] of longPreviews) await checkPreview(tab, screen, address, number)
  }
})
