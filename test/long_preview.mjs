#!/usr/bin/env node
// A preview closes when the mouse or the focus leaves its tuft, so it has to show without scrolling.
// Page tests have no scroll bars, which take room from the words.
import assert from "node:assert/strict"
import { withTab } from "./chromium.mjs"
import { open, touchTuft, untilAimedAt, useScreen } from "./groomer.mjs"

// This runs in the page.
function hiddenParts() {
  const isWhole = part => {
    const box = part.getBoundingClientRect(), x = box.x + box.width / 2
    return [box.top + 2, box.bottom - 2].every(y => part.contains(document.elementFromPoint(x, y)))
  }

  return [...document.querySelectorAll(".quoted, .effects li")].filter(it => !isWhole(it)).map(it => it.textContent)
}

await withTab(async tab => {
  const screen = { width: 860, height: 600, scheme: "light" }
  await useScreen(tab, screen)
  await open(tab, "/?story=goose&cuts=2-5-6-7-8-17")
  await touchTuft(tab, screen, 9, false)
  await untilAimedAt(tab, 9)
  assert.deepEqual(await tab.run(hiddenParts), [])
})
