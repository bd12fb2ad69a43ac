#!/usr/bin/env node
// In a low window, a preview's marks and all its words are in view together.
import assert from "node:assert/strict"
import { setTimeout as sleep } from "node:timers/promises"
import { withTab } from "./chromium.mjs"
import { open, touchPoint, until, untilAimedAt, useScreen } from "./groomer.mjs"
import { bringIntoView, lineNumbers, middleOf, middleOfNumber } from "./in_page.mjs"
import { previewInView } from "./sight.mjs"

async function checkShortPhone(tab, width, height) {
  const screen = { width, height, scheme: "light", isTouch: true }
  await useScreen(tab, screen)
  await open(tab, "/?story=goose&cuts=1-3-4-7-9-10-12")
  await touchPoint(tab, screen, await tab.run(bringIntoView, `[data-line="8"]`, "center"), false)
  await untilAimedAt(tab, 8)
  assert.deepEqual(await tab.run(previewInView), {
    marks: [8, 17, 18, 19, 20],
    words: [
      "Causes4 gone6 in use", "Takes 17, 18, 19 and 20 with it", "Loses the punchline", "Turns it into small talk", "Snip",
    ],
    hidden: [],
  })

  await sleep(200) // A preview has to have been up for a tenth of a second.
  await touchPoint(tab, screen, await tab.run(middleOf, ".tray button"), true)
  await until(async () => `${await tab.run(lineNumbers)}` === "6", "Snip to leave only 6")
}

async function checkWideWindow(tab, width, height) {
  const screen = { width, height, scheme: "light" }
  await useScreen(tab, screen)
  for (const placeOf of [() => middleOfNumber(4), () => bringIntoView(`[data-line="4"]`, "center")]) {
    await open(tab, "/?story=goose&cuts=1-3")
    const point = await tab.run(placeOf), dog = await tab.run(middleOfNumber, 4)
    await touchPoint(tab, screen, point, false)
    await untilAimedAt(tab, 4)
    assert.deepEqual(await tab.run(previewInView), {
      marks: [4, 5],
      words: [
        "An opening, which needs no cause", "Takes 5 with it", "8 will lean on 6", "10 will lean on 7",
        "Turns it into a courtship",
      ],
      hidden: [],
    })

    assert.deepEqual(await tab.run(middleOfNumber, 4), dog, "the dog moved")
  }
}

await withTab(async tab => {
  await checkWideWindow(tab, 1093, 500)
  await checkWideWindow(tab, 860, 480)
  await checkShortPhone(tab, 375, 553)
  await checkShortPhone(tab, 360, 520)
})
