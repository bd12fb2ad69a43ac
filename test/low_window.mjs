#!/usr/bin/env node
// In a low window, a preview's marks and all its words are in view together.
import assert from "node:assert/strict"
import { withTab } from "./chromium.mjs"
import { aimAt, line, open, press, until, untilAimedAt, untilReadyToCut, useScreen } from "./groomer.mjs"
import { bringIntoView, lineNumbers, middleOfNumber } from "./in_page.mjs"
import { previewInView } from "./sight.mjs"

async function checkShortPhone(tab, width, height) {
  await useScreen(tab, { width, height, isTouch: true })
  await open(tab, "/?story=goose&cuts=1-3-4-7-9-10-12")
  await aimAt(tab, await tab.run(bringIntoView, line(8), "center"))
  await untilAimedAt(tab, 8)
  assert.deepEqual(await tab.run(previewInView), {
    marks: [8, 17, 18, 19, 20],
    words: [
      "Causes4 gone6 in use", "Takes 17, 18, 19 and 20 with it", "Loses the punchline", "Turns it into small talk", "Snip",
    ],
    hidden: [],
  })

  await untilReadyToCut()
  await press(tab, ".tray button")
  await until(async () => `${await tab.run(lineNumbers)}` === "6", "Snip to leave only 6")
}

async function checkWideWindow(tab, width, height) {
  await useScreen(tab, { width, height })
  for (const place of [[middleOfNumber, 4], [bringIntoView, line(4), "center"]]) {
    await open(tab, "/?story=goose&cuts=1-3")
    const point = await tab.run(...place), dog = await tab.run(middleOfNumber, 4)
    await aimAt(tab, point)
    await untilAimedAt(tab, 4)
    assert.deepEqual(await tab.run(previewInView), {
      marks: [4, 5],
      words: [
        "An opening, which needs no cause", "Takes 5 with it", "8 will lean on 6", "10 will lean on 7",
        "Turns it into a courtship",
      ],
      hidden: [],
    })

    assert.deepEqual(await tab.run(middleOfNumber, 4), dog, "the dog moved")
  }
}

await withTab(async tab => {
  await checkWideWindow(tab, 1093, 500)
  await checkWideWindow(tab, 860, 480)
  await checkShortPhone(tab, 375, 553)
  await checkShortPhone(tab, 360, 520)
})
