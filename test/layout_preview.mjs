#!/usr/bin/env node
// Layout checks of what a preview shows. Its marks and all its words are in view together and the dog keeps
// still. A preview closes when the mouse or the focus leaves its tuft, so it has to show without scrolling.
// Page tests have no scroll bars, which take room from the words.
import assert from "node:assert/strict"
import { setTimeout as sleep } from "node:timers/promises"
import { withTab } from "./chromium.mjs"
import {
  aimAt, line, longPreviews, moveMouse, onEachScreen, open, press, until, untilAimedAt, untilReadyToCut,
} from "./groomer.mjs"
import {
  all, boxOf, bringIntoView, has, hiddenAmong, lineNumbers, middleOf, middleOfNumber, scrollToEnd,
} from "./in_page.mjs"

const windows = sizes => sizes.map(([width, height, font]) => ({ width, height, font }))
const phones = sizes => sizes.map(([width, height]) => ({ width, height, isTouch: true }))

// README.md's limits, and each side of a size at which the layout changes.
const withinLimits = [
  ...phones([[360, 520], [360, 560], [360, 699], [360, 700], [430, 530], [559, 560], [600, 610]]),
  ...windows([[860, 480], [860, 599], [860, 600], [1180, 480], [1180, 600], [1920, 480]]),
]

// Each layout at its narrowest, and the tightest again for a reader who has set a larger font.
const narrowest = windows([[500, 800], [860, 600], [860, 800, 18], [1180, 700], [1180, 800, 20]])

// Of every preview that any haircut has, these were the tallest on a phone and in a window. Each marks an ankle.
const tallest = [["/?story=marrow&cuts=8-9-14-17", 10], ["/?story=marrow&cuts=3-7-8-12-13-16", 14]]

// The same draws come on every run.
let seed = 1
const below = limit => (seed = seed * 48271 % 2147483647) % limit
const drawFrom = choices => choices[below(choices.length)]

function drawAddress() {
  const cuts = Array.from({ length: below(7) }, () => below(20) + 1)
  return `/?story=${drawFrom(["goose", "marrow", "ferry"])}&cuts=${cuts.join("-")}`
}

// This runs in the page. It gives the preview's marks and words, and those of them that can't be seen whole.
function previewInView() {
  const snip = all(".tray button").filter(it => it.checkVisibility()) // Only a finger is shown it.
  const marks = all(".cut-line"), words = [...all(".causes, .effects li"), ...snip]
  return {
    marks: marks.map(it => Number(it.dataset.tuft)),
    words: words.map(it => it.textContent),
    hidden: hiddenAmong([...marks, ...all(".quoted"), ...words]),
  }
}

// These run here.

const placeOfTuft = (tab, number) => tab.run(middleOfNumber, number)
const placeOfLine = (tab, number) => tab.run(bringIntoView, line(number), "center")

// Aims at a tuft or its line, and gives the preview's marks and words once it's sure that they all show.
async function expectPreview(tab, placeOf, number, where) {
  const point = await placeOf(tab, number), dog = await placeOfTuft(tab, number)
  await aimAt(tab, point)
  await untilAimedAt(tab, number).catch(() => assert.fail(`no preview came from ${where}`))
  const { marks, words, hidden } = await tab.run(previewInView)
  assert(marks.includes(number) && hidden.length === 0, `can't see ${hidden.join(", ")} from ${where}`)
  assert.deepEqual(await placeOfTuft(tab, number), dog, `the dog moved from ${where}`)
  return { marks, words }
}

async function checkAim(tab, placeOf, number, where) {
  await expectPreview(tab, placeOf, number, where)
  await aimAt(tab, { x: 40, y: (await placeOfTuft(tab, number)).y }) // That's well to the left of him.
  await until(() => tab.run(() => !has(".quoted")), `the scissors to close from ${where}`)
}

// Her request for an order is the most that she says while he's clipped, and it pushes him down.
async function checkAnyAim(tab) {
  for (const [haircut, chosen] of [...tallest, drawFrom(longPreviews), [drawAddress()], [drawAddress()]]) {
    const address = `${haircut}&order=${below(3) + 1}`
    await open(tab, address)
    const number = chosen ?? drawFrom(await tab.run(lineNumbers)), where = `${number} of ${address}`
    await checkAim(tab, placeOfTuft, number, `tuft ${where}`)
    await checkAim(tab, placeOfLine, number, `line ${where}`)
    await tab.run(scrollToEnd)
    await checkAim(tab, placeOfTuft, number, `the page's end and tuft ${where}`)
  }
}

async function checkLongPreviews(tab) {
  for (const [address, number] of longPreviews) {
    await open(tab, address)
    await expectPreview(tab, placeOfTuft, number, `tuft ${number} of ${address}`)
  }
}

async function checkLowWindow(tab) {
  for (const [part, placeOf] of [["tuft", placeOfTuft], ["line", placeOfLine]]) {
    await open(tab, "/?story=goose&cuts=1-3")
    assert.deepEqual(await expectPreview(tab, placeOf, 4, `${part} 4`), {
      marks: [4, 5],
      words: [
        "An opening, which needs no cause", "Takes 5 with it", "8 will lean on 6", "10 will lean on 7",
        "Turns it into a courtship",
      ],
    })
  }
}

async function checkShortPhone(tab) {
  await open(tab, "/?story=goose&cuts=1-3-4-7-9-10-12")
  assert.deepEqual(await expectPreview(tab, placeOfLine, 8, "line 8"), {
    marks: [8, 17, 18, 19, 20],
    words: [
      "Causes4 gone6 in use", "Takes 17, 18, 19 and 20 with it", "Loses the punchline", "Turns it into small talk", "Snip",
    ],
  })

  await untilReadyToCut()
  await press(tab, ".tray button")
  await until(async () => `${await tab.run(lineNumbers)}` === "6", "Snip to leave only 6")
}

// A small window is laid out as a phone is, and there a preview may rise over the line that opened it.
async function checkPreviewOverMouse(tab) {
  for (const [address, number] of longPreviews) {
    await open(tab, address)
    const point = await tab.run(selector => {
      scrollBy(0, boxOf(selector).bottom - boxOf(".tray").top)
      return { x: middleOf(selector).x, y: boxOf(selector).bottom - 4 }
    }, line(number))

    await moveMouse(tab, point)
    await untilAimedAt(tab, number)
    await sleep(200) // By now it would have closed, if it had taken the mouse off its line.
    await untilAimedAt(tab, number)
  }
}

await withTab(async tab => {
  await onEachScreen(tab, withinLimits, checkAnyAim)
  await onEachScreen(tab, narrowest, checkLongPreviews)
  await onEachScreen(tab, windows([[1093, 500], [860, 480]]), checkLowWindow)
  await onEachScreen(tab, phones([[375, 553], [360, 520]]), checkShortPhone)
  await onEachScreen(tab, windows([[667, 375]]), checkPreviewOverMouse)
})
