#!/usr/bin/env node
// The third rule, as the eye has it: the tufts and lines that turn red on the screen are just the ones
// that the cut then takes. Page tests read classes, and would pass if no style answered to them.
import assert from "node:assert/strict"
import { setTimeout as sleep } from "node:timers/promises"
import { withTab } from "./chromium.mjs"

// Each cut is an address and the tuft to clip there. The second takes all that's left of the coat.
const screens = [
  {
    name: "desktop", width: 1280, height: 800, scheme: "light",
    cuts: [["/?story=goose", 1], ["/?story=goose&cuts=1-3-6", 4]],
  },
  { name: "dark laptop", width: 1000, height: 700, scheme: "dark", cuts: [["/?story=marrow&cuts=2-4", 6]] },
  { name: "phone", width: 360, height: 740, scheme: "light", isTouch: true, cuts: [["/?story=ferry&cuts=1-3", 4]] },
]

// These run in the page.

function lineNumbers() {
  return [...document.querySelectorAll("[data-line]")].map(line => Number(line.dataset.line))
}

function middleOfNumber(number) {
  const label = [...document.querySelectorAll(".tuft-number")].find(it => it.textContent == number)
  const box = label.getBoundingClientRect()
  return { x: box.x + box.width / 2, y: box.y + box.height / 2 }
}

// Takes each transition to its end, and stops what would tremble for ever.
async function holdStill() {
  await new Promise(done => requestAnimationFrame(() => requestAnimationFrame(done)))
  for (const animation of document.getAnimations()) {
    if (animation.effect.getComputedTiming().endTime === Infinity) animation.cancel()
    else animation.finish()
  }
}

// The share of each part that's red in the screenshot. A line that's scrolled away or covered is
// left out.
async function measureRed(png) {
  const picture = await createImageBitmap(new Blob([Uint8Array.from(atob(png), it => it.charCodeAt(0))]))
  const pen = new OffscreenCanvas(picture.width, picture.height).getContext("2d")
  pen.drawImage(picture, 0, 0)
  const { data } = pen.getImageData(0, 0, picture.width, picture.height)
  const isRed = ([x, y]) => {
    const at = (Math.floor(y) * picture.width + Math.floor(x)) * 4
    return data[at] - data[at + 1] > 100 && data[at] - data[at + 2] > 95
  }

  const share = points => points.filter(isRed).length / points.length
  const along = path => Array.from({ length: 40 }, (_, step) => {
    const point = path.getPointAtLength(path.getTotalLength() * step / 40).matrixTransform(path.getScreenCTM())
    return [point.x, point.y]
  })

  const over = element => {
    const box = element.getBoundingClientRect(), points = []
    for (let y = box.top; y < box.bottom; y += 2) for (let x = box.left; x < box.right; x += 2) points.push([x, y])
    return points
  }

  const isInView = line => {
    const box = line.getBoundingClientRect(), x = box.x + box.width / 2
    return [box.top + 2, box.bottom - 2].every(y => line.contains(document.elementFromPoint(x, y)))
  }

  const all = selector => [...document.querySelectorAll(selector)]
  const lines = all("[data-line]").filter(isInView)
  return {
    outlines: all(".tuft:not(.fallen)").map(it => [it.dataset.tuft, share(along(it.querySelector(".wool")))]),
    discs: all(".tuft-label").map(it => [it.textContent, share(over(it.querySelector("circle")))]),
    puffs: lines.map(it => [it.dataset.line, share(over(it.querySelector(".puff")))]),
    words: lines.map(it => [it.dataset.line, share(over(it.querySelector(".words")))]),
  }
}

// These run here.

// How much of a part has to be red to count. An unmarked tuft's outline is crossed by its neighbors'.
const enough = { outlines: 0.6, discs: 0.15, puffs: 0.25, words: 0.005 }

async function look(tab) {
  await tab.run(holdStill)
  const { data } = await tab.send("Page.captureScreenshot", { optimizeForSpeed: true })
  return tab.run(measureRed, data)
}

// The dog is looked at as it first shows, and then the story is scrolled through.
async function redParts(tab) {
  const seen = await look(tab)
  for (const number of await tab.run(lineNumbers)) {
    if (seen.puffs.some(([line]) => line == number)) continue
    await tab.run(it => document.querySelector(`[data-line="${it}"]`).scrollIntoView({ block: "start" }), number)
    const { puffs, words } = await look(tab)
    assert(puffs.some(([line]) => line == number), `line ${number} can't be brought into view`)
    seen.puffs.push(...puffs)
    seen.words.push(...words)
  }

  const red = kind => [...new Set(seen[kind].filter(([, share]) => share >= enough[kind]).map(([it]) => Number(it)))]
  return Object.fromEntries(Object.keys(enough).map(kind => [kind, red(kind).sort((a, b) => a - b)]))
}

function expectRed(found, numbers, when) {
  const expected = { outlines: numbers, discs: numbers, puffs: numbers, words: numbers }
  assert.deepEqual(found, expected, `${when}, [${numbers}] should be red, but saw ${JSON.stringify(found)}`)
}

async function until(condition, what) {
  for (let tries = 0; !await condition(); tries++) {
    assert(tries < 400, `gave up waiting for ${what}`)
    await sleep(50)
  }
}

async function open(tab, address) {
  await tab.send("Input.dispatchMouseEvent", { type: "mouseMoved", x: 1, y: 1 })
  await tab.run(() => document.body.replaceChildren())
  await tab.visit(address)
  await until(async () => (await tab.run(lineNumbers).catch(() => [])).length > 0, "the page")
  await tab.run(holdStill)
}

// A mouse points and then clicks, and a finger taps twice. Both go for the number that the tuft wears.
async function touchTuft(tab, screen, number, isCut) {
  const point = await tab.run(middleOfNumber, number)
  if (screen.isTouch) {
    await tab.send("Input.dispatchTouchEvent", { type: "touchStart", touchPoints: [point] })
    await tab.send("Input.dispatchTouchEvent", { type: "touchEnd", touchPoints: [] })
    return
  }

  for (const type of isCut ? ["mousePressed", "mouseReleased"] : ["mouseMoved"]) {
    await tab.send("Input.dispatchMouseEvent", { type, ...point, button: isCut ? "left" : "none", clickCount: 1 })
  }
}

function untilAimedAt(tab, number) {
  const quoted = () => document.querySelector(".quoted .puff")?.textContent
  return until(async () => await tab.run(quoted) == number, `the preview of ${number}`)
}

// Tufts overlap, and none may lie over another's number.
async function checkAims(tab, screen) {
  await open(tab, "/")
  for (const number of await tab.run(lineNumbers)) {
    await touchTuft(tab, screen, number, false)
    await untilAimedAt(tab, number)
  }
}

async function checkCut(tab, screen, address, number) {
  await open(tab, address)
  const before = await tab.run(lineNumbers)
  await touchTuft(tab, screen, number, false)
  await untilAimedAt(tab, number)
  const red = await redParts(tab)
  await sleep(100) // A preview has to have been up for this long.

  await touchTuft(tab, screen, number, true)
  await until(async () => !(await tab.run(lineNumbers)).includes(number), `tuft ${number} to fall`)
  const after = await tab.run(lineNumbers)
  expectRed(red, before.filter(it => !after.includes(it)), `${screen.name}, aiming at ${number}`)
  expectRed(await redParts(tab), [], `${screen.name}, after cutting ${number}`)
}

await withTab(async tab => {
  for (const screen of screens) {
    const { width, height, scheme, isTouch = false } = screen
    await tab.send("Emulation.setDeviceMetricsOverride", { width, height, deviceScaleFactor: 1, mobile: isTouch })
    await tab.send("Emulation.setTouchEmulationEnabled", { enabled: isTouch })
    await tab.send("Emulation.setEmulatedMedia", { features: [{ name: "prefers-color-scheme", value: scheme }] })
    await checkAims(tab, screen)
    for (const [address, number] of screen.cuts) await checkCut(tab, screen, address, number)
  }
})
