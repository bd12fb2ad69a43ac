// What the scripts do to the page. Tufts go by the numbers that they wear.
import assert from "node:assert/strict"
import { setTimeout as sleep } from "node:timers/promises"
import { has, holdStill, middleOfNumber, textOf } from "./in_page.mjs"

// These are among the longest that each story has, as an address and the tuft to aim at there.
export const longPreviews = [
  ["/?story=goose&cuts=2-5-6-7-8-17", 9],
  ["/?story=goose&cuts=2-5-7-10-13-17", 8],
  ["/?story=marrow&cuts=1-6-8-9-16-17", 4],
  ["/?story=marrow&cuts=4-6-8-9-16-17", 10],
  ["/?story=ferry&cuts=1-3-8-11-12-14-15-19-20", 7],
]

export async function useScreen(tab, screen) {
  const { width, height, scheme, isTouch = false, font = 16 } = screen
  await tab.send("Emulation.setDeviceMetricsOverride", { width, height, deviceScaleFactor: 1, mobile: isTouch })
  await tab.send("Emulation.setTouchEmulationEnabled", { enabled: isTouch })
  await tab.send("Emulation.setEmulatedMedia", { features: [{ name: "prefers-color-scheme", value: scheme }] })
  await tab.send("Page.setFontSizes", { fontSizes: { standard: font } })
}

export async function until(condition, what) {
  for (let tries = 0; !await condition(); tries++) {
    assert(tries < 400, `gave up waiting for ${what}`)
    await sleep(50)
  }
}

export async function open(tab, address) {
  await tab.send("Input.dispatchMouseEvent", { type: "mouseMoved", x: 1, y: 1 })
  await tab.run(() => document.body.replaceChildren())
  await tab.visit(address)
  await until(() => tab.run(has, ".sheet").catch(() => false), "the page")
  await tab.run(holdStill)
}

// A mouse points and then clicks, and a finger taps twice. Both go for the number that the tuft wears.
export async function touchTuft(tab, screen, number, isCut) {
  await touchPoint(tab, screen, await tab.run(middleOfNumber, number), isCut)
}

export async function touchPoint(tab, screen, point, isCut) {
  if (screen.isTouch) {
    await tab.send("Input.dispatchTouchEvent", { type: "touchStart", touchPoints: [point] })
    await tab.send("Input.dispatchTouchEvent", { type: "touchEnd", touchPoints: [] })
    return
  }

  for (const type of isCut ? ["mousePressed", "mouseReleased"] : ["mouseMoved"]) {
    await tab.send("Input.dispatchMouseEvent", { type, ...point, button: isCut ? "left" : "none", clickCount: 1 })
  }
}

export function untilAimedAt(tab, number) {
  return until(async () => await tab.run(textOf, ".quoted .puff") == number, `the preview of ${number}`)
}

// A screenshot, for readPixels to decode in the page.
export async function photograph(tab) {
  return (await tab.send("Page.captureScreenshot", { optimizeForSpeed: true })).data
}
