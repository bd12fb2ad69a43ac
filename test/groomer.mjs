// What the scripts do to the page. Tufts go by the numbers that they wear.
import assert from "node:assert/strict"
import { setTimeout as sleep } from "node:timers/promises"
import { bringIntoView, has, holdStill, middleOf, middleOfNumber, textOf } from "./in_page.mjs"

// These are among the longest that each story has, as an address and the tuft to aim at there.
export const longPreviews = [
  ["/?story=goose&cuts=2-5-6-7-8-17", 9],
  ["/?story=goose&cuts=2-5-7-10-13-17", 8],
  ["/?story=marrow&cuts=1-6-8-9-16-17", 4],
  ["/?story=marrow&cuts=4-6-8-9-16-17", 10],
  ["/?story=ferry&cuts=1-3-8-11-12-14-15-19-20", 7],
]

export const line = number => `[data-line="${number}"]`

// The tab is then worked by a finger if the screen `isTouch`, and otherwise by a mouse.
export async function useScreen(tab, screen) {
  const { width, height, font = 16, isTouch = false, scheme = "light", motion = "no-preference" } = screen
  const features = [{ name: "prefers-color-scheme", value: scheme }, { name: "prefers-reduced-motion", value: motion }]
  tab.isTouch = isTouch
  await tab.send("Emulation.setDeviceMetricsOverride", { width, height, deviceScaleFactor: 1, mobile: isTouch })
  await tab.send("Emulation.setTouchEmulationEnabled", { enabled: isTouch })
  await tab.send("Emulation.setEmulatedMedia", { features })
  await tab.send("Page.setFontSizes", { fontSizes: { standard: font } })
}

// Tries every screen before it fails, so that one run shows how far a fault goes.
export async function onEachScreen(tab, screens, check) {
  const faults = []
  for (const screen of screens) {
    await useScreen(tab, screen)
    await check(tab, screen).catch(error => faults.push(`At ${JSON.stringify(screen)}, ${error.message}`))
  }

  assert(faults.length === 0, `${faults.length} of ${screens.length} screens fail:\n${faults.join("\n")}`)
}

export async function load(tab, address) {
  await moveMouse(tab, { x: 1, y: 1 })
  await tab.run(() => document.body.replaceChildren())
  await tab.visit(address)
  await until(() => tab.run(has, ".sheet").catch(() => false), "the page")
}

export async function open(tab, address) {
  await load(tab, address)
  await tab.run(holdStill)
}

// A screenshot, for readPixels to decode in the page.
export async function photograph(tab) {
  return (await tab.send("Page.captureScreenshot", { optimizeForSpeed: true })).data
}

// Waiting

export async function until(condition, what) {
  for (let tries = 0; !await condition(); tries++) {
    assert(tries < 400, `gave up waiting for ${what}`)
    await sleep(50)
  }
}

export function untilAimedAt(tab, number) {
  return until(async () => await tab.run(textOf, ".quoted .puff") == number, `the preview of ${number}`)
}

// Nothing can be cut until its preview has been up for a tenth of a second.
export const untilReadyToCut = () => sleep(200)

// The mouse and the finger

const sendMouse = (tab, event) => tab.send("Input.dispatchMouseEvent", event)

export const moveMouse = (tab, point) => sendMouse(tab, { type: "mouseMoved", ...point })

export const turnWheel = (tab, point, deltaY) => sendMouse(tab, { type: "mouseWheel", ...point, deltaX: 0, deltaY })

// A mouse clicks, and a finger taps.
export async function pressAt(tab, point, clickCount = 1) {
  if (tab.isTouch) {
    await tab.send("Input.dispatchTouchEvent", { type: "touchStart", touchPoints: [point] })
    await tab.send("Input.dispatchTouchEvent", { type: "touchEnd", touchPoints: [] })
  } else {
    for (const type of ["mousePressed", "mouseReleased"]) {
      await sendMouse(tab, { type, ...point, button: "left", clickCount })
    }
  }
}

// A mouse points, and a finger taps.
export const aimAt = (tab, point) => tab.isTouch ? pressAt(tab, point) : moveMouse(tab, point)

export async function aimAtTuft(tab, number) {
  await aimAt(tab, await tab.run(middleOfNumber, number))
  await untilAimedAt(tab, number)
}

export async function cutAimedTuft(tab, number) {
  await untilReadyToCut()
  await pressAt(tab, await tab.run(middleOfNumber, number))
}

// Presses a part where it is now, and so misses one that's out of sight.
export async function press(tab, selector) {
  await pressAt(tab, await tab.run(middleOf, selector))
  await tab.run(holdStill)
}

export async function scrollAndPress(tab, selector) {
  await tab.run(bringIntoView, selector, "start")
  await press(tab, selector)
}

// This sets a scene, and isn't what a reader does: it reaches a part even if that's covered or off the screen.
export async function fireClick(tab, selector) {
  const fire = it => document.querySelector(it).dispatchEvent(new MouseEvent("click", { bubbles: true, detail: 1 }))
  await tab.run(fire, selector)
  await tab.run(holdStill)
}

// The keyboard

export const ctrl = 2
export const meta = 4

const keyCodes = { Tab: 9, Enter: 13, Escape: 27, PageDown: 34, ArrowRight: 39, z: 90 }

export async function pressKey(tab, key, modifiers = 0) {
  const event = { key, code: key === "z" ? "KeyZ" : key, windowsVirtualKeyCode: keyCodes[key], modifiers }
  await tab.send("Input.dispatchKeyEvent", { type: "keyDown", text: key === "Enter" ? "\r" : "", ...event })
  await tab.send("Input.dispatchKeyEvent", { type: "keyUp", ...event })
}

export const focus = (tab, selector) => tab.run(it => document.querySelector(it).focus(), selector)
