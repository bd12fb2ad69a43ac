#!/usr/bin/env node
// Things that a browser can do to the page, and that a page test can't stage.
import assert from "node:assert/strict"
import { setTimeout as sleep } from "node:timers/promises"
import { withTab } from "./chromium.mjs"
import { lineNumbers, open, touchTuft, until, untilAimedAt, useScreen } from "./groomer.mjs"

const screen = { width: 1280, height: 800, scheme: "light" }

// Back from a fragment changes the address without loading the page again.
async function checkBack(tab) {
  await open(tab, "/?story=goose")
  await tab.run(() => { location.hash = "top" })
  await touchTuft(tab, screen, 1, false)
  await untilAimedAt(tab, 1)
  await sleep(100) // A preview has to have been up for this long.
  await touchTuft(tab, screen, 1, true)
  await until(() => tab.run(() => location.search.includes("cuts=1")), "the cut")

  await tab.run(() => new Promise(done => {
    addEventListener("popstate", () => done())
    history.back()
  }))

  await until(() => tab.run(() => location.search.includes("cuts=1")), "the address to follow the haircut")
  await open(tab, await tab.run(() => location.pathname + location.search))
  assert.equal((await tab.run(lineNumbers)).length, 18)
}

await withTab(async tab => {
  await useScreen(tab, screen)
  await checkBack(tab)
})
