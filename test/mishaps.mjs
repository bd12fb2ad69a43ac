#!/usr/bin/env node
// Things that a browser can do to the page, and that a page test can't stage.
import assert from "node:assert/strict"
import { withTab } from "./chromium.mjs"
import { aimAtTuft, cutAimedTuft, fireClick, open, until, useScreen } from "./groomer.mjs"
import { address, has, lineNumbers, textOf } from "./in_page.mjs"

// Back from a fragment changes the address without loading the page again.
async function checkBack(tab) {
  await open(tab, "/?story=goose")
  await tab.run(() => { location.hash = "top" })
  await aimAtTuft(tab, 1)
  await cutAimedTuft(tab, 1)
  await until(() => tab.run(() => location.search.includes("cuts=1")), "the cut")

  await tab.run(() => new Promise(done => {
    addEventListener("popstate", () => done())
    history.back()
  }))

  await until(() => tab.run(() => location.search.includes("cuts=1")), "the address to follow the haircut")
  await open(tab, await tab.run(address))
  assert.equal((await tab.run(lineNumbers)).length, 18)
}

async function checkRefusedCopy(tab) {
  const finished = "/?story=goose&cuts=2-3-4-6&finished=yes"
  await open(tab, "/?story=goose&cuts=2-3-4-6")
  await tab.run(() => {
    const refuse = () => Promise.reject(new DOMException("Write permission denied.", "NotAllowedError"))
    Object.assign(navigator.clipboard, { write: refuse, writeText: refuse })
    document.execCommand = () => false
  })

  await fireClick(tab, "#finish")
  await until(() => tab.run(has, ".finale"), "the finished tale")
  await fireClick(tab, ".finish")
  const notice = () => tab.run(textOf, ".toasts")
  await until(notice, "a notice")
  assert.match(await notice(), /This browser wouldn't copy it\. The page's address leads to this dog\./)
  assert.equal(await tab.run(address), finished)
}

await withTab(async tab => {
  await useScreen(tab, { width: 1280, height: 800 })
  await checkBack(tab)
  await checkRefusedCopy(tab)
})
