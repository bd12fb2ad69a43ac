#!/usr/bin/env node
// No title reads "because" or "so" as the browser draws it. Each invisible character that Unicode has is
// tried, both to turn a word round and to set one apart.
import assert from "node:assert/strict"
import { withTab } from "./chromium.mjs"
import { open, useScreen } from "./groomer.mjs"
import { textOf } from "./in_page.mjs"

const haunting = "/?story=goose&cuts=1-3-4-7-9-10-12&finished=yes"

const invisible = Array.from({ length: 0x110000 }, (_, code) => String.fromCodePoint(code))
  .filter(it => /[\p{Default_Ignorable_Code_Point}\p{Format}]/u.test(it))

const titles = invisible.flatMap(it => [`${it}os`, `${it}o${it}s`, ["", ..."esuaceb"].join(it), `And${it}so${it}she`])

// This runs in the page. It draws each title in the heading, and reads its letters from the left. A gap
// between two of them ends a word.
function readAsDrawn(titles) {
  const heading = document.querySelector("#tale-title")
  const boxOfText = (start, end) => {
    const range = new Range()
    range.setStart(heading.firstChild, start)
    range.setEnd(heading.firstChild, end)
    return range.getBoundingClientRect()
  }

  return titles.map(title => {
    heading.textContent = title
    const letters = [...title.matchAll(/[A-Za-z]/g)].map(it => ({ letter: it[0], box: boxOfText(it.index, it.index + 1) }))
    letters.sort((a, b) => a.box.left - b.box.left)
    return letters.map(({ letter, box }, at) => box.left - letters[at - 1]?.box.right > 2 ? ` ${letter}` : letter).join("")
  })
}

await withTab(async tab => {
  await useScreen(tab, { width: 1280, height: 800 })
  await open(tab, haunting)
  const readings = await tab.run(readAsDrawn, titles)
  const linking = titles.filter((_, at) => /\b(because|so)\b/.test(readings[at])), shown = []
  assert(linking.includes("\u202eos"), "the reading doesn't see a word that's forced backward")
  for (const title of linking) {
    await open(tab, `${haunting}&title=${encodeURIComponent(title)}`)
    const heading = await tab.run(textOf, "#tale-title")
    if (heading !== "The First Wife") shown.push(encodeURIComponent(title))
  }

  assert(shown.length === 0, `${shown.length} titles are shown with a linking word:\n${shown.join("\n")}`)
})
