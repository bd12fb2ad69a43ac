#!/usr/bin/env node
// A reader whose browser is set to reduce motion gets the same marks and cuts, and nothing is animated.
import assert from "node:assert/strict"
import { withTab } from "./chromium.mjs"
import { aimAtTuft, cutAimedTuft, load, until, useScreen } from "./groomer.mjs"
import { lineNumbers, markedNumbers } from "./in_page.mjs"

await withTab(async tab => {
  for (const motion of ["no-preference", "reduce"]) {
    const expectMotion = async when => {
      const count = await tab.run(() => document.getAnimations().length)
      assert.equal(count === 0, motion === "reduce", `${count} things are animated ${when}, with motion set to ${motion}`)
    }

    await useScreen(tab, { width: 1280, height: 800, motion })
    await load(tab, "/?story=goose") // Opening it would stop what's animated.
    await aimAtTuft(tab, 1)
    assert.deepEqual(await tab.run(markedNumbers), [1, 2])
    await expectMotion("in a preview")
    await cutAimedTuft(tab, 1)
    await until(async () => (await tab.run(lineNumbers)).length === 18, "the cut")
    await expectMotion("after a cut")
  }
})
