#!/usr/bin/env node
// A browser gives the focus back to a square when its tab comes to the front again.
import assert from "node:assert/strict"
import { test } from "./support/chromium.mjs"

await test("a look at another tab leaves a hint's square selected", async browser => {
  const tab = await browser.open_tab("/?seed=gentle-horn-7&team=north")
  await tab.click("#cell-B3")
  await tab.press("2", "h", "h")

  await browser.open_tab("/")
  await tab.until(() => !document.hasFocus())
  await tab.send("Page.bringToFront")
  await tab.until(() => document.hasFocus())
  await tab.settle()

  assert.equal(await tab.run(() => document.querySelector(".selected").id), "cell-B2")
  await tab.press("1")
  assert.deepEqual(await tab.squares("B2", "B3"), ["B2 is 1", "B3 is 2"])
})
