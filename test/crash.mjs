#!/usr/bin/env node
// What a killed browser had saved comes back a moment after the page opens.
import assert from "node:assert/strict"
import { setTimeout as sleep } from "node:timers/promises"
import { test } from "./support/chromium.mjs"

const game = "/?seed=gentle-horn-7&team=north"

async function play(tab) {
  for (const [square, height] of [["B1", "5"], ["B2", "1"], ["B3", "2"]]) {
    await tab.click(`#cell-${square}`)
    await tab.press(height)
  }

  await tab.click('[aria-label="Report B1 is 5"]')
}

function reports(tab) {
  return tab.run(() => [...document.querySelectorAll(".turn li")].map(it => it.textContent))
}

// Presses 1 at the moment that the map is drawn.
function press_early() {
  new MutationObserver((_, observer) => {
    if (!document.querySelector(".square")) return
    observer.disconnect()
    document.body.dispatchEvent(new KeyboardEvent("keydown", { key: "1", bubbles: true }))
  }).observe(document, { childList: true, subtree: true })
}

await test("a key as the page opens after a crash loses nothing", async browser => {
  const before = await browser.open_tab(game)
  await play(before)
  await sleep(1000)
  await browser.kill()

  browser.start()
  const tab = await browser.open_tab("/icon.svg")
  await tab.send("Page.enable")
  await tab.send("Page.addScriptToEvaluateOnNewDocument", { source: `(${press_early})()` })
  for (const _ of ["opened", "reloaded"]) {
    await tab.visit(game)
    await tab.wait_for(".turn li")
    await sleep(500)
    assert.deepEqual(await tab.squares("B1", "B2", "B3"), ["B1 is 5", "B2 is 1", "B3 is 2"])
    assert.deepEqual(await reports(tab), ["B1 is 5, ginger"])
    assert.match((await tab.squares("C3"))[0], /^C3 is (1|blank)$/)
  }
})
