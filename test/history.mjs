#!/usr/bin/env node
// The Back button's menu can jump from one lobby straight to another.
import assert from "node:assert/strict"
import { test } from "./support/chromium.mjs"

const climb_north = ".team-card.north a"
const choose_another = '[aria-label="Choose another mountain or face"]'
const guide_switch = "[role=switch]"

async function type_seed(tab, text) {
  await tab.click(".lobby input")
  await tab.run(() => document.activeElement.select())
  await tab.send("Input.insertText", { text })
  await tab.settle()
}

async function jump(tab, entries) {
  await tab.run(it => new Promise(done => ((onpopstate = () => done()), history.go(it))), entries)
  await tab.settle()
}

function offer(tab) {
  return tab.run((guide, link) => ({
    address: location.search,
    seed: document.querySelector(".lobby input").value,
    has_guide: document.querySelector(guide).checked,
    link: document.querySelector(link)?.search,
  }), guide_switch, climb_north)
}

await test("going back or forward two entries at once offers that lobby's game", async browser => {
  const tab = await browser.open_tab("/?seed=first-peak")
  await tab.click(climb_north)
  await tab.click(choose_another)
  await type_seed(tab, "second peak")
  await tab.click(guide_switch)

  await jump(tab, -2)
  assert.deepEqual(await offer(tab), {
    address: "?seed=first-peak",
    seed: "first peak",
    has_guide: false,
    link: "?seed=first-peak&team=north",
  })

  await jump(tab, 2)
  assert.deepEqual(await offer(tab), {
    address: "?seed=second-peak&with=guide",
    seed: "second peak",
    has_guide: true,
    link: "?seed=second-peak&team=north&with=guide",
  })
})
