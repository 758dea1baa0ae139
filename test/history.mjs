#!/usr/bin/env node
// The Back button's menu can jump from one lobby straight to another.
import assert from "node:assert/strict"
import { test } from "./support/chromium.mjs"

const climb_north = ".team-card.north a"
const choose_another = '[aria-label="Choose another mountain or face"]'
const guide_switch = "[role=switch]"

async function type_seed(tab, text) {
  await tab.click(".lobby input")
  await tab.run(() => document.activeElement.select())
  await tab.send("Input.insertText", { text })
  await tab.settle()
}

async function jump(tab, entries) {
  await tab.run(it => new Promise(done => ((onpopstate = () => done()), history.go(it))), entries)
  await tab.settle()
}

function offer(tab) {
  return tab.run((guide, link) => ({
    address: location.search,
    seed: document.querySelector(".lobby input").value,
    has_guide: document.querySelector(guide).checked,
    link: document.querySelector(link)?.search,
  }), guide_switch, climb_north)
}

await test("going back or forward two entries at once offers that lobby's game", async browser => {
  const tab = await browser.open_tab("/?seed=first-peak")
  await tab.click(climb_north)
  await tab.click(choose_another)
  await type_seed(tab, "second peak")
  await tab.click(guide_switch)

  await jump(tab, -2)
  assert.deepEqual(await offer(tab), {
    address: "?seed=first-peak",
    seed: "first peak",
    has_guide: false,
    link: "?seed=first-peak&team=north",
  })

  await jump(tab, 2)
  assert.deepEqual(await offer(tab), {
    address: "?seed=second-peak&with=guide",
    seed: "second peak",
    has_guide: true,
    link: "?seed=second-peak&team=north&with=guide",
  })
})

// Some of these have the same seed, and two have the same address.
const lobbies = [["one", false], ["two", true], ["one", true], ["one", false]]

// What may be left in a lobby's controls, and not in its address, when the player jumps away.
const leftovers = {
  async nothing() {},
  async "no seed and the other guide"(tab) {
    await type_seed(tab, "?")
    await tab.click(guide_switch)
  },
}

for (const [name, leave] of Object.entries(leftovers)) {
  await test(`a jump from a lobby with ${name} left in it shows its new address`, async browser => {
    // The lobbies are the even entries, and each is followed by its game.
    const tab = await browser.open_tab("/")
    const entries = []
    for (const [seed, has_guide] of lobbies) {
      if (entries.length > 0) await tab.click(choose_another)
      await type_seed(tab, seed)
      if ((await offer(tab)).has_guide != has_guide) await tab.click(guide_switch)
      const guide = has_guide ? "&with=guide" : ""
      const link = `?seed=${seed}&team=north${guide}`
      entries.push({ address: `?seed=${seed}${guide}`, seed, has_guide, link }, { address: link })
      await tab.click(climb_north)
      await tab.wait_for(".square")
    }

    let at = entries.length - 1
    async function go_to(next) {
      if (next == at) return
      if (at % 2 == 0) await leave(tab)
      await jump(tab, next - at)
      const is_lobby = next % 2 == 0
      await tab.wait_for(is_lobby ? ".lobby" : ".square")
      const shown = is_lobby ? await offer(tab) : { address: await tab.run(() => location.search) }
      assert.deepEqual(shown, entries[next], `from entry ${at} to ${next}`)
      at = next
    }

    for (let from = 0; from < entries.length; from += 2) {
      for (const to of [0, 2, 3, 4, 6]) {
        await go_to(from)
        await go_to(to)
      }
    }
  })
}
