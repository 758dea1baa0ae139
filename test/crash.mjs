#!/usr/bin/env node
// What a killed browser had saved comes back a moment after the page opens.
import assert from "node:assert/strict"
import { setTimeout as sleep } from "node:timers/promises"
import { test } from "./support/chromium.mjs"

const game = "/?seed=gentle-horn-7&team=north"

async function play(tab) {
  for (const [square, height] of [["B1", "5"], ["B2", "1"], ["B3", "2"]]) {
    await tab.click(`#cell-${square}`)
    await tab.press(height)
  }

  await tab.click('[aria-label="Report B1 is 5"]')
  await tab.until(is_on_disk)
}

function reports(tab) {
  return tab.run(() => [...document.querySelectorAll(".turn li")].map(it => it.textContent))
}

// Whether the game's texts in localStorage have all been copied to a database.
async function is_on_disk() {
  const answer = request => new Promise(done => (request.onsuccess = () => done(request.result)))
  let copied = ""
  for (const { name } of await indexedDB.databases()) {
    const database = await answer(indexedDB.open(name))
    for (const store of database.objectStoreNames) {
      const rows = await answer(database.transaction(store).objectStore(store).getAll())
      copied += JSON.stringify(rows, (_, it) => (it instanceof Map ? [...it] : it))
    }

    database.close()
  }

  return Object.entries(localStorage)
    .filter(([key]) => key.includes("gentlehorn7"))
    .every(([_, text]) => copied.includes(JSON.stringify(text)))
}

// Presses 1 at the moment that the map is drawn.
function press_early() {
  new MutationObserver((_, observer) => {
    if (!document.querySelector(".square")) return
    observer.disconnect()
    document.body.dispatchEvent(new KeyboardEvent("keydown", { key: "1", bubbles: true }))
  }).observe(document, { childList: true, subtree: true })
}

await test("a key as the page opens after a crash loses nothing", async browser => {
  const before = await browser.open_tab(game)
  await play(before)
  await browser.kill()

  browser.start()
  const tab = await browser.open_tab("/icon.svg")
  await tab.before_each_page(press_early)
  for (const _ of ["opened", "reloaded"]) {
    await tab.visit(game)
    await tab.wait_for(".turn li")
    await tab.until(is_on_disk)
    assert.deepEqual(await tab.squares("B1", "B2", "B3"), ["B1 is 5", "B2 is 1", "B3 is 2"])
    assert.deepEqual(await reports(tab), ["B1 is 5, ginger"])
    assert.match((await tab.squares("C3"))[0], /^C3 is (1|blank)$/)
  }
})

// Keeps every database busy, as a slow disk would, until `is_held` is false.
async function hold_databases() {
  globalThis.is_held = true
  for (const { name } of await indexedDB.databases()) {
    const opening = indexedDB.open(name)
    await new Promise(resolve => (opening.onsuccess = resolve))
    const stores = [...opening.result.objectStoreNames]
    const store = opening.result.transaction(stores, "readwrite").objectStore(stores[0])
    const spin = () => (is_held ? (store.count().onsuccess = spin) : opening.result.close())
    spin()
  }
}

// Puts localStorage back as it once was, which is what a crash does.
function roll_back(texts) {
  localStorage.clear()
  Object.assign(localStorage, texts)
}

// A step that the page doesn't yet offer is left out.
async function try_click(tab, selector) {
  if (await tab.run(it => document.querySelector(it) != null, selector)) await tab.click(selector)
}

// Each first move that saves something. Only the last would touch the saved work once it's back,
// and its player hasn't yet seen what they'd wipe.
const moves = {
  ink: tab => tab.press("1"),
  pencil: tab => tab.press("p", "4"),
  erase: tab => tab.press("Backspace"),
  async report(tab) {
    await try_click(tab, "#cell-B3")
    await tab.press("2")
    await try_click(tab, '[aria-label="Report B3 is 2"]')
  },
  async hear(tab) {
    await try_click(tab, "#heard")
    await tab.send("Input.insertText", { text: "A1 is 1, rabbit" })
    await try_click(tab, ".entry button")
  },
  async start_over(tab) {
    await try_click(tab, '[aria-label="Start over"]')
    await try_click(tab, "dialog .danger")
  },
}

for (const [name, make_move] of Object.entries(moves)) {
  await test(`however slow the disk, an early ${name} loses nothing`, async browser => {
    const other = await browser.open_tab("/icon.svg")
    const tab = await browser.open_tab(game)
    await tab.click("#cell-D1")
    await tab.press("p", "2", "3", "p")
    const begun = await tab.run(() => ({ ...localStorage }))
    await play(tab)

    // A crash may take all of a game, or only its latest moves.
    for (const left of [begun, {}]) {
      await tab.visit("/icon.svg")
      await tab.run(roll_back, left)
      await other.run(hold_databases)
      await tab.visit(game)
      await sleep(500)
      await make_move(tab)
      await other.run(() => (is_held = false))
      await tab.wait_for(".square")
      await tab.until(is_on_disk)

      await tab.visit(game)
      await tab.wait_for(".square")
      const expected = ["B1 is 5", "B2 is 1", "B3 is 2", "D1 may be 2 or 3"]
      assert.deepEqual(await tab.squares("B1", "B2", "B3", "D1"), expected)
      assert.ok((await reports(tab)).includes("B1 is 5, ginger"))
    }
  })
}

await test("a game still opens in a browser that refuses to look on the disk", async browser => {
  const tab = await browser.open_tab("/icon.svg")
  await tab.before_each_page(() => {
    IDBFactory.prototype.open = () => { throw new DOMException("refused", "SecurityError") }
  })
  await tab.visit(game)
  await tab.wait_for(".square")
  await tab.press("1")
  assert.deepEqual(await tab.squares("C3"), ["C3 is 1"])
})
