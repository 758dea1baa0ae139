#!/usr/bin/env node
// Forced colors drop a page's backgrounds and shadows, so these tests compare what's really drawn.
import assert from "node:assert/strict"
import { test } from "./support/chromium.mjs"

async function open_forced(browser, scheme, address) {
  const tab = await browser.open_tab(address)
  const features = [
    { name: "forced-colors", value: "active" },
    { name: "prefers-color-scheme", value: scheme },
  ]
  await tab.send("Emulation.setEmulatedMedia", { features })
  return tab
}

// Whether a twentieth of the pixels are much lighter or darker in one picture than in the other.
async function look_different(...pictures) {
  const [first, second] = await Promise.all(pictures.map(async picture => {
    const bytes = Uint8Array.from(atob(picture), it => it.charCodeAt(0))
    const bitmap = await createImageBitmap(new Blob([bytes]))
    const pen = new OffscreenCanvas(100, 100).getContext("2d")
    pen.filter = "grayscale(1)"
    pen.drawImage(bitmap, 0, 0, 100, 100)
    return pen.getImageData(0, 0, 100, 100).data.filter((_, i) => i % 4 == 0)
  }))
  return first.filter((gray, i) => Math.abs(gray - second[i]) > 100).length > first.length / 20
}

for (const scheme of ["dark", "light"]) {
  await test(`the selection and a hint stand out in ${scheme} high contrast`, async browser => {
    const tab = await open_forced(browser, scheme, "/?seed=gentle-horn-7&team=north")
    const picture = name => tab.picture(`#cell-${name}`)
    const plain = {}
    for (const name of ["D3", "B3", "E5"]) plain[name] = await picture(name)
    const stands_out = async name => tab.run(look_different, plain[name], await picture(name))

    const opening = await picture("C3")
    await tab.press("ArrowUp")
    plain.C3 = await picture("C3")
    assert.ok(await tab.run(look_different, plain.C3, opening))

    await tab.click("#cell-C3")
    await tab.press("ArrowRight")
    assert.ok(await stands_out("D3"))
    assert.ok((await picture("C3")) == plain.C3)

    await tab.click(".hint button")
    await tab.click("#cell-E5")
    await tab.wait_for("#cell-B3.hinted")
    assert.ok((await stands_out("E5")) && (await stands_out("B3")))
  })
}

// Gives an element each set of classes in turn, and expects no two of them to look alike.
async function expect_all_different(tab, selector, states) {
  const pictures = []
  for (const state of states) {
    await tab.run((it, all, own) => {
      for (const name of all) document.querySelector(it).classList.toggle(name, own.includes(name))
    }, selector, states.flat(), state)
    const picture = await tab.picture(selector)
    for (const [i, other] of pictures.entries()) {
      const is_different = await tab.run(look_different, picture, other)
      assert.ok(is_different, `${selector} looks the same with [${state}] as with [${states[i]}]`)
    }

    pictures.push(picture)
  }
}

// Follows the hints and asks the guide.
async function climb(tab) {
  const has = selector => tab.run(it => document.querySelector(it) != null, selector)
  while (!(await has(".summit"))) {
    await tab.press("h", "h")
    if (await has(".hinted")) {
      await tab.press(await tab.run(() => document.querySelector(".hint .words").innerText.at(-2)))
    } else {
      while (await has(".unsent > button")) await tab.click(".unsent > button")
      await tab.click(".radio .side > button")
    }
  }
}

for (const [scheme, team] of [["dark", "south"], ["light", "north"]]) {
  await test(`each way to mark a square is its own in ${scheme} high contrast`, async browser => {
    const tab = await open_forced(browser, scheme, `/?seed=gentle-horn-7&team=${team}&with=guide`)
    await tab.wait_for(".square")
    await tab.press("p", "1", "2", "4", "5", "p")

    // Between them, these have nothing, a slope or a ridge, a total, a tent and pencil marks.
    for (const name of ["E1", "A1", "E5", "B4", "C3"]) {
      const states = [["selected", "hinted"], ["selected"], ["hinted"], []]
      await expect_all_different(tab, `#cell-${name}`, states)
    }

    await climb(tab)
    await expect_all_different(tab, ".sheet .cell", [["found"], []])
  })
}
