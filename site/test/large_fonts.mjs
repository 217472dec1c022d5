#!/usr/bin/env node
// The finish, with a larger default font in the browser's settings.
import assert from "node:assert/strict"
import { with_game } from "./support/chromium.mjs"

// This runs in the page, and lists what's wrong with the finish.
function faults() {
  const find = selector => [...document.querySelectorAll(selector)]
  const box = element => element.getBoundingClientRect()
  const panel = box(find(".finish")[0])
  const picture = box(find(".section")[0])
  const scrolls_sideways = element =>
    getComputedStyle(element).overflowX !== "visible" && element.scrollWidth > element.clientWidth

  const is_in_view = element => {
    const { left, top, right, bottom } = box(element)
    return left >= 0 && top >= 0 && right <= innerWidth && bottom <= innerHeight
  }

  return [
    picture.width < 200 && `the picture is ${picture.width} pixels wide`,
    find("th, td").some(cell => box(cell).right > panel.right) && "a table runs out of the panel",
    find("main *").some(scrolls_sideways) && "something scrolls sideways",
    ...find("footer button").map(it => !is_in_view(it) && `"${it.textContent}" isn't all in view`),
  ].filter(Boolean)
}

await with_game(async tab => {
  await tab.hold_down("The Millstream")
  await tab.wait_for_picnic()

  const found = []
  for (const rapids of ["closed", "open"]) {
    if (rapids === "open") await tab.click("The Rapids")
    for (const font of [20, 24]) {
      await tab.set_font_size(font)
      for (const [width, height] of [[1280, 800], [1440, 800], [1536, 864]]) {
        await tab.resize(width, height)
        const place = `font ${font}, ${width} by ${height}, the Rapids ${rapids}`
        found.push(...(await tab.run(faults)).map(fault => `${place}: ${fault}`))
      }
    }
  }

  assert.deepEqual(found, [])
})
