#!/usr/bin/env node
// The finish in a large window, with each default font from 16 to 24 in the browser's settings.
import assert from "node:assert/strict"
import { with_game } from "./support/chromium.mjs"

// This runs in the page, and lists what's wrong with the finish.
function faults(may_hide_buttons) {
  const find = selector => [...document.querySelectorAll(selector)]
  const box = element => element.getBoundingClientRect()
  const panel = box(find(".finish")[0])
  const picture = box(find(".section")[0])
  const scrolls_sideways = element =>
    getComputedStyle(element).overflowX !== "visible" && element.scrollWidth > element.clientWidth

  const is_in_view = element => {
    const { left, top, right, bottom } = box(element)
    return left >= 0 && top >= 0 && right <= innerWidth && bottom <= innerHeight
  }

  return [
    picture.width < 200 && `the picture is ${picture.width} pixels wide`,
    find(".finish *").some(part => box(part).right > panel.right) && "the panel overflows",
    find("main *").some(scrolls_sideways) && "something scrolls sideways",
    !may_hide_buttons && !find("footer button").every(is_in_view) && "the buttons are cut off",
  ].filter(Boolean)
}

const windows = [[1280, 800], [1440, 800], [1536, 864], [1920, 1080], [1280, 1600], [3440, 800]]
const found = []

async function look_at_finish(tab, name) {
  await tab.wait_for_picnic()
  for (const hazards of ["closed", "open"]) {
    if (hazards === "open") {
      await tab.run(() => document.querySelectorAll(".opener").forEach(opener => opener.click()))
      await tab.wait_for(".blows")
    }

    for (const [width, height] of windows) {
      await tab.resize(width, height)
      for (let font = 16; font <= 24; font++) {
        await tab.set_font_size(font)
        await tab.run(() => document.querySelector(".backdrop").scrollTo(0, 0))

        // At 16, open hazards may push the buttons down, to be scrolled to.
        const wrong = await tab.run(faults, font === 16 && hazards === "open")
        const place = `${name}, font ${font}, ${width} by ${height}, hazards ${hazards}`
        if (wrong.length > 0) found.push(`${place}: ${wrong.join(", ")}`)
      }
    }
  }

  await tab.resize(640, 360)
}

await with_game(async tab => {
  await tab.hold_down("The Millstream")
  await look_at_finish(tab, "the Millstream")

  // This one has the most words: it's too bruised for ribbons, and is practice.
  await tab.click("Choose a trail")
  await tab.wait_for(".title")
  await tab.hold_down("The Goat Track")
  await tab.wait_for_picnic()
  await tab.click("Try the home stretch")
  await tab.wait_for(".hud")
  await look_at_finish(tab, "the Goat Track")
})

assert.equal(found.length, 0, `${found.length} finishes are wrong:\n${found.join("\n")}`)
