#!/usr/bin/env node
// The pictures come back after the browser has reset its graphics.
import assert from "node:assert/strict"
import { setTimeout as sleep } from "node:timers/promises"
import { with_game } from "./support/chromium.mjs"

function picture() { return document.querySelector(".section").toDataURL() }

async function reset_graphics(tab) {
  await tab.run(() => {
    window.unrestored = new Set(document.querySelectorAll("canvas"))
    document.addEventListener("contextrestored", event => unrestored.delete(event.target), true)
  })

  await tab.send("Browser.crashGpuProcess")
  await tab.wait_until(() => unrestored.size === 0)
  await sleep(1000)
}

await with_game(async tab => {
  await tab.hold_down("The Millstream")
  await tab.wait_for_picnic()
  const before = await tab.run(picture)
  await reset_graphics(tab)
  assert.ok(await tab.run(picture) === before, "the cutaway's picture isn't as it was")
})
