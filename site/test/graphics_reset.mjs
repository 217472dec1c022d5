#!/usr/bin/env node
// On every screen, each canvas is back as it was within a second, after the browser has reset its
// graphics.
import assert from "node:assert/strict"
import { setTimeout as sleep } from "node:timers/promises"
import { with_game } from "./support/chromium.mjs"

// This runs in the page. It reads a copy of each canvas, since reading may take one off the GPU.
function pictures() {
  return [...document.querySelectorAll("canvas")].map(canvas => {
    const copy = canvas.cloneNode()
    copy.getContext("2d").drawImage(canvas, 0, 0)
    return { name: canvas.ariaLabel, pixels: copy.toDataURL() }
  })
}

async function reset_graphics(tab) {
  await tab.run(() => {
    window.unrestored = new Set(document.querySelectorAll("canvas"))
    document.addEventListener("contextrestored", event => unrestored.delete(event.target), true)
  })

  await tab.send("Browser.crashGpuProcess")
  await tab.wait_until(() => unrestored.size === 0)
  await sleep(1000)
}

const lost = []

async function try_screen(tab, screen, selector) {
  await tab.wait_for(selector)
  await tab.run(() => { window.is_frozen = true })
  await tab.run(() => new Promise(requestAnimationFrame))
  const before = await tab.run(pictures)
  await reset_graphics(tab)
  for (const [index, after] of (await tab.run(pictures)).entries()) {
    if (after.pixels !== before[index].pixels) lost.push(`${screen}: ${after.name}`)
  }

  await tab.run(() => { window.is_frozen = false })
}

await with_game(async tab => {
  await try_screen(tab, "the title", ".title")
  await tab.hold_down("The Millstream")
  await try_screen(tab, "a run", ".hud")

  // At 28 seconds, the Hedge is next.
  await tab.wait_until(() => document.querySelector(".forecast h2").textContent === "The Hedge")
  await tab.click("Pause")
  await try_screen(tab, "a pause", "dialog")
  await tab.click("Carry on")
  await try_screen(tab, "the finish", ".finish")
  await try_screen(tab, "the finish again", ".finish")
})

assert.equal(lost.length, 0, `these pictures aren't as they were:\n${lost.join("\n")}`)
