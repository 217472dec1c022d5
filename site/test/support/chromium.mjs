// Drives the built site in Chromium, for what a page test can't do to the browser itself.
import { spawn } from "node:child_process"
import { once } from "node:events"
import { mkdtemp, readFile, rm } from "node:fs/promises"
import { createServer } from "node:http"
import { tmpdir } from "node:os"
import { extname, join } from "node:path"
import { setTimeout as sleep } from "node:timers/promises"

const content_types = { ".html": "text/html", ".js": "text/javascript", ".svg": "image/svg+xml" }

async function serve(site) {
  const server = createServer(async (request, response) => {
    const file = join(site, request.url === "/" ? "index.html" : request.url)
    const body = await readFile(file).catch(() => null)
    response.writeHead(body ? 200 : 404, { "content-type": content_types[extname(file)] ?? "" })
    response.end(body)
  })

  await once(server.listen(0, "127.0.0.1"), "listening")
  return server
}

// Returns a function that sends a DevTools command, and gives its answer.
function connect(browser) {
  const waiting = new Map()
  let sent = 0, unread = ""
  browser.stdio[4].setEncoding("utf8").on("data", text => {
    const messages = (unread + text).split("\0")
    unread = messages.pop()
    for (const message of messages.map(JSON.parse)) waiting.get(message.id)?.(message)
  })

  return (method, params = {}, sessionId) => new Promise((resolve, reject) => {
    waiting.set(++sent, ({ result, error }) => {
      error ? reject(new Error(`${method}: ${error.message}`)) : resolve(result)
    })

    browser.stdio[3].write(JSON.stringify({ id: sent, method, params, sessionId }) + "\0")
  })
}

// This runs in the page, ahead of the game. Each frame then lasts as long as the game allows, or
// takes no time while `window.is_frozen`.
function hurry_frames() {
  const request = requestAnimationFrame
  let now = 0
  window.requestAnimationFrame = callback => request(time => {
    if (!window.is_frozen) now = time * 1000
    callback(now)
  })
}

class Tab {
  constructor(send) { this.send = send }

  // Runs a function in the page.
  async run(code, ...args) {
    const expression = `(${code})(...${JSON.stringify(args)})`
    const answer = await this.send("Runtime.evaluate", {
      expression, awaitPromise: true, returnByValue: true,
    })

    if (answer.exceptionDetails) throw new Error(answer.exceptionDetails.exception.description)
    return answer.result.value
  }

  async wait_until(condition, ...args) {
    const deadline = Date.now() + 240_000
    while (!await this.run(condition, ...args)) {
      if (Date.now() > deadline) throw new Error(`this never came true: ${condition}`)
      await sleep(20)
    }
  }

  wait_for(selector) { return this.wait_until(it => !!document.querySelector(it), selector) }

  // Clicks the button or trail whose words begin with `label`.
  click(label) {
    return this.run(label => {
      [...document.querySelectorAll("button, label")]
        .find(it => (it.ariaLabel ?? it.textContent).startsWith(label)).click()
    }, label)
  }

  resize(width, height) {
    const screen = { width, height, deviceScaleFactor: 1, mobile: false }
    return this.send("Emulation.setDeviceMetricsOverride", screen)
  }

  // This is the default size in the browser's settings, and not the zoom.
  async set_font_size(standard) {
    await this.send("Page.setFontSizes", { fontSizes: { standard } })
    const is_set = size => getComputedStyle(document.documentElement).fontSize === `${size}px`
    await this.wait_until(is_set, standard)
  }

  // Drops the orange, and holds it from the first step.
  async hold_down(trail) {
    await this.click(trail)
    await this.run(() => {
      document.querySelector(".title .primary").click()
      const press = new KeyboardEvent("keydown", { key: " ", bubbles: true })
      document.querySelector("main").dispatchEvent(press)
    })
  }

  async wait_for_picnic() {
    await this.wait_for(".finish")
    await this.wait_until(() => document.getAnimations().length === 0)
  }
}

// Calls `steps` with a tab that shows the title, in a small window where frames are quick to draw.
export async function with_game(steps) {
  const server = await serve(process.env.SITE)
  const profile = await mkdtemp(join(tmpdir(), "long-way-down-"))

  // Chromium can't have its sandbox as root.
  const sandbox = process.getuid?.() === 0 ? ["--no-sandbox"] : []
  const flags = ["--headless", "--remote-debugging-pipe", "--disable-gpu-process-crash-limit"]
  const browser = spawn(
    process.env.CHROME_PATH ?? "chromium",
    [...flags, ...sandbox, `--user-data-dir=${profile}`],
    { stdio: ["ignore", "ignore", "ignore", "pipe", "pipe"] },
  )

  const send = connect(browser)
  try {
    const { targetId } = await send("Target.createTarget", { url: "about:blank" })
    const { sessionId } = await send("Target.attachToTarget", { targetId, flatten: true })
    const tab = new Tab((method, params) => send(method, params, sessionId))
    await tab.send("Page.enable")
    await tab.send("Page.addScriptToEvaluateOnNewDocument", { source: `(${hurry_frames})()` })
    await tab.resize(640, 360)
    await tab.send("Page.navigate", { url: `http://127.0.0.1:${server.address().port}/` })
    await tab.wait_for(".title")
    await steps(tab)
  } finally {
    send("Browser.close")
    await once(browser, "exit")
    server.close()
    await rm(profile, { recursive: true, force: true, maxRetries: 5 })
  }
}
