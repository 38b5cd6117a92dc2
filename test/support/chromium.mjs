// Drives the built site in a real Chromium, for what a page test can't do to a browser.
import { deepStrictEqual } from "node:assert"
import { spawn } from "node:child_process"
import { once } from "node:events"
import { mkdtempSync, rmSync } from "node:fs"
import { readFile } from "node:fs/promises"
import { createServer } from "node:http"
import { tmpdir } from "node:os"
import { extname, join } from "node:path"
import { setTimeout as sleep } from "node:timers/promises"
import { isDeepStrictEqual } from "node:util"

const contentTypes = { ".html": "text/html", ".js": "text/javascript", ".svg": "image/svg+xml" }
const patience = 30_000

// Reads until the answer is the one that's expected, and fails if that doesn't come.
export async function expectSoon(read, expected) {
  const deadline = Date.now() + patience
  let found = await read()
  while (!isDeepStrictEqual(found, expected) && Date.now() < deadline) {
    await sleep(50)
    found = await read()
  }

  deepStrictEqual(found, expected)
}

// Runs the steps with a browser that has never seen the site, and then clears it away.
export async function withBrowser(steps, flags = []) {
  const server = createServer(async (request, response) => {
    const path = request.url === "/" ? "/index.html" : request.url
    const body = await readFile(join(process.env.SITE, path)).catch(() => null)
    response.writeHead(body ? 200 : 404, { "content-type": contentTypes[extname(path)] ?? "" })
    response.end(body)
  })

  await once(server.listen(0, "127.0.0.1"), "listening")
  const browser = new Browser(`http://127.0.0.1:${server.address().port}/`, flags)
  try {
    await steps(browser)
  } finally {
    await browser.crash()
    server.close()
    rmSync(browser.profile, { recursive: true, force: true, maxRetries: 10 })
  }
}

class Browser {
  profile = mkdtempSync(join(tmpdir(), "three-inks-"))
  #process = null
  #replies = new Map()
  #lastId = 0

  constructor(address, flags) {
    this.address = address
    this.flags = flags
  }

  #start() {
    const program = process.env.CHROME_PATH ?? process.env.CHROME ?? "chromium"

    // Root can't have Chromium's sandbox, and this opens nothing but the game.
    const flags = ["--headless", "--no-sandbox", "--remote-debugging-pipe", ...this.flags]
    this.#process = spawn(program, [...flags, `--user-data-dir=${this.profile}`], {
      detached: true,
      stdio: ["ignore", "ignore", "ignore", "pipe", "pipe"],
    })

    let unread = ""
    this.#process.stdio[4].setEncoding("utf8").on("data", text => {
      const messages = (unread + text).split("\0")
      unread = messages.pop()
      for (const message of messages.map(JSON.parse)) this.#replies.get(message.id)?.(message)
    })
  }

  // Calls a method of the DevTools protocol, and starts the browser if it isn't running.
  send(method, params = {}, sessionId) {
    if (!this.#process) this.#start()
    const id = ++this.#lastId
    this.#process.stdio[3].write(JSON.stringify({ id, method, params, sessionId }) + "\0")
    return new Promise((resolve, reject) => {
      setTimeout(() => reject(new Error(`${method} got no reply`)), patience).unref()
      this.#replies.set(id, ({ result, error }) =>
        error ? reject(new Error(`${method}: ${error.message}`)) : resolve(result))
    })
  }

  // `onOpening` runs in the page, before the page's own script.
  async openTab(onOpening = () => {}) {
    const { targetId } = await this.send("Target.createTarget", { url: "about:blank" })
    const { sessionId } = await this.send("Target.attachToTarget", { targetId, flatten: true })
    const tab = new Tab((method, params) => this.send(method, params, sessionId))
    await tab.resize(1366, 768)
    await tab.send("Page.enable")
    await tab.send("Page.addScriptToEvaluateOnNewDocument", { source: `(${onOpening})()` })
    await tab.send("Page.navigate", { url: this.address })
    return tab
  }

  // Kills all of the browser's processes at once, so that none of them can write anything more.
  async crash() {
    if (!this.#process || (this.#process.exitCode ?? this.#process.signalCode) !== null) return
    const closed = once(this.#process, "close")
    for (const pipe of this.#process.stdio.slice(3)) pipe.on("error", () => {})
    process.kill(-this.#process.pid, "SIGKILL")
    await closed
    this.#process = null
  }
}

class Tab {
  constructor(send) {
    this.send = send
  }

  // Runs a function in the page. Its arguments and its result go as JSON.
  run(code, ...args) {
    return this.#evaluate(`(${code})(...${JSON.stringify(args)})`)
  }

  // The same, but the function's first argument gives the color that the screen shows at a point.
  async look(code, ...args) {
    const { data } = await this.send("Page.captureScreenshot", { optimizeForSpeed: true })
    const screen = `(${readScreenshot})("${data}")`
    const call = `(${code})(colorAt, ...${JSON.stringify(args)})`
    return this.#evaluate(`${screen}.then(colorAt => ${call})`)
  }

  async #evaluate(expression) {
    const { result, exceptionDetails } = await this.send("Runtime.evaluate", {
      expression,
      awaitPromise: true,
      returnByValue: true,
    })

    if (exceptionDetails) throw new Error(result.description)
    return result.value
  }

  resize(width, height) {
    const metrics = { width, height, deviceScaleFactor: 1, mobile: false }
    return this.send("Emulation.setDeviceMetricsOverride", metrics)
  }

  texts(selector) {
    return this.run(all => [...document.querySelectorAll(all)].map(one => one.innerText), selector)
  }

  // Presses each button in turn, by its label, as soon as it's there.
  async click(...labels) {
    for (const label of labels) await expectSoon(() => this.run(press, label), `pressed ${label}`)
  }
}

function press(label) {
  const button = [...document.querySelectorAll("button:enabled, [role=tab]")].find(
    control => (control.ariaLabel ?? control.textContent.trim()) === label)
  button?.click()
  return button ? `pressed ${label}` : "no such button"
}

async function readScreenshot(base64) {
  const bytes = Uint8Array.from(atob(base64), byte => byte.charCodeAt(0))
  const picture = await createImageBitmap(new Blob([bytes]))
  const { width, height } = picture
  const pen = new OffscreenCanvas(width, height).getContext("2d", { willReadFrequently: true })
  pen.drawImage(picture, 0, 0)
  const { data } = pen.getImageData(0, 0, width, height)
  return (x, y) => {
    if (x < 0 || x >= width || y < 0 || y >= height) throw new Error(`${x}, ${y} is off the screen`)
    const at = 4 * (Math.floor(y) * width + Math.floor(x))
    return [...data.subarray(at, at + 3)]
  }
}
