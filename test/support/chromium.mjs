// Drives a real Chromium on the built site, for the steps that test_tabs doesn't have.
import { spawn } from "node:child_process"
import { once } from "node:events"
import { mkdtemp, readFile, rm } from "node:fs/promises"
import { createServer } from "node:http"
import { tmpdir } from "node:os"
import { extname, join } from "node:path"
import { setTimeout as sleep } from "node:timers/promises"

const content_types = {
  ".css": "text/css",
  ".html": "text/html",
  ".js": "text/javascript",
  ".svg": "image/svg+xml",
}

const server = createServer(async (request, response) => {
  const path = request.url.split("?")[0].replace(/\/$/, "/index.html")
  const body = await readFile(join(process.env.SITE, path)).catch(() => null)
  const content_type = content_types[extname(path)] ?? "text/plain"
  response.writeHead(body ? 200 : 404, { "content-type": content_type }).end(body)
})
await once(server.listen(0, "127.0.0.1").unref(), "listening")

// Runs a test in a browser that has nothing saved.
export async function test(title, steps) {
  const browser = new Browser(await mkdtemp(join(tmpdir(), "two-faces-")))
  try {
    browser.start()
    await steps(browser)
    console.log(`ok: ${title}`)
  } catch (error) {
    console.log(`failed: ${title}\n${error.stack}`)
    process.exitCode = 1
  } finally {
    await browser.kill()
    await rm(browser.profile, { recursive: true, maxRetries: 5 })
  }
}

class Browser {
  #process
  #waiting = new Map()
  #last_id = 0

  constructor(profile) { this.profile = profile }

  start() {
    const flags = [
      "--headless",
      "--no-sandbox",
      "--disable-background-networking",
      "--remote-debugging-pipe",
      "--window-size=1280,1000",
      `--user-data-dir=${this.profile}`,
    ]
    const stdio = ["ignore", "ignore", "ignore", "pipe", "pipe"]
    this.#process = spawn(process.env.CHROME_PATH ?? "chromium", flags, { detached: true, stdio })

    let unread = ""
    this.#process.stdio[4].setEncoding("utf8").on("data", text => {
      const messages = (unread + text).split("\0")
      unread = messages.pop()
      for (const reply of messages.map(it => JSON.parse(it))) this.#waiting.get(reply.id)?.(reply)
    })
  }

  // Ends all of its processes at once, with no chance to save anything.
  async kill() {
    for (const pipe of this.#process.stdio.slice(3)) pipe.on("error", () => {})
    process.kill(-this.#process.pid, "SIGKILL")
    await new Promise(resolve => this.#process.on("close", resolve))
  }

  async send(method, params = {}, sessionId) {
    const id = ++this.#last_id
    this.#process.stdio[3].write(JSON.stringify({ id, method, params, sessionId }) + "\0")
    const { result, error } = await new Promise(resolve => this.#waiting.set(id, resolve))
    if (error) throw new Error(`${method}: ${error.message}`)
    return result
  }

  async open_tab(address) {
    const { targetId } = await this.send("Target.createTarget", { url: "about:blank" })
    const { sessionId } = await this.send("Target.attachToTarget", { targetId, flatten: true })
    const tab = new Tab((method, params) => this.send(method, params, sessionId))
    await tab.visit(address)
    return tab
  }
}

class Tab {
  constructor(send) { this.send = send }

  // Calls a function in the page.
  async run(code, ...values) {
    const { result, exceptionDetails } = await this.send("Runtime.evaluate", {
      expression: `(${code})(...${JSON.stringify(values)})`,
      awaitPromise: true,
      returnByValue: true,
    })
    if (exceptionDetails) throw new Error(`${code}: ${result.description}`)
    return result.value
  }

  async before_each_page(code) {
    await this.send("Page.enable")
    await this.send("Page.addScriptToEvaluateOnNewDocument", { source: `(${code})()` })
  }

  async until(condition, ...values) {
    const deadline = Date.now() + 30_000
    while (!(await this.run(condition, ...values))) {
      if (Date.now() > deadline) throw new Error(`never true: ${condition} ${values}`)
      await sleep(5)
    }
  }

  wait_for(selector) { return this.until(it => document.querySelector(it) != null, selector) }

  // Lets the page draw what the last step has changed.
  settle() {
    return this.run(async () => {
      for (let i = 0; i < 3; i++) await new Promise(requestAnimationFrame)
    })
  }

  async visit(address) {
    await this.send("Page.navigate", { url: `http://127.0.0.1:${server.address().port}${address}` })
    await this.until(() => document.readyState == "complete")
  }

  // Scrolls to an element, and says where it is in the window.
  async box_of(selector) {
    await this.wait_for(selector)
    return this.run(it => {
      document.querySelector(it).scrollIntoView({ block: "nearest" })
      return document.querySelector(it).getBoundingClientRect().toJSON()
    }, selector)
  }

  async click(selector) {
    const { x, y, width, height } = await this.box_of(selector)
    const where = { x: x + width / 2, y: y + height / 2, button: "left", clickCount: 1 }
    await this.send("Input.dispatchMouseEvent", { type: "mousePressed", ...where })
    await this.send("Input.dispatchMouseEvent", { type: "mouseReleased", ...where })
    await this.settle()
  }

  async press(...keys) {
    for (const key of keys) {
      await this.send("Input.dispatchKeyEvent", { type: "keyDown", key })
      await this.send("Input.dispatchKeyEvent", { type: "keyUp", key })
      await this.settle()
    }
  }

  // A PNG of an element, in base 64, once it has stopped changing.
  async picture(selector) {
    const { x, y, width, height } = await this.box_of(selector)
    await this.until(() => document.getAnimations().length == 0)
    const [left, top] = await this.run(() => [scrollX, scrollY])
    const clip = { x: left + x, y: top + y, width, height, scale: 1 }
    return (await this.send("Page.captureScreenshot", { clip })).data
  }

  // What a screen reader says of each of these squares.
  squares(...names) {
    return this.run(all => all.map(it => document.getElementById(`cell-${it}`).ariaLabel), names)
  }
}
