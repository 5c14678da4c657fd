// Runs the built site in a real Chromium, which unlike a page test's can be killed and has a quota.
import { spawn } from "node:child_process"
import { once } from "node:events"
import { mkdtempSync, readFile, rmSync } from "node:fs"
import { createServer } from "node:http"
import { tmpdir } from "node:os"
import { extname, join } from "node:path"
import { setTimeout as sleep } from "node:timers/promises"

const types = { ".html": "text/html", ".js": "text/javascript", ".css": "text/css" }

// An address that has no file gets an empty page, from which a test can reach the site's storage.
const server = createServer((request, response) => {
  const file = request.url == "/" ? "/index.html" : request.url
  readFile(join(process.env.SITE, file), (_, body) => {
    response.writeHead(200, { "content-type": types[extname(file)] ?? "text/html" }).end(body)
  })
})
await once(server.listen(0, "127.0.0.1").unref(), "listening")
const origin = `http://127.0.0.1:${server.address().port}`

// Gives `steps` a browser that has never seen the site.
export async function test(title, steps) {
  const browser = new Browser()
  console.log(title)
  try {
    await steps(browser)
  } finally {
    await browser.kill()
    rmSync(browser.profile, { recursive: true, maxRetries: 10 })
  }
}

// Runs a test for each of the cases at once. They all end before a failure is passed on, so that no
// browser is left running.
export async function testEach(title, cases, steps) {
  const runs = Object.entries(cases).map(([name, it]) => {
    return test(`${title} ${name}`, browser => steps(browser, it))
      .catch(cause => { throw new Error(name, { cause }) })
  })
  await Promise.allSettled(runs)
  await Promise.all(runs)
}

// Whether a condition becomes true in so many seconds.
export async function within(seconds, condition) {
  for (const end = Date.now() + 1000 * seconds; !(await condition()); await sleep(20)) {
    if (Date.now() > end) return false
  }

  return true
}

class Browser {
  profile = mkdtempSync(join(tmpdir(), "round-"))
  replies = []

  start() {
    const flags = ["--headless", "--no-sandbox", "--disable-gpu", "--remote-debugging-pipe"]
    this.process = spawn(
      process.env.CHROME_PATH ?? "chromium",
      [...flags, `--user-data-dir=${this.profile}`],
      { detached: true, stdio: ["ignore", "ignore", "ignore", "pipe", "pipe"] },
    )

    let unfinished = ""
    this.process.stdio[4].setEncoding("utf8").on("data", text => {
      const messages = (unfinished + text).split("\0")
      unfinished = messages.pop()
      for (const message of messages.map(it => JSON.parse(it))) this.replies[message.id]?.(message)
    })
  }

  async send(method, params, sessionId) {
    const reply = await new Promise(resolve => {
      const id = this.replies.push(resolve) - 1
      this.process.stdio[3].write(JSON.stringify({ id, method, params, sessionId }) + "\0")
    })
    if (reply.error) throw new Error(`${method}: ${reply.error.message}`)
    return reply.result
  }

  // `fault` is run in the tab ahead of the page's own script.
  async open(path = "/", fault = () => {}, ...args) {
    if (!this.process) this.start()
    const target = await this.send("Target.createTarget", { url: "about:blank", newWindow: true })
    const { sessionId } = await this.send("Target.attachToTarget", { ...target, flatten: true })
    const tab = new Tab((method, params) => this.send(method, params, sessionId))
    await tab.send("Page.enable")
    await tab.send("Page.addScriptToEvaluateOnNewDocument", { source: call(fault, args) })
    await tab.visit(path)
    return tab
  }

  async quit() {
    if (!this.process) return
    this.send("Browser.close")
    await once(this.process, "exit")
    this.process = null
  }

  // Ends all of its processes at once, with no chance to save anything.
  async kill() {
    if (!this.process) return
    process.kill(-this.process.pid, "SIGKILL")
    await once(this.process, "exit")
    this.process = null
  }
}

const call = (code, args) => `(${code})(...${JSON.stringify(args)})`

class Tab {
  constructor(send) {
    this.send = send
  }

  visit(path) {
    return this.send("Page.navigate", { url: origin + path })
  }

  resize(width, height) {
    const screen = { width, height, deviceScaleFactor: 1, mobile: false }
    return this.send("Emulation.setDeviceMetricsOverride", screen)
  }

  // Runs a function in the page.
  async run(code, ...args) {
    const request = { expression: call(code, args), awaitPromise: true, returnByValue: true }
    const { result, exceptionDetails } = await this.send("Runtime.evaluate", request)
    if (exceptionDetails) throw new Error(result.description)
    return result.value
  }

  async until(condition, ...args) {
    if (!(await within(60, () => this.run(condition, ...args)))) {
      throw new Error(`this never became true: ${condition}`)
    }
  }
}
