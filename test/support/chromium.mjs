// Drives the built site in Chromium, for what a page test can't do: a scroll that glides, a slow
// processor, and paper. As in the page tests, today is Monday, March 1, 2027.
import { spawn } from "node:child_process"
import { once } from "node:events"
import { mkdtemp, readFile, rm } from "node:fs/promises"
import { createServer } from "node:http"
import { tmpdir } from "node:os"
import { join } from "node:path"
import { after } from "node:test"
import { setTimeout as sleep } from "node:timers/promises"

const storageKey = "year-of-days-off"

const server = createServer(async ({ url }, response) => {
  const body = await readFile(join(process.env.SITE, url == "/" ? "index.html" : url)).catch(() => null)
  const type = url.endsWith(".js") ? "text/javascript" : "text/html"
  response.writeHead(body ? 200 : 404, { "content-type": type }).end(body)
}).listen(0, "127.0.0.1")
await once(server, "listening")

const profile = await mkdtemp(join(tmpdir(), "days-off-"))
const chromium = spawn(
  process.env.CHROME_PATH || process.env.CHROME || "chromium",
  ["--headless", "--no-sandbox", "--disable-background-networking", "--remote-debugging-pipe", `--user-data-dir=${profile}`],
  { stdio: ["ignore", "ignore", "ignore", "pipe", "pipe"] },
)

const awaited = new Map()
let lastId = 0
let unread = ""
chromium.stdio[4].setEncoding("utf8").on("data", text => {
  const messages = (unread + text).split("\0")
  unread = messages.pop()
  for (const message of messages.map(json => JSON.parse(json))) awaited.get(message.id)?.(message)
})

function call(method, params, sessionId) {
  const id = ++lastId
  chromium.stdio[3].write(JSON.stringify({ id, method, params, sessionId }) + "\0")
  return new Promise((resolve, reject) => {
    awaited.set(id, ({ result, error }) => error ? reject(Error(`${method}: ${error.message}`)) : resolve(result))
  })
}

after(async () => {
  call("Browser.close")
  await once(chromium, "exit")
  server.close()
  await rm(profile, { recursive: true, maxRetries: 10 })
})

// Opens the page in a browser of its own, until `test` ends. With no plan, it's a first visit.
export async function open(test, { plan, size: [width, height], touch = false }) {
  const { browserContextId } = await call("Target.createBrowserContext")
  test.after(() => call("Target.disposeBrowserContext", { browserContextId }))
  const { targetId } = await call("Target.createTarget", { url: "about:blank", browserContextId })
  const { sessionId } = await call("Target.attachToTarget", { targetId, flatten: true })
  const tab = new Tab(sessionId)
  await tab.call("Page.enable")
  await tab.call("Emulation.setDeviceMetricsOverride", { width, height, deviceScaleFactor: 1, mobile: touch })
  await tab.call("Emulation.setTouchEmulationEnabled", { enabled: touch })
  await tab.call("Emulation.setTimezoneOverride", { timezoneId: "America/New_York" })
  await tab.call("Page.addScriptToEvaluateOnNewDocument", { source: `(${setUp})("${storageKey}", ${JSON.stringify(plan)})` })
  await tab.call("Page.navigate", { url: `http://127.0.0.1:${server.address().port}/` })
  while (!(await tab.figures())) await sleep(50)
  await tab.settle()
  return tab
}

function setUp(key, plan) {
  const now = Date.now
  const ahead = Date.parse("2027-03-01T14:00Z") - now()
  Date.now = () => now() + ahead
  if (plan) localStorage.setItem(key, JSON.stringify(plan))
}

class Tab {
  constructor(sessionId) { this.sessionId = sessionId }

  call(method, params) { return call(method, params, this.sessionId) }

  // Runs a function in the page.
  async run(code, ...args) {
    const expression = `(${code})(...${JSON.stringify(args)})`
    const { result, exceptionDetails } =
      await this.call("Runtime.evaluate", { expression, awaitPromise: true, returnByValue: true })
    if (exceptionDetails) throw Error(result.description)
    return result.value
  }

  // Waits until ten frames in a row, and a quarter of a second, have passed with no scrolling.
  settle() {
    return this.run(async () => {
      let top = scrollY, frames = 0, since = performance.now()
      while (frames++ < 10 || performance.now() - since < 250) {
        await new Promise(requestAnimationFrame)
        if (scrollY != top) [top, frames, since] = [scrollY, 0, performance.now()]
      }
    })
  }

  texts(selector) {
    return this.run(selector => [...document.querySelectorAll(selector)].map(match => match.textContent), selector)
  }

  // Days to spend, Planned, Would expire and Carried over.
  async figures() { return (await this.texts(".figures dd")).join(" ") }

  savedPlan() { return this.run(key => JSON.parse(localStorage.getItem(key)), storageKey) }

  // The middle of the button that has this id or label, which is scrolled to if it's out of reach.
  async middleOf(name) {
    const middle = await this.run(name => {
      const button = document.getElementById(name) ?? [...document.querySelectorAll("button")]
        .find(button => (button.ariaLabel ?? button.textContent) == name)
      const measure = () => {
        const { x, y, width, height } = button.getBoundingClientRect()
        return [x + width / 2, y + height / 2]
      }
      if (!button.contains(document.elementFromPoint(...measure()))) button.scrollIntoView({ block: "center" })
      return measure()
    }, name)
    await this.settle()
    return middle
  }

  // Sends each [ms, "down" | "move" | "up", [x, y]] at its time, without waiting for the page to
  // answer. Each is stamped with that time, so a busy machine can't stretch the gaps.
  async touch(steps) {
    const types = { down: "touchStart", move: "touchMove", up: "touchEnd" }
    const start = Date.now(), sent = []
    for (const [ms, step, point] of steps) {
      await sleep(Math.max(0, start + ms - Date.now()))
      const touchPoints = point ? [{ x: point[0], y: point[1] }] : []
      sent.push(this.call("Input.dispatchTouchEvent", { type: types[step], touchPoints, timestamp: (start + ms) / 1000 }))
    }

    await Promise.all(sent)
    await this.settle()
  }
}

export const tap = (ms, point) => [[ms, "down", point], [ms + 50, "up"]]
