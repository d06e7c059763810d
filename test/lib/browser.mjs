// Drives the built site in Chromium, on the real clock, with each tab in a process of its own. A
// page test can't do that, since it waits for every tab to settle after each step.
import { spawn } from "node:child_process"
import { once } from "node:events"
import { mkdtemp, readFile, rm } from "node:fs/promises"
import { createServer } from "node:http"
import { tmpdir } from "node:os"
import { extname, join } from "node:path"
import { setTimeout as sleep } from "node:timers/promises"

export { sleep }

const contentTypes = { ".html": "text/html", ".js": "text/javascript", ".css": "text/css" }
const patience = 120_000

// Runs `steps` with a function that opens a tab. The tabs share a storage that starts empty.
export async function withBrowser(steps) {
  const server = createServer(serve).listen(0, "127.0.0.1")
  await once(server, "listening")
  const profile = await mkdtemp(join(tmpdir(), "matched-sets-"))
  const chromium = spawn(
    process.env.CHROME_PATH ?? "chromium",
    ["--headless", "--no-sandbox", "--remote-debugging-pipe", `--user-data-dir=${profile}`],
    { stdio: ["ignore", "ignore", "ignore", "pipe", "pipe"] },
  )
  const send = connect(chromium)
  try {
    await steps(() => Tab.open(send, `http://127.0.0.1:${server.address().port}/`))
  } finally {
    send("Browser.close")
    await once(chromium, "exit")
    server.close()
    await rm(profile, { recursive: true, force: true, maxRetries: 10 })
  }
}

async function serve(request, response) {
  const path = join(process.env.SITE, request.url === "/" ? "index.html" : request.url)
  const body = await readFile(path).catch(() => null)
  response.writeHead(body ? 200 : 404, { "content-type": contentTypes[extname(path)] ?? "" })
  response.end(body)
}

// Gives a function that sends a command of the DevTools protocol, and waits for its result.
function connect(chromium) {
  const waiting = new Map()
  let unread = "", lastId = 0
  chromium.stdio[4].setEncoding("utf8").on("data", text => {
    const messages = (unread + text).split("\0")
    unread = messages.pop()
    for (const reply of messages.map(message => JSON.parse(message))) waiting.get(reply.id)?.(reply)
  })
  return (method, params = {}, sessionId) => new Promise((resolve, reject) => {
    waiting.set(++lastId, ({ result, error }) => error ? reject(Error(error.message)) : resolve(result))
    chromium.stdio[3].write(JSON.stringify({ id: lastId, method, params, sessionId }) + "\0")
  })
}

// This runs in the page. It finds a control by its label, and gives its middle.
function locate(label) {
  const scope = [...document.querySelectorAll("dialog[open]")].pop() ?? document
  const control = [...scope.querySelectorAll("button, input, select, textarea")].find(it => {
    const name = (it.ariaLabel ?? (it.labels?.[0] ?? it).textContent).trim()
    return !it.disabled && (it.ariaLabel ? name === label : name.startsWith(label))
  })
  if (!control) return null
  control.scrollIntoView({ block: "center" })
  const box = control.getBoundingClientRect()
  const point = { x: box.x + box.width / 2, y: box.y + box.height / 2 }
  return control.contains(document.elementFromPoint(point.x, point.y)) ? point : null
}

class Tab {
  static async open(send, url) {
    const { targetId } = await send("Target.createTarget", { url, newWindow: true, width: 1280, height: 900 })
    const { sessionId } = await send("Target.attachToTarget", { targetId, flatten: true })
    const tab = new Tab()
    tab.send = (method, params) => send(method, params, sessionId)
    await tab.shows("Matched Sets")
    return tab
  }

  async run(code, ...values) {
    const expression = `(${code})(...${JSON.stringify(values)})`
    const { result, exceptionDetails } =
      await this.send("Runtime.evaluate", { expression, awaitPromise: true, returnByValue: true })
    if (exceptionDetails) throw Error(result.description)
    return result.value
  }

  // Runs the code until its answer is truthy. It can't be run while a page is being replaced.
  async until(code, ...values) {
    for (const start = Date.now(); Date.now() - start < patience; await sleep(20)) {
      const answer = await this.run(code, ...values).catch(() => null)
      if (answer) return answer
    }
    throw Error(`gave up waiting for ${values}`)
  }

  shows(text) { return this.until(text => document.body.textContent.includes(text), text) }

  texts(selector) {
    return this.run(it => [...document.querySelectorAll(it)].map(node => node.textContent), selector)
  }

  // Waits for the control to stand still, since a dialog slides in.
  async find(label) {
    for (let last; ; await sleep(60)) {
      const point = await this.until(locate, label)
      if (point.x === last?.x && point.y === last?.y) return point
      last = point
    }
  }

  // The click is sent at once, as a person's would be, even if the tab is busy.
  async clickAt(point) {
    await Promise.all(["mousePressed", "mouseReleased"].map(type =>
      this.send("Input.dispatchMouseEvent", { type, ...point, button: "left", clickCount: 1 })))
  }

  async click(label) { await this.clickAt(await this.find(label)) }

  // Gives a field a new value, and leaves it.
  async enter(label, value) {
    await this.run(({ x, y }, value) => {
      const field = document.elementFromPoint(x, y)
      field.value = value
      for (const type of ["input", "change"]) field.dispatchEvent(new Event(type, { bubbles: true }))
    }, await this.find(label), value)
  }

  async reload() {
    await this.run(() => { window.isOld = true })
    await this.send("Page.reload")
    await this.until(() => !window.isOld && document.querySelector(".headline") !== null)
  }

  slowDown(rate) { return this.send("Emulation.setCPUThrottlingRate", { rate }) }
}
