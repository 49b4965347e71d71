// Opens the built site in Chromium, and times what holds its main thread.
import { spawn } from "node:child_process"
import { mkdtempSync, readFileSync } from "node:fs"
import { rm } from "node:fs/promises"
import { createServer } from "node:http"
import { tmpdir } from "node:os"
import { extname, join } from "node:path"

const types = { ".html": "text/html", ".js": "text/javascript", ".css": "text/css" }

export const opened_at = "2027-03-01T09:00:00.000Z"

// This runs in the page, whose clock then stands still until `skip_minute` is called.
function prepare(saved, start, has_worker) {
  localStorage.setItem("stet-account/:unsent/board", saved)
  let now = Date.parse(start), skipped = 0
  const elapsed = performance.now.bind(performance), wait = setTimeout, cancel = clearTimeout
  const sleepers = new Map()
  Date.now = () => now
  performance.now = () => elapsed() + skipped
  window.setTimeout = (wake, ms) => {
    const id = wait(wake, ms > 30_000 ? 1e9 : ms)
    if (ms > 30_000) sleepers.set(id, wake)
    return id
  }
  window.clearTimeout = id => (sleepers.delete(id), cancel(id))
  window.skip_minute = () => {
    now += 60_000
    skipped += 60_000
    for (const [id, wake] of [...sleepers]) (clearTimeout(id), wait(wake))
  }
  if (!has_worker) window.Worker = class extends Worker { constructor() { super("/missing.js") } }
}

export async function with_page(board, use, { has_worker = true } = {}) {
  const server = createServer((request, reply) => {
    const path = request.url === "/" ? "/index.html" : request.url
    try {
      const body = readFileSync(join(process.env.SITE, path))
      reply.writeHead(200, { "content-type": types[extname(path)] ?? "text/plain" }).end(body)
    } catch {
      reply.writeHead(404).end()
    }
  })
  await new Promise(ready => server.listen(0, "127.0.0.1", ready))

  const profile = mkdtempSync(join(tmpdir(), "board-"))
  const browser = spawn(
    process.env.CHROME_PATH || "chromium",
    ["--headless", "--no-sandbox", "--remote-debugging-pipe", `--user-data-dir=${profile}`],
    { stdio: ["ignore", "ignore", "ignore", "pipe", "pipe"], timeout: 600_000 },
  )
  const closed = new Promise(done => browser.on("close", done))

  let unread = "", last_id = 0, sessionId, events = []
  const waiting = new Map()
  browser.stdio[4].setEncoding("utf8").on("data", chunk => {
    const messages = (unread + chunk).split("\0")
    unread = messages.pop()
    for (const message of messages.map(text => JSON.parse(text))) {
      if (message.method === "Tracing.dataCollected") events = events.concat(message.params.value)
      waiting.get(message.id ?? message.method)?.(message)
    }
  })
  const next = key => new Promise(hear => waiting.set(key, hear))
  async function call(method, params = {}) {
    browser.stdio[3].write(JSON.stringify({ id: ++last_id, sessionId, method, params }) + "\0")
    const { result, error } = await next(last_id)
    if (error) throw new Error(`${method}: ${error.message}`)
    return result
  }

  async function run(code, ...args) {
    const expression = `(${code})(...${JSON.stringify(args)})`
    const answer = await call("Runtime.evaluate", { expression, awaitPromise: true, returnByValue: true })
    if (answer.exceptionDetails) throw new Error(answer.exceptionDetails.exception.description)
    return answer.result.value
  }

  // The longest task's time on the processor, in ms. A busy machine doesn't add to that.
  async function longest_hold(act) {
    events = []
    await call("Tracing.start", { traceConfig: { includedCategories: ["toplevel"] } })
    await act()
    const complete = next("Tracing.tracingComplete")
    await call("Tracing.end")
    await complete
    const main = events.filter(it => it.args?.name === "CrRendererMain").map(it => it.tid)
    const tasks = events.filter(it => main.includes(it.tid) && it.tdur)
    if (tasks.length === 0) throw new Error("the trace has none of the page's tasks")
    return Math.round(tasks.reduce((most, it) => Math.max(most, it.tdur), 0) / 1000)
  }

  try {
    const { targetId } = await call("Target.createTarget", { url: "about:blank" })
    ;({ sessionId } = await call("Target.attachToTarget", { targetId, flatten: true }))
    await call("Page.enable")
    await call("Emulation.setDeviceMetricsOverride", { width: 1280, height: 900, deviceScaleFactor: 1, mobile: false })
    await call("Emulation.setEmulatedMedia", { features: [{ name: "prefers-reduced-motion", value: "reduce" }] })
    const settings = JSON.stringify([JSON.stringify({ board }), opened_at, has_worker])
    await call("Page.addScriptToEvaluateOnNewDocument", { source: `(${prepare})(...${settings})` })
    const loaded = next("Page.loadEventFired")
    await call("Page.navigate", { url: `http://127.0.0.1:${server.address().port}/` })
    await loaded
    return await use({ run, call, longest_hold })
  } finally {
    browser.stdio[3].end()  // Chromium shuts down when its pipe is closed.
    await closed
    server.close()
    await rm(profile, { recursive: true, force: true, maxRetries: 10 })
  }
}
