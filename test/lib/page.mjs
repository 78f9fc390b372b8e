// Drives the built site in Chromium. A page test can't time the page, since its clock is simulated.
import { spawn } from "node:child_process"
import { once } from "node:events"
import fs from "node:fs"
import http from "node:http"
import os from "node:os"
import path from "node:path"

const types = { ".html": "text/html", ".js": "text/javascript", ".css": "text/css" }

function serve(site) {
  return http.createServer((request, response) => {
    const file = path.join(site, request.url === "/" ? "index.html" : request.url)
    if (!fs.existsSync(file)) return response.writeHead(404).end()
    response.writeHead(200, { "content-type": types[path.extname(file)] ?? "text/plain" })
    response.end(fs.readFileSync(file))
  })
}

// Returns a function that calls a method of the DevTools protocol.
function connect(chromium) {
  const waiting = []
  let unread = ""
  chromium.stdio[4].setEncoding("utf8").on("data", text => {
    const messages = (unread + text).split("\0")
    unread = messages.pop()
    for (const message of messages.map(each => JSON.parse(each))) waiting[message.id]?.(message)
  })

  return (method, params, sessionId) => new Promise((resolve, reject) => {
    const id = waiting.length
    waiting.push(({ error, result }) => (error ? reject(Error(error.message)) : resolve(result)))
    chromium.stdio[3].write(JSON.stringify({ id, method, params, sessionId }) + "\0")
  })
}

export async function withPage(work) {
  const server = serve(process.env.SITE).listen(0, "127.0.0.1")
  await once(server, "listening")
  const address = `http://127.0.0.1:${server.address().port}/`
  const profile = fs.mkdtempSync(path.join(os.tmpdir(), "stencil-"))
  const chromium = spawn(
    process.env.CHROME_PATH ?? process.env.CHROME ?? "chromium",
    ["--headless", "--no-sandbox", "--remote-debugging-pipe", `--user-data-dir=${profile}`],
    { stdio: ["ignore", "ignore", "ignore", "pipe", "pipe"] },
  )

  const call = connect(chromium)
  try {
    const { targetId } = await call("Target.createTarget", { url: "about:blank" })
    const { sessionId } = await call("Target.attachToTarget", { targetId, flatten: true })
    await work(pageAt(address, (method, params) => call(method, params, sessionId)))
  } finally {
    call("Browser.close")
    await once(chromium, "exit")
    server.close()
    fs.rmSync(profile, { recursive: true, force: true, maxRetries: 10 })
  }
}

// Each step returns once the page has been drawn again.
function pageAt(address, call) {
  // Runs a function in the page.
  async function run(code, ...values) {
    const expression = `(${code})(...${JSON.stringify(values)})`
    const { result, exceptionDetails } =
      await call("Runtime.evaluate", { expression, awaitPromise: true, returnByValue: true })
    if (exceptionDetails) throw Error(result.description)
    return result.value
  }

  const drawn = () => run(() => new Promise(done => requestAnimationFrame(() => setTimeout(done))))

  const texts = selector =>
    run(wanted => [...document.querySelectorAll(wanted)].map(each => each.textContent), selector)

  async function waitFor(selector, text) {
    const deadline = Date.now() + 120_000
    while (!(await texts(selector)).some(each => each.includes(text))) {
      if (Date.now() > deadline) throw Error(`The page never said "${text}".`)
      await drawn()
    }
  }

  async function open(drawing) {
    await call("Emulation.setDeviceMetricsOverride",
      { width: 1280, height: 800, deviceScaleFactor: 1, mobile: false })
    await call("Page.navigate", { url: address + "licenses.txt" })
    await run(text => localStorage.setItem("drawing", text), JSON.stringify(drawing))
    await call("Page.navigate", { url: address })
    await waitFor(".stencil-row", "stencil")
    await drawn()
  }

  async function click(name) {
    await run(wanted => {
      [...document.querySelectorAll("button, label")]
        .find(each => (each.ariaLabel ?? each.textContent) === wanted)
        .click()
    }, name)
    await drawn()
  }

  return { open, click, texts, waitFor }
}
