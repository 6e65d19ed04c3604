// Serves the built site and drives it in Chromium, for the scripts beside this file.
import assert from "node:assert/strict"
import { spawn } from "node:child_process"
import { once } from "node:events"
import { existsSync, mkdtempSync, readFileSync } from "node:fs"
import { rm } from "node:fs/promises"
import { createServer } from "node:http"
import { tmpdir } from "node:os"
import { extname, join } from "node:path"
import { setTimeout as sleep } from "node:timers/promises"

const types = { ".html": "text/html", ".js": "text/javascript", ".css": "text/css" }
const waiting = []
let unread = "", browser, session
export let origin, tab

function serve(request, response) {
  const path = new URL(request.url, "http://localhost").pathname
  if (path === "/blank") return response.writeHead(200, { "content-type": "text/html" }).end()
  const file = join(process.env.SITE, path === "/" ? "index.html" : path)
  if (!existsSync(file)) return response.writeHead(404).end()
  response.writeHead(200, { "content-type": types[extname(file)] ?? "" }).end(readFileSync(file))
}

function hear(text) {
  const messages = (unread + text).split("\0")
  unread = messages.pop()
  for (const reply of messages.map(message => JSON.parse(message))) waiting[reply.id - 1]?.(reply)
}

export async function drive(steps) {
  const server = createServer(serve).listen(0, "127.0.0.1")
  await once(server, "listening")
  origin = `http://127.0.0.1:${server.address().port}`

  const profile = mkdtempSync(join(tmpdir(), "harlequin-"))
  browser = spawn(
    process.env.CHROME_PATH || "chromium",
    ["--headless", "--no-sandbox", "--remote-debugging-pipe", `--user-data-dir=${profile}`],
    { stdio: ["ignore", "ignore", "ignore", "pipe", "pipe"], timeout: 240_000 },
  )
  browser.stdio[4].setEncoding("utf8").on("data", hear)
  const closed = once(browser, "exit").finally(() => server.close())
  try {
    await steps()
  } finally {
    browser.kill()
    await closed

    // Chromium's helpers may still be writing there.
    await rm(profile, { recursive: true, force: true, maxRetries: 10 })
  }
}

export async function send(method, params = {}) {
  const reply = await new Promise(resolve => {
    const message = { id: waiting.push(resolve), method, params, sessionId: session }
    browser.stdio[3].write(JSON.stringify(message) + "\0")
  })
  assert.ifError(reply.error ?? reply.result.exceptionDetails)
  return reply.result
}

export async function run(expression) {
  const request = { expression, awaitPromise: true, returnByValue: true }
  return (await send("Runtime.evaluate", request)).result.value
}

// Each visit is in a new tab. A stranger's has nothing saved, which clearing localStorage doesn't
// ensure, since the page keeps a second copy against a crash.
export async function visit(address, { asStranger = false } = {}) {
  session = undefined
  if (tab) await send("Target.closeTarget", tab)
  const context = asStranger ? await send("Target.createBrowserContext") : {}
  tab = await send("Target.createTarget", { url: "about:blank", ...context })
  session = (await send("Target.attachToTarget", { ...tab, flatten: true })).sessionId
  await send("Performance.enable")
  await send("Page.navigate", { url: origin + address })
}

export const drawn = () => run("new Promise(drawn => requestAnimationFrame(() => setTimeout(drawn)))")
export const read = selector => run(`document.querySelector("${selector}").textContent`)

export const click = label => run(`[...document.querySelectorAll("button")]
  .find(button => button.textContent.trim() === "${label}").click()`)

export async function see(words) {
  for (let tries = 0; !(await run(`document.body?.textContent.includes("${words}")`)); tries++) {
    assert(tries < 600, `the page never said "${words}"`)
    await sleep(50)
  }
}
