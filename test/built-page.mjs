#!/usr/bin/env node
// Drives the built site in Chromium, for what a page test can't do: time a well-filled box, and
// refuse the clipboard. Times are the page's own processor time, so a busy machine adds little.
import assert from "node:assert/strict"
import { execFileSync, spawn } from "node:child_process"
import { once } from "node:events"
import { existsSync, mkdtempSync, readFileSync, rmSync } from "node:fs"
import { createServer } from "node:http"
import { tmpdir } from "node:os"
import { extname, join } from "node:path"
import { setTimeout as sleep } from "node:timers/promises"

function worksIn(box) {
  const command = ["eval", "-v", "site/src/rules/box.stet", `json.encode(${box})`]
  const printed = execFileSync("stet", command, { maxBuffer: 1 << 24 })
  return JSON.parse(String(printed).split("`")[1]).works
}

const allFinished = worksIn("box_with(Grade.all.flat_map(grade => grade.remnants()))")
const pinnedMuddle = worksIn("box_with_pinned_muddle(hard(42))")

const types = { ".html": "text/html", ".js": "text/javascript", ".css": "text/css" }
const server = createServer((request, response) => {
  const path = new URL(request.url, "http://localhost").pathname
  const file = join(process.env.SITE, path === "/" ? "index.html" : path)
  if (!existsSync(file)) return response.writeHead(404).end()
  response.writeHead(200, { "content-type": types[extname(file)] ?? "" }).end(readFileSync(file))
}).listen(0, "127.0.0.1")
await once(server, "listening")
const origin = `http://127.0.0.1:${server.address().port}`

const profile = mkdtempSync(join(tmpdir(), "harlequin-"))
const browser = spawn(
  process.env.CHROME_PATH || "chromium",
  ["--headless", "--no-sandbox", "--remote-debugging-pipe", `--user-data-dir=${profile}`],
  { stdio: ["ignore", "ignore", "ignore", "pipe", "pipe"], timeout: 240_000 },
)
const closed = once(browser, "exit").finally(() => server.close())

const waiting = []
let unread = "", tab, session, startMs
browser.stdio[4].setEncoding("utf8").on("data", text => {
  const messages = (unread + text).split("\0")
  unread = messages.pop()
  for (const reply of messages.map(message => JSON.parse(message))) waiting[reply.id - 1]?.(reply)
})

async function send(method, params = {}) {
  const reply = await new Promise(resolve => {
    const message = { id: waiting.push(resolve), method, params, sessionId: session }
    browser.stdio[3].write(JSON.stringify(message) + "\0")
  })
  assert.ifError(reply.error ?? reply.result.exceptionDetails)
  return reply.result
}

async function run(expression) {
  return (await send("Runtime.evaluate", { expression, awaitPromise: true })).result.value
}

// Each visit is in a new tab, whose time is counted from nothing.
async function visit(address) {
  session = undefined
  if (tab) await send("Target.closeTarget", tab)
  tab = await send("Target.createTarget", { url: "about:blank" })
  session = (await send("Target.attachToTarget", { ...tab, flatten: true })).sessionId
  await send("Performance.enable")
  await send("Page.navigate", { url: origin + address })
  startMs = 0
}

const click = label => run(`[...document.querySelectorAll("button")]
  .find(button => button.textContent.trim() === "${label}").click()`)

async function see(words) {
  for (let tries = 0; !(await run(`document.body?.textContent.includes("${words}")`)); tries++) {
    assert(tries < 600, `the page never said "${words}"`)
    await sleep(50)
  }
}

async function busyMs() {
  const { metrics } = await send("Performance.getMetrics")
  return 1000 * metrics.find(metric => metric.name === "ThreadTime").value
}

async function within(limitMs, what, step, words) {
  startMs = await busyMs()
  await step()
  await see(words)
  await run("new Promise(drawn => requestAnimationFrame(() => setTimeout(drawn)))")
  const taken = Math.round((await busyMs()) - startMs)
  console.log(`  ${what}: ${taken} ms`)
  assert(0 <= taken && taken <= limitMs, `${what} took ${taken} ms, and may take ${limitMs}`)
}

const store = works => run(`localStorage.setItem(
  Object.keys(localStorage).find(key => key.endsWith("harlequin-remnants")),
  ${JSON.stringify(JSON.stringify({ works }))})`)

// The ticket's limits are for 200 remnants. `patience` stretches them for a box that's fuller.
async function timeWith(works, patience) {
  console.log(`With ${works.length} finished:`)
  await store(works)
  const second = 1000 * patience
  const hard = works.filter(([remnant]) => remnant.grade === "hard").length
  await within(second, "the coat", () => visit("/"), "Left cuff0 dead ends")
  await within(second, "the box", () => click("Remnants"), `${hard} finished`)
  await within(second, "a surprise", async () => {
    await run(`document.querySelector("[aria-label=Hard]").click()`)
    await click("Surprise me")
  }, "Copy link")
  await within(second, "ten moves", async () => {
    for (let move = 0; move < 10; move++) await click("Hint")
  }, "10 hints")
  await within(second, "a finished one", () => visit("/?remnant=hard-1"), `remnant ${hard + 1}`)
}

try {
  await visit("/?remnant=hard-42")
  await see("Hard remnant 42")
  await run(`navigator.clipboard.writeText = () => Promise.reject(new DOMException("No"))`)
  await click("Copy link")
  await see("copy the link, so here it is")
  assert.equal(await run(`document.querySelector("textarea").value`), `${origin}/?remnant=hard-42`)
  await click("Done")

  await click("Hint")
  await see("1 hint")
  await timeWith(allFinished.filter(([it]) => it.grade === "hard" && it.number <= 200), 1)
  await timeWith(allFinished.slice(0, -1), 10)

  console.log("And with every diamond pinned, which is the largest save:")
  const allPinned = allFinished.map(([it, work]) => [it, { ...work, pins: work.diamonds }])
  await timeWith(allPinned.slice(0, -1), 10)
  await visit("/?remnant=hard-999")
  await see("10 hints")

  console.log("With a hard remnant that's sewn at random and all pinned:")
  await store(pinnedMuddle)
  await visit("/?remnant=hard-42")
  await see("Dead end")
  await within(1000, "the question", () => click("Hint"), "Keep my pins")
  const agree = () => run(`document.querySelector("dialog button:last-of-type").click()`)
  await within(1000, "the hint", agree, "1 hint")
} finally {
  browser.kill()
  await closed
  rmSync(profile, { recursive: true, force: true, maxRetries: 10 })
}
