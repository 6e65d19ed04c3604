#!/usr/bin/env node
// The page stays quick with a well-filled box of remnants. Times are the page's own processor time,
// so a busy machine adds little.
import assert from "node:assert/strict"
import { execFileSync } from "node:child_process"
import { click, drawn, drive, run, see, send, tab, visit } from "./chromium.mjs"

function worksIn(box) {
  const command = ["eval", "-v", "site/src/rules/box.stet", `json.encode(${box})`]
  const printed = execFileSync("stet", command, { maxBuffer: 1 << 24 })
  return JSON.parse(String(printed).split("`")[1]).works
}

const allFinished = worksIn("box_with(Grade.all.flat_map(grade => grade.remnants()))")
const pinnedMuddle = worksIn("box_with_pinned_muddle(hard(42))")

async function busyMs() {
  const { metrics } = await send("Performance.getMetrics")
  return 1000 * metrics.find(metric => metric.name === "ThreadTime").value
}

// If the step opens a new tab, that one's time is counted from nothing.
async function within(limitMs, what, step, words) {
  const firstTab = tab, startMs = await busyMs()
  await step()
  await see(words)
  await drawn()
  const taken = Math.round((await busyMs()) - (tab === firstTab ? startMs : 0))
  console.log(`  ${what}: ${taken} ms`)
  assert(0 <= taken && taken <= limitMs, `${what} took ${taken} ms, and may take ${limitMs}`)
}

const store = works => run(`localStorage.setItem(
  Object.keys(localStorage).find(key => key.endsWith("harlequin-remnants")),
  ${JSON.stringify(JSON.stringify({ works }))})`)

// With 200 finished remnants saved, each of these steps takes at most a second. `patience`
// stretches that for a box that's fuller.
async function timeWith(works, patience) {
  console.log(`With ${works.length} finished:`)
  await store(works)
  const second = 1000 * patience
  const hard = works.filter(([remnant]) => remnant.grade === "hard").length
  await within(second, "the coat", () => visit("/"), "Left cuff0 dead ends")
  await within(second, "the box", () => click("Remnants"), `${hard} finished`)
  await within(second, "a surprise", async () => {
    await run(`document.querySelector("[aria-label=Hard]").click()`)
    await click("Surprise me")
  }, "Copy link")
  await within(second, "ten moves", async () => {
    for (let move = 0; move < 10; move++) await click("Hint")
  }, "10 hints")
  await within(second, "a finished one", () => visit("/?remnant=hard-1"), `remnant ${hard + 1}`)
}

await drive(async () => {
  await visit("/?remnant=hard-42")
  await see("Hard remnant 42")
  await click("Hint")
  await see("1 hint")
  await timeWith(allFinished.filter(([it]) => it.grade === "hard" && it.number <= 200), 1)
  await timeWith(allFinished.slice(0, -1), 10)

  console.log("And with every diamond pinned, which is the largest save:")
  const allPinned = allFinished.map(([it, work]) => [it, { ...work, pins: work.diamonds }])
  await timeWith(allPinned.slice(0, -1), 10)
  await visit("/?remnant=hard-999")
  await see("10 hints")

  console.log("With a hard remnant that's sewn at random and all pinned:")
  await store(pinnedMuddle)
  await visit("/?remnant=hard-42")
  await see("Dead end")
  await within(1000, "the question", () => click("Hint"), "Keep my pins")
  const agree = () => run(`document.querySelector("dialog button:last-of-type").click()`)
  await within(1000, "the hint", agree, "1 hint")
})
