#!/usr/bin/env node
// No move shifts the cloth or the tools, at any width. The page is put in a frame, which can take a
// thousand widths far sooner than a page test's window can.
import assert from "node:assert/strict"
import { drive, run, see, send, visit } from "./chromium.mjs"

// This runs in the browser, and gives the first width at which anything shifted or didn't fit.
async function firstFault({ address, piece, height }) {
  const frame = document.body.appendChild(document.createElement("iframe"))
  frame.style = `position: fixed; border: 0; height: ${height}px`
  const all = selector => [...frame.contentDocument.querySelectorAll(selector)]
  const says = words => all("main")[0]?.textContent.includes(words)
  const tick = () => new Promise(done => setTimeout(done))
  const click = label => all("button").find(it => it.textContent.trim() === label).click()
  const press = key => all("#board")[0].dispatchEvent(
    new frame.contentWindow.KeyboardEvent("keydown", { key, bubbles: true }))

  async function until(words, step) {
    for (let tries = 0; !says(words); tries++) {
      if (tries === 2000) throw new Error(`the page never said "${words}"`)
      step?.()
      await tick()
    }
  }

  async function load() {
    frame.src = address
    await new Promise(done => frame.onload = done)
    await until("Undo")

    // What's drawn in a picture can't move anything, and takes most of the time to lay out.
    const sheet = new frame.contentWindow.CSSStyleSheet()
    sheet.replaceSync("svg * { display: none }")
    frame.contentDocument.adoptedStyleSheets.push(sheet)
  }

  async function setCounts(deadEnds, hints) {
    for (const [key, saved] of Object.entries(localStorage)) {
      localStorage.setItem(key, saved
        .replace(/"dead_ends":\d+/, `"dead_ends":${deadEnds}`)
        .replace(/"hints":\d+/, `"hints":${hints}`))
    }
    await load()
    await until(`${deadEnds} dead end`)
  }

  await load()
  if (piece) await until(piece, () => all(`[aria-label="${piece}"]`)[0].dispatchEvent(
    new frame.contentWindow.MouseEvent("click", { bubbles: true })))

  const moves = {
    "no move": () => {},
    "a dead end": () =>
      until("Dead end", () => ["ArrowRight", "ArrowDown", "Enter"].forEach(press)),
    "a hint": () => until("1 hint", () => click("Hint")),
    "the largest counts": () => setCounts(999, 999),
    "the last diamond": async () => {
      await setCounts(10, 100)
      await until("Finished", () => click("Hint"))
      await until("Tilt it", () => click("Lay it flat"))
      click("Pins")
      await tick()
    },
  }

  // Past the last of these widths, there's room to spare for everything.
  const places = []
  for (const [name, move] of Object.entries(moves)) {
    await move()
    for (let width = 320; width <= 1300; width++) {
      frame.style.width = `${width}px`
      frame.contentWindow.scrollTo(0, 0)
      const boxes = all(".stage, .tools button").map(it => it.getBoundingClientRect())
      const now = JSON.stringify(boxes.map(box => [box.x, box.y, box.width, box.height]))
      if (now !== (places[width] ??= now)) return `${name} shifted things at ${width} wide`
      if (all("html, .bench, hgroup, .tally").some(it => it.scrollWidth > it.clientWidth)) {
        return `after ${name}, something didn't fit at ${width} wide`
      }
    }
  }
}

// These have the shortest title, the coat's longest, and the longest of all with its extra tool.
const benches = [
  { address: "/", piece: "Collar", height: 800, hasTouch: false },
  { address: "/", piece: "Right sleeve", height: 800, hasTouch: true },
  { address: "/", piece: "Right sleeve", height: 360, hasTouch: true },
  { address: "/?remnant=medium-998", height: 800, hasTouch: false },
]

await drive(async () => {
  const faults = []
  for (const bench of benches) {
    await visit("/blank", { asStranger: true })
    await see("")
    await send("Emulation.setTouchEmulationEnabled", { enabled: bench.hasTouch })
    await send("Emulation.setScrollbarsHidden", { hidden: bench.hasTouch })
    const fault = await run(`(${firstFault})(${JSON.stringify(bench)})`)
    if (fault) faults.push(`${fault}, with ${JSON.stringify(bench)}`)
  }

  assert.deepEqual(faults, [])
})
