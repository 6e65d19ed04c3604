#!/usr/bin/env node
// Undo goes back exactly 1,000 moves. A page test would take minutes over so many presses.
import assert from "node:assert/strict"
import { drawn, drive, read, run, see, send, visit } from "./chromium.mjs"
import { middleOf, onCloth } from "./pointers.mjs"

// This doesn't wait for a frame after each click.
async function clickTimes(times, { x, y }) {
  for (let click = 0; click < times; click++) {
    for (const type of ["mousePressed", "mouseReleased"]) {
      await send("Input.dispatchMouseEvent", { type, x, y, button: "left", clickCount: 1 })
    }
  }
  await drawn()
}

const canUndo = () => run(`!document.querySelector(".tools button").disabled`)

await drive(async () => {
  await visit("/")
  await see("22 diamonds to go")
  await drawn()
  await clickTimes(1001, await onCloth(12.5, 7.4))
  assert.match(await read(".verdict h3"), /21 diamonds/)

  const undo = await middleOf("Undo")
  await clickTimes(999, undo)
  assert(await canUndo(), "Undo stopped short of 1,000 moves")
  assert.match(await read(".verdict h3"), /22 diamonds/)
  await clickTimes(1, undo)
  assert(!(await canUndo()), "Undo goes back more than 1,000 moves")
  assert.match(await read(".verdict h3"), /21 diamonds/)
  assert.equal(await read(".tally"), "0 dead ends · 0 hints")
})
