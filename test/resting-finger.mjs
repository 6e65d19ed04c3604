#!/usr/bin/env node
// While a finger rests on the panel, no other press sews, unpicks or pins. A page test has no pen.
import assert from "node:assert/strict"
import { drive, run, see, send, visit } from "./chromium.mjs"

async function openBareCuff() {
  await visit("/blank")
  await see("")
  await run("localStorage.clear()")
  await visit("/")
  await send("Emulation.setTouchEmulationEnabled", { enabled: true, maxTouchPoints: 5 })
  const screen = { width: 1024, height: 768, deviceScaleFactor: 1, mobile: true }
  await send("Emulation.setDeviceMetricsOverride", screen)
  await see("22 diamonds to go")
}

// Row 12.5 is halfway down row 12, and column 7.5 is on the side between columns 7 and 8.
const onCloth = (row, column) => run(`new DOMPoint(${column * 20}, ${row * 34.641})
  .matrixTransform(document.querySelector("#board").getScreenCTM()).toJSON()`)

const drawn = () => run("new Promise(drawn => requestAnimationFrame(() => setTimeout(drawn)))")
const read = selector => run(`document.querySelector("${selector}").textContent`)

// Each of these types acts on just the fingers that are listed.
async function touch(type, ...fingers) {
  const touchPoints = fingers.map(({ id, x, y }) => ({ id, x, y }))
  await send("Input.dispatchTouchEvent", { type, touchPoints })
  await drawn()
}

async function press(pointerType, { x, y }) {
  for (const type of ["mouseMoved", "mousePressed", "mouseReleased"]) {
    const button = type === "mouseMoved" ? "none" : "left"
    await send("Input.dispatchMouseEvent", { type, x, y, pointerType, button, clickCount: 1 })
  }
  await drawn()
}

await drive(async () => {
  await openBareCuff()
  const finger = { id: 1, ...await onCloth(15.65, 5) }, seam = await onCloth(13.95, 7)
  await touch("touchStart", finger)
  for (const nth of ["first", "second", "third"]) {
    await press("pen", seam)
    assert.match(await read(".verdict h3"), /22 diamonds/, `the pen's ${nth} press sewed`)
  }
  await touch("touchEnd", finger)
  await press("pen", seam)
  assert.match(await read(".verdict h3"), /21 diamonds/)
})
