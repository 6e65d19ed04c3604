#!/usr/bin/env node
// While a finger rests on the panel, no other press sews, unpicks or pins. A page test has no pen.
import assert from "node:assert/strict"
import { setTimeout as sleep } from "node:timers/promises"
import { click, drawn, drive, read, run, see, send, visit } from "./chromium.mjs"
import { middleOf, onCloth, press, touch } from "./pointers.mjs"

async function openBareCuff() {
  await visit("/", { asStranger: true })
  await send("Emulation.setTouchEmulationEnabled", { enabled: true, maxTouchPoints: 5 })
  const screen = { width: 1024, height: 768, deviceScaleFactor: 1, mobile: true }
  await send("Emulation.setDeviceMetricsOverride", screen)
  await see("22 diamonds to go")
  await drawn()
}

async function swapPanels() {
  for (const title of ["Collar", "Left cuff"]) {
    await press("mouse", await middleOf(title))
    await see(`${title}0 dead ends`)
  }
}

// The browser takes these over to scroll or zoom, and tells the page that they've been canceled.
async function slide(fingers) {
  await touch("touchStart", ...fingers)
  for (const by of [20, 40]) {
    await touch("touchMove", ...fingers.map(it => ({ ...it, x: it.x + by })))
  }
}

// Each leaves one or both of the fingers on the left cuff.
const landings = {
  "on the open panel": ([finger]) => touch("touchStart", finger),
  "just after a dialog": async ([finger]) => {
    for (const label of ["How to play", "Back to the coat"]) await click(label).then(drawn)
    await touch("touchStart", finger)
  },
  "on a dialog": async ([finger]) => {
    await click("How to play").then(drawn)
    await touch("touchStart", finger)
    await click("Back to the coat")
  },
  "just after a pick": ([finger]) => swapPanels().then(() => touch("touchStart", finger)),
  "before a pick": ([finger]) => touch("touchStart", finger).then(swapPanels),
  "with another, and slid": slide,
  "with another, and slid before a pick": fingers => slide(fingers).then(swapPanels),
}

async function tryEveryPress(landed, land) {
  await openBareCuff()
  const sewn = await onCloth(13.95, 7), bare = await onCloth(12.5, 7.4)
  const fingers = [{ id: 1, ...await onCloth(15.65, 5) }, { id: 2, ...await onCloth(17.5, 9) }]
  for (const place of [sewn, bare]) await press("mouse", place)
  await click("Undo")
  await land(fingers)
  await sleep(600)

  const presses = [["sewing", bare], ["sewing again", bare], ["unpicking", sewn]]
  for (const it of ["Undo", "Redo", "Hint", "Start over"]) presses.push([it, await middleOf(it)])

  // This goes toward the resting finger, or another finger's drag would zoom in on the places.
  presses.push(["a drag", await onCloth(13.5, 11), await onCloth(13.5, 8)])
  const work = () => run(`JSON.stringify([localStorage, !document.querySelector("dialog")])`)
  const before = await work()
  for (const pointer of ["pen", "mouse", "finger"]) {
    for (const [what, from, to] of [...presses, ["pinning", sewn]]) {
      if (what === "pinning") await click("Pins")
      await press(pointer, from, to)
      assert.equal(await work(), before, `${what} by ${pointer} got past one that landed ${landed}`)
    }
    await click("Pins")
  }

  await touch("touchEnd")
  await press("mouse", await onCloth(12.5, 7.4))
  assert.match(await read(".verdict h3"), /20 diamonds/, `nothing sews after one landed ${landed}`)
}

await drive(async () => {
  await openBareCuff()
  const finger = { id: 1, ...await onCloth(15.65, 5) }, seam = await onCloth(13.95, 7)
  await touch("touchStart", finger)
  for (const nth of ["first", "second", "third"]) {
    await press("pen", seam)
    assert.match(await read(".verdict h3"), /22 diamonds/, `the pen's ${nth} press sewed`)
  }
  await touch("touchEnd", finger)
  await press("pen", seam)
  assert.match(await read(".verdict h3"), /21 diamonds/)

  // A finger that's off the panel stops nothing.
  await touch("touchStart", { id: 1, x: 20, y: 20 })
  await press("pen", seam)
  assert.match(await read(".verdict h3"), /22 diamonds/)

  for (const [landed, land] of Object.entries(landings)) await tryEveryPress(landed, land)
})
