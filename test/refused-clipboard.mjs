#!/usr/bin/env node
// A link that the browser won't copy is shown instead. A page test can't refuse the clipboard.
import assert from "node:assert/strict"
import { setTimeout as sleep } from "node:timers/promises"
import { click, drawn, drive, origin, read, run, see, visit } from "./chromium.mjs"
import { onCloth, press } from "./pointers.mjs"

async function showLink(name, title) {
  await visit(`/?remnant=${name}`)
  await see(title)
  await run(`navigator.clipboard.writeText = () => Promise.reject(new DOMException("No"))`)
  await click("Copy link")
  await see("copy the link, so here it is")
  assert.equal(await run(`document.querySelector("textarea").value`), `${origin}/?remnant=${name}`)
}

await drive(async () => {
  await showLink("hard-42", "Hard remnant 42")
  await click("Done")
  await click("Hint")
  await see("1 hint")

  // As after any dialog, the cloth ignores a press at once, but not one a second later.
  await showLink("easy-1", "Easy remnant 1")
  const seam = await onCloth(4.95, 16)
  await click("Done").then(drawn)
  assert(await run(`!document.querySelector("dialog")`), "the dialog is still open")
  await press("mouse", seam)
  assert.match(await read(".verdict h3"), /30 diamonds/)
  await sleep(1000)
  await press("mouse", seam)
  assert.match(await read(".verdict h3"), /29 diamonds/)
})
