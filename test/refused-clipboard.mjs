#!/usr/bin/env node
// A link that the browser won't copy is shown instead. A page test can't refuse the clipboard.
import assert from "node:assert/strict"
import { click, drive, origin, run, see, visit } from "./chromium.mjs"

await drive(async () => {
  await visit("/?remnant=hard-42")
  await see("Hard remnant 42")
  await run(`navigator.clipboard.writeText = () => Promise.reject(new DOMException("No"))`)
  await click("Copy link")
  await see("copy the link, so here it is")
  assert.equal(await run(`document.querySelector("textarea").value`), `${origin}/?remnant=hard-42`)
  await click("Done")
  await click("Hint")
  await see("1 hint")
})
