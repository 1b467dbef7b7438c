#!/usr/bin/env node
// Opens the built page in a browser that refuses to read the barn, which a page test can't set up.
import assert from "node:assert/strict"
import { setTimeout as sleep } from "node:timers/promises"
import { withTab } from "./support/chromium.mjs"

// This runs in the page.
function refuseDatabases() {
  IDBFactory.prototype.open = () => {
    throw new DOMException("Refused", "SecurityError")
  }
}

await withTab(process.env.SITE, async (command, address) => {
  await command("Page.enable")
  await command("Page.addScriptToEvaluateOnNewDocument", { source: `(${refuseDatabases})()` })
  await command("Page.navigate", { url: address })

  const expression = "document.querySelector('.barn hgroup small')?.textContent"
  const deadline = Date.now() + 40_000
  let note
  while (!note && Date.now() < deadline) {
    await sleep(30)
    note = (await command("Runtime.evaluate", { expression })).result.value
  }

  assert.equal(note, "This browser wouldn't open the barn, so saved cans may be missing.")
})
