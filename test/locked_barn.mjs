#!/usr/bin/env node
// Opens the built page in a browser that refuses to read the barn, which a page test can't set up.
import assert from "node:assert/strict"
import { evaluate, until, withTab } from "./support/chromium.mjs"

const gift = { name: "Gift", parts: { weight: 60, leak: 30, reed: 9, opening: "oval" } }

// This runs in the page.
function refuseDatabases() {
  IDBFactory.prototype.open = () => {
    throw new DOMException("Refused", "SecurityError")
  }
}

await withTab(process.env.SITE, async (command, address) => {
  await command("Page.enable")
  await command("Page.addScriptToEvaluateOnNewDocument", { source: `(${refuseDatabases})()` })
  await command("Page.navigate", { url: `${address}?can=${encodeURIComponent(JSON.stringify(gift))}` })

  const textOf = selector => until(command, `document.querySelector('${selector}')?.textContent`)
  assert.equal(
    await textOf(".barn hgroup small"),
    "This browser wouldn't open the barn, so saved cans may be missing.",
  )
  assert.equal(
    await textOf(".delivery small + p"),
    "This browser wouldn't open the barn, so Buttercup may not be kept.",
  )

  await evaluate(command, "document.querySelector('.delivery .primary').click()")
  assert.match(await textOf("[data-kind=error]"), /^Buttercup couldn't be kept/)
  assert.equal(await textOf(".name-plate"), "Gift")
  assert.equal(await evaluate(command, "document.querySelectorAll('.stall, [data-kind=success]').length"), 0)
})
