#!/usr/bin/env node
// Opens the built page in a browser that refuses to read the barn, which a page test can't set up.
import assert from "node:assert/strict"
import { refuseDatabases } from "./support/in_page.mjs"
import { linkToCan, withTab } from "./support/tab.mjs"

await withTab(async tab => {
  await tab.runOnLoad(refuseDatabases)
  await tab.visit(linkToCan("Gift"))
  assert.equal(
    await tab.textOf(".barn hgroup small"),
    "This browser wouldn't open the barn, so saved cans may be missing.",
  )
  assert.equal(
    await tab.textOf(".offer small + p"),
    "This browser wouldn't open the barn, so Buttercup may not be kept.",
  )

  await tab.activate("Let it in")
  assert.match(await tab.textOf("[data-kind=error]"), /^Buttercup couldn't be kept/)
  assert.equal(await tab.textOf(".name-plate"), "Gift")
  assert.deepEqual(await tab.texts(".stall, [data-kind=success]"), [])
})
