#!/usr/bin/env node
// Changes tunes while they're still being written, and records one in a browser that has no
// database. A page test can set up neither.
import assert from "node:assert/strict"
import { refuseDatabases } from "./support/in_page.mjs"
import { withTab } from "./support/tab.mjs"

// This runs in the page. It only yields to the page's own code, so no write can finish meanwhile.
async function changeInMidWrite() {
  const record = ["Record", "Tidy up", "Stop"]
  const settle = async () => { for (let turn = 0; turn < 100; turn++) await null }
  async function activateInMidWrite(...labels) {
    for (const label of labels) {
      activate(label)
      await settle()
    }
  }

  await activateInMidWrite(...record)
  typeInto(".tunes input", "Renamed")
  await settle()
  await activateInMidWrite(...record, "Remove Tune 1", "Bring back", ...record, "Remove Tune 2")
  return mayLeave()
}

await withTab(async tab => {
  const titles = () => tab.evaluate("[...document.querySelectorAll('.tunes input')].map(it => it.value)")

  await tab.visit()
  assert.equal(await tab.textOf(".tunes hgroup small"), "The tunes that you record will be here.")
  assert.equal(await tab.run(changeInMidWrite), false, "the tab can close too soon")
  await tab.until("mayLeave()")
  await tab.visit()
  await tab.until("!!document.querySelector('.tunes li')")
  assert.deepEqual(await titles(), ["Tune 1", "Renamed"])

  await tab.runOnLoad(refuseDatabases)
  await tab.visit()
  assert.equal(await tab.textOf(".tunes hgroup small"), "This browser wouldn't open the list, so tunes may be missing.")
  await tab.activate("Record", "Tidy up", "Stop")
  assert.match(await tab.textOf("[data-kind=error]"), /^Tune 1 couldn't be kept/)
  assert.deepEqual(await titles(), ["Tune 1"])
})
