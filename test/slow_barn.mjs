#!/usr/bin/env node
// Saves and replaces cans while the barn is still being read or written, which a page test can't set up.
import assert from "node:assert/strict"
import { withTab } from "./support/tab.mjs"

// These two run in the page. The first stalls the barn's database until `openBarn` is called.
function stallDatabases() {
  const opened = new Promise(resolve => { window.openBarn = resolve })
  const open = IDBFactory.prototype.open
  IDBFactory.prototype.open = function (...args) {
    const request = open.apply(this, args)
    request.addEventListener("success", event => {
      event.stopImmediatePropagation()
      opened.then(() => request.dispatchEvent(new Event("success")))
    }, { once: true })
    return request
  }
}

// Cans used to be saved under random ids, and those can only be found by reading the barn.
function useRandomId() {
  const put = IDBObjectStore.prototype.put, key = `barn/${crypto.randomUUID()}`
  IDBObjectStore.prototype.put = function (record) {
    window.hasUsedRandomId = true
    return put.call(this, { ...record, key })
  }
}

await withTab(async tab => {
  const inBarn = () => tab.texts(".stall b")
  await tab.visit()
  await tab.activate("Work on Dolly")
  await tab.run(useRandomId)
  await tab.activate("Save")
  await tab.until("window.hasUsedRandomId && mayLeave()")

  await tab.runOnLoad(stallDatabases)
  await tab.visit()
  await tab.activate("Surprise me", "Undo", "Surprise me", "Work on Dolly", "Surprise me")
  assert.equal(await tab.evaluate("mayLeave()"), false, "the tab can close before the can is stored")
  assert.deepEqual(await tab.texts("[data-kind=success]"), [])

  await tab.evaluate("openBarn()")
  await tab.until("mayLeave()")
  assert.deepEqual(await inBarn(), ["Buttercup", "Dolly"])

  await tab.visit()
  await tab.activate("Work on Zorp", "Save", "Save")
  assert.equal(await tab.evaluate("mayLeave()"), false, "the tab can close before Zorp is saved")
  assert.deepEqual(await inBarn(), [])

  await tab.evaluate("openBarn()")
  await tab.until("mayLeave()")
  assert.deepEqual(await inBarn(), ["Buttercup", "Dolly", "Zorp"])
})
