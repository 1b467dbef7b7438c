#!/usr/bin/env node
// Saves and replaces cans while the barn is still being read or written, which a page test can't set up.
import assert from "node:assert/strict"
import { evaluate, until, withTab } from "./support/chromium.mjs"

// These three run in the page. The first stalls the barn's database until `openBarn` is called.
function stallDatabases() {
  const opened = new Promise(resolve => { window.openBarn = resolve })
  const open = IDBFactory.prototype.open
  IDBFactory.prototype.open = function (...args) {
    const request = open.apply(this, args)
    request.addEventListener("success", event => {
      event.stopImmediatePropagation()
      opened.then(() => request.dispatchEvent(new Event("success")))
    }, { once: true })
    return request
  }
}

function press(label) {
  const buttons = [...document.querySelectorAll("button, [role=button]")]
  const button = buttons.find(it => (it.ariaLabel ?? it.textContent) === label)
  button?.dispatchEvent(new MouseEvent("click", { bubbles: true }))
  return button !== undefined
}

// Cans used to be saved under random ids, and those can only be found by reading the barn.
function useRandomId() {
  const put = IDBObjectStore.prototype.put, key = `barn/${crypto.randomUUID()}`
  IDBObjectStore.prototype.put = function (record) {
    window.hasUsedRandomId = true
    return put.call(this, { ...record, key })
  }
}

const mayLeave = "dispatchEvent(new Event('beforeunload', { cancelable: true }))"
const inBarn = "[...document.querySelectorAll('.stall b')].map(it => it.textContent)"

await withTab(process.env.SITE, async (command, address) => {
  const click = label => until(command, `(${press})(${JSON.stringify(label)})`)
  await command("Page.enable")
  await command("Page.navigate", { url: address })
  await click("Work on Dolly")
  await evaluate(command, `(${useRandomId})()`)
  await click("Save")
  await until(command, `window.hasUsedRandomId && ${mayLeave}`)

  await command("Page.addScriptToEvaluateOnNewDocument", { source: `(${stallDatabases})()` })
  await command("Page.navigate", { url: address })
  await until(command, "'openBarn' in window")

  for (const label of ["Surprise me", "Undo", "Surprise me", "Work on Dolly", "Surprise me"]) await click(label)
  assert.equal(await evaluate(command, mayLeave), false, "the tab can close before the can is stored")
  assert.equal(await evaluate(command, "document.querySelector('[data-kind=success]')"), null)

  await evaluate(command, "openBarn()")
  await until(command, mayLeave)
  assert.deepEqual(await evaluate(command, inBarn), ["Buttercup", "Dolly"])

  await command("Page.navigate", { url: `${address}?again` })
  await until(command, "location.search && 'openBarn' in window")
  for (const label of ["Work on Zorp", "Save", "Save"]) await click(label)
  assert.equal(await evaluate(command, mayLeave), false, "the tab can close before Zorp is saved")
  assert.deepEqual(await evaluate(command, inBarn), [])

  await evaluate(command, "openBarn()")
  await until(command, mayLeave)
  assert.deepEqual(await evaluate(command, inBarn), ["Buttercup", "Dolly", "Zorp"])
})
