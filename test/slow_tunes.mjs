#!/usr/bin/env node
// Changes tunes while they're still being written, and records one in a browser that has no
// database. A page test can set up neither.
import assert from "node:assert/strict"
import { evaluate, until, withTab } from "./support/chromium.mjs"

// These run in the page. They only yield to the page's own code, so no write can finish meanwhile.
function addHands() {
  const settle = async () => { for (let turn = 0; turn < 100; turn++) await null }
  window.press = async (...labels) => {
    for (const label of labels) {
      [...document.querySelectorAll("button")].find(it => (it.ariaLabel ?? it.textContent) === label).click()
      await settle()
    }
  }
  window.record = () => press("Record", "Tidy up", "Stop")
  window.rename = async name => {
    const field = document.querySelector(".tunes input")
    field.value = name
    field.dispatchEvent(new Event("input", { bubbles: true }))
    await settle()
  }
  window.mayLeave = () => dispatchEvent(new Event("beforeunload", { cancelable: true }))
}

async function changeInMidWrite() {
  await record()
  await rename("Renamed")
  await record()
  await press("Remove Tune 1", "Bring back")
  await record()
  await press("Remove Tune 2")
  return mayLeave()
}

function refuseDatabases() {
  IDBFactory.prototype.open = () => {
    throw new DOMException("Refused", "SecurityError")
  }
}

await withTab(process.env.SITE, async (command, address) => {
  const add = script => command("Page.addScriptToEvaluateOnNewDocument", { source: `(${script})()` })
  const visit = async (name, selector) => {
    await command("Page.navigate", { url: `${address}?${name}` })
    return until(command, `location.search === "?${name}" && document.querySelector("${selector}")?.textContent`)
  }
  const listed = "[...document.querySelectorAll('.tunes input')].map(it => it.value)"

  await command("Page.enable")
  await add(addHands)
  await visit("first", ".tunes hgroup small")
  assert.equal(await evaluate(command, `(${changeInMidWrite})()`), false, "the tab can close too soon")
  await until(command, "mayLeave()")
  await visit("again", ".tunes li")
  assert.deepEqual(await evaluate(command, listed), ["Tune 1", "Renamed"])

  await add(refuseDatabases)
  assert.match(await visit("locked", ".tunes hgroup small"), /wouldn't open the list/)
  await evaluate(command, "record()")
  assert.match(await until(command, "document.querySelector('[data-kind=error]')?.textContent"), /^Tune 1 couldn't be kept/)
  assert.deepEqual(await evaluate(command, listed), ["Tune 1"])
})
