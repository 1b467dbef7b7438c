#!/usr/bin/env node
// Looks at the page in windows of every shape, which would take too long as a page test.
import assert from "node:assert/strict"
import { evaluate, press, until, withTab } from "./support/chromium.mjs"

// These have each side of every size at which the layout changes.
const widths = [320, 360, 427, 480, 540, 560, 561, 640, 896, 897, 1280, 2560]
const heights = [200, 256, 321, 360, 400, 401, 480, 576, 577, 800, 1440]

// These run in the page. The first lists what's wrong with the shelf and with some controls.
function faults(selector) {
  const { clientWidth, clientHeight, scrollWidth } = document.documentElement, found = []
  const isOnTop = (element, box) =>
    element.contains(document.elementFromPoint(box.x + box.width / 2, box.y + box.height / 2))
  const isInside = box => box.left >= 0 && box.right <= clientWidth && box.top > -1 && box.bottom < clientHeight + 1

  scrollTo(0, 0)
  const shelf = document.querySelector(".frame").getBoundingClientRect()
  if (shelf.width < 200) found.push(`the shelf is ${shelf.width} wide`)
  if (!isInside(shelf)) found.push("the shelf is cut off")
  if (scrollWidth > clientWidth) found.push("the page scrolls sideways")
  for (const control of document.querySelectorAll(selector)) {
    control.scrollIntoView({ block: "nearest", inline: "nearest" })
    const box = control.getBoundingClientRect()
    let isShifted = false
    for (let outer = control.parentElement; outer; outer = outer.parentElement) isShifted ||= outer.scrollLeft !== 0
    if (isShifted || !isInside(box) || !isOnTop(control, box)) {
      found.push(`${control.ariaLabel ?? (control.id || control.textContent)} is out of reach`)
    }
  }
  return found
}

function giveWidestName() {
  const name = document.querySelector("[aria-label=Name]")
  name.value = "W".repeat(16)
  name.dispatchEvent(new Event("input", { bubbles: true }))
}

function refuseToStore() {
  IDBObjectStore.prototype.put = () => {
    throw new DOMException("Full", "QuotaExceededError")
  }
}

await withTab(process.env.SITE, async (command, address) => {
  async function tryEveryWindow(selector) {
    await until(command, `!!document.querySelector("${selector}")`)
    const found = []
    for (const width of widths) {
      for (const height of heights) {
        await command("Emulation.setDeviceMetricsOverride", { width, height, deviceScaleFactor: 1, mobile: false })
        const here = await evaluate(command, `(${faults})("${selector}")`)
        if (here.length > 0) found.push(`at ${width} by ${height}, ${here.join(", and ")}`)
      }
    }
    assert.deepEqual(found, [])
  }

  await command("Page.navigate", { url: address })
  await press(command, "Record")
  await evaluate(command, `(${giveWidestName})()`)
  for (const label of ["Tidy up", "Stop", "Save", "Loop", "Play", "Pause"]) await press(command, label)
  await until(command, "document.querySelectorAll('.tunes li, .barn li').length === 2")
  await tryEveryWindow("main :is(button, input, [role=slider], .mount)")

  await press(command, "Stop")
  await evaluate(command, `(${refuseToStore})(), navigator.clipboard.writeText = async text => { window.copied = text }`)
  await press(command, "Copy link to Tune 1")
  const link = await until(command, "window.copied")
  await evaluate(command, "document.querySelector('.openings input:not(:checked)').click()")
  await press(command, "Save")
  await tryEveryWindow("[data-kind=error] button")

  const gift = { name: "W".repeat(16), parts: { weight: 60, leak: 30, reed: 9, opening: "oval" } }
  for (const url of [`${address}?can=${encodeURIComponent(JSON.stringify(gift))}`, link]) {
    await command("Page.navigate", { url })
    await until(command, `location.href === "${url}"`)
    await tryEveryWindow("dialog button")
  }
})
