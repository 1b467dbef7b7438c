#!/usr/bin/env node
// Looks at the page in windows of every shape, which would take too long as a page test.
import assert from "node:assert/strict"
import { catchCopies, refuseToStore } from "./support/in_page.mjs"
import { linkToCan, withTab } from "./support/tab.mjs"

// These have each side of every size at which the layout changes.
const widths = [320, 360, 427, 480, 540, 560, 561, 640, 896, 897, 1280, 2560]
const heights = [200, 256, 321, 360, 400, 401, 480, 576, 577, 800, 1440]

// This runs in the page, and lists what's wrong with the shelf and with some controls.
function faults(selector) {
  const { clientWidth, clientHeight, scrollWidth } = document.documentElement, found = []
  const isOnTop = (element, box) =>
    element.contains(document.elementFromPoint(box.x + box.width / 2, box.y + box.height / 2))
  const isInside = box => box.left >= 0 && box.right <= clientWidth && box.top > -1 && box.bottom < clientHeight + 1

  scrollTo(0, 0)
  const shelf = document.querySelector(".frame").getBoundingClientRect()
  if (shelf.width < 200) found.push(`the shelf is ${shelf.width} wide`)
  if (!isInside(shelf)) found.push("the shelf is cut off")
  if (scrollWidth > clientWidth) found.push("the page scrolls sideways")
  for (const control of document.querySelectorAll(selector)) {
    control.scrollIntoView({ block: "nearest", inline: "nearest" })
    const box = control.getBoundingClientRect()
    let isShifted = false
    for (let outer = control.parentElement; outer; outer = outer.parentElement) isShifted ||= outer.scrollLeft !== 0
    if (isShifted || !isInside(box) || !isOnTop(control, box)) {
      found.push(`${control.ariaLabel ?? (control.id || control.textContent)} is out of reach`)
    }
  }
  return found
}

async function tryEveryWindow(tab, selector) {
  await tab.until(`!!document.querySelector("${selector}")`)
  const found = []
  for (const width of widths) {
    for (const height of heights) {
      await tab.resize(width, height)
      const here = await tab.run(faults, selector)
      if (here.length > 0) found.push(`at ${width} by ${height}, ${here.join(", and ")}`)
    }
  }
  assert.deepEqual(found, [])
}

const widestName = "W".repeat(16)

await withTab(async tab => {
  await tab.visit()
  await tab.activate("Record")
  await tab.evaluate(`typeInto("[aria-label=Name]", "${widestName}")`)
  await tab.activate("Tidy up", "Stop", "Save", "Loop", "Play", "Pause")
  await tab.until("document.querySelectorAll('.tunes li, .barn li').length === 2")
  await tryEveryWindow(tab, "main :is(button, input, [role=slider], .mount)")

  await tab.activate("Stop")
  await tab.run(refuseToStore)
  await tab.run(catchCopies)
  await tab.activate("Copy link to Tune 1")
  const linkToTune = (await tab.until("window.copied")).slice(tab.address.length)
  await tab.activate({ css: ".openings input:not(:checked)" }, "Save")
  await tryEveryWindow(tab, "[data-kind=error] button")

  for (const link of [linkToCan(widestName), linkToTune]) {
    await tab.visit(link)
    await tryEveryWindow(tab, "dialog button")
  }
})
