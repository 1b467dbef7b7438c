#!/usr/bin/env node
// Scrolls a phone's page from every control that's on it, and checks that nothing else happens. It
// also touches the page while it's moving, which a page test can't.
import assert from "node:assert/strict"
import { withTab } from "./support/tab.mjs"

const controls = "main :is(button, input):not(.toast *)"
const reed = "[aria-label=Reed]"
const reedsValue = `document.querySelector("${reed}").value`

// These three run in the page. The first gives all that a touch could change.
function settings() {
  const all = selector => [...document.querySelectorAll(selector)]
  return {
    shelf: { ...localStorage },
    fields: all("input").map(it => [it.value, it.checked]),
    buttons: all("button").map(it => [it.disabled, it.ariaPressed]),
    words: all(".reading, .tilt, .readout, .stall").map(it => it.textContent),
  }
}

// A point near the control's left end, once it's in view and the page is still.
async function reach(selector, at = 0) {
  const control = document.querySelectorAll(selector)[at]
  control.scrollIntoView({ block: "center", behavior: "instant" })
  await waitUntilDrawn()
  const box = control.getBoundingClientRect()
  const [x, y] = [box.x + 0.2 * box.width, box.y + box.height / 2]
  if (!control.contains(document.elementFromPoint(x, y))) return undefined
  return { x, y, top: scrollY, name: control.ariaLabel ?? (control.id || control.textContent) }
}

// The same, in the part of a pinched page that's on the screen.
function reachOnPinchedPage(selector) {
  const box = document.querySelector(selector).getBoundingClientRect()
  const { offsetLeft, offsetTop, pageTop } = visualViewport
  return { x: Math.max(box.x - offsetLeft, 0) + 20, y: box.y + 12 - offsetTop, top: pageTop }
}

// Each is a finger's path, in pixels to the right and up or down.
const swipes = {
  straight: [[0, 20], [0, 60]],
  slanting: [[18, 20], [54, 60]],
  "wobbly at first": [[5, 0], [5, 20], [5, 60]],
  "bent sideways": [[0, 20], [0, 60], [120, 60]],
}

async function swipesFromEveryControlOnlyScroll(tab) {
  const untouched = await tab.run(settings)
  const count = (await tab.texts(controls)).length
  assert(count > 30)
  for (let at = 0; at < count; at++) {
    for (const [shape, path] of Object.entries(swipes)) {
      const { x, y, top, name } = await tab.run(reach, controls, at)
      const way = top > 0 ? 1 : -1
      await tab.touch("touchStart", [{ x, y }])
      for (const [right, far] of path) await tab.touch("touchMove", [{ x: x + right, y: y + way * far }])
      await tab.until(`scrollY !== ${top}`)
      await tab.touch("touchEnd", [], 0.1)
      assert.deepEqual(await tab.run(settings), untouched, `a swipe from ${name} that's ${shape} changed something`)
    }
  }
}

async function secondFingerInMidScrollSetsNothing(tab) {
  const untouched = await tab.run(settings)
  const { x, y, top } = await tab.run(reach, reed)
  const first = { id: 1, x: x + 150, y: y + 100 }
  await tab.touch("touchStart", [{ ...first, y: y + 40 }])
  for (const down of [70, 100]) await tab.touch("touchMove", [{ ...first, y: y + down }])
  await tab.until(`scrollY !== ${top}`)
  const second = { id: 2, x, y: (await tab.boxOf({ css: reed })).y + 12 }
  await tab.touch("touchStart", [first, second])
  await tab.touch("touchEnd", [second])
  await tab.touch("touchEnd", [], 0.1)
  assert.deepEqual(await tab.run(settings), untouched, "a finger that landed in the middle of a scroll changed something")
}

// A browser gives a slider the touches that just miss it, and those aren't taken for scrolls.
async function nearMissStillWorksASlider(tab) {
  const knob = await tab.run(reach, reed)
  const miss = { x: knob.x, y: knob.y + 17, radiusX: 10, radiusY: 10 }
  await tab.touch("touchStart", [miss])
  await tab.touch("touchEnd", [])
  await tab.until(`${reedsValue} < 12`)
  await tab.touch("touchStart", [miss])
  for (const right of [20, 230]) await tab.touch("touchMove", [{ ...miss, x: miss.x + right }])
  await tab.until(`${reedsValue} > 35`)
  await tab.touch("touchEnd", [], 0.1)
}

// There, a scroll can be shorter than a tap's wobble. This leaves the page pinched.
async function shortScrollOnAPinchedPageIsNoTap(tab) {
  await tab.evaluate("document.documentElement.style.scrollPadding = '0'")
  await tab.command("Emulation.setPageScaleFactor", { pageScaleFactor: 4 })
  await tab.run(reach, reed)
  const { x, y, top } = await tab.run(reachOnPinchedPage, reed)
  const before = await tab.evaluate(reedsValue)
  await tab.touch("touchStart", [{ x, y }])
  for (const down of [4.5, 5, 6]) await tab.touch("touchMove", [{ x, y: y + down }])
  await tab.until(`visualViewport.pageTop !== ${top}`)
  await tab.touch("touchEnd", [], 0.1)
  assert.equal(await tab.evaluate(reedsValue), before)
}

// The page has a tune and a saved can, and is waiting for a move to record.
function checkOnPhone(width, height) {
  return withTab(async tab => {
    await tab.becomePhone(width, height)
    await tab.visit()
    await tab.activate("Record", "Tidy up", "Stop", "Save")
    await tab.until("document.querySelectorAll('.tunes li, .barn li').length === 2")
    await tab.activate("Record")
    await swipesFromEveryControlOnlyScroll(tab)
    await secondFingerInMidScrollSetsNothing(tab)
    await nearMissStillWorksASlider(tab)
    await shortScrollOnAPinchedPageIsNoTap(tab)
  })
}

await Promise.all([checkOnPhone(390, 844), checkOnPhone(844, 390)])
