#!/usr/bin/env node
// Counts the shelf's frames with empty lists, and then with 100 tunes and 100 cans in the barn.
import assert from "node:assert/strict"
import { withTab } from "./support/tab.mjs"

// Each screen, with each panel that could be in view beside the shelf.
const places = [
  { width: 1280, height: 800, panel: ".panel", seconds: 3 },
  { width: 1280, height: 800, panel: ".tunes", seconds: 1.5 },
  { width: 1280, height: 800, panel: ".barn", seconds: 1.5 },
  { width: 390, height: 844, panel: ".panel", seconds: 1.5 },
  { width: 390, height: 844, panel: ".tunes", seconds: 1.5 },
  { width: 390, height: 844, panel: ".barn", seconds: 1.5 },
]

// These run in the page. The first gives each tune and each saved can a name of its own.
async function keepAHundred() {
  for (let count = 1; count <= 100; count++) {
    typeInto("[aria-label=Name]", `Can ${count}`)
    for (const label of ["Save", "Record", "Flip", "Stop"]) {
      await new Promise(resolve => setTimeout(resolve))
      activate(label)
    }
  }
}

async function countFrames(seconds) {
  let count = 0
  for (const end = performance.now() + 1000 * seconds; performance.now() < end; count++) {
    await new Promise(requestAnimationFrame)
  }
  return count
}

await withTab(async tab => {
  async function rock({ width, height, panel, seconds }) {
    await tab.resize(width, height)
    await tab.activate("Rock")
    await tab.evaluate(`document.querySelector("${panel}").scrollIntoView()`)
    const frames = await tab.run(countFrames, seconds)
    await tab.activate("Tidy up")
    return frames
  }

  await tab.visit()
  const withNone = []
  for (const place of places) withNone.push(await rock(place))
  await tab.run(keepAHundred)
  await tab.until("document.querySelectorAll('.tunes li, .barn li').length === 200")

  // Other tests share the machine, and can slow any one count.
  for (const [at, place] of places.entries()) {
    const counts = [], keepsUp = () => counts.at(-1) >= 0.8 * withNone[at]
    while (counts.length < 15 && !keepsUp()) counts.push(await rock(place))
    assert(keepsUp(), `${JSON.stringify(place)} had ${withNone[at]} frames with empty lists, and then ${counts}`)
  }

  // A row is as tall out of sight as in it, or the lists would jump as they're scrolled.
  const heights = "new Set([...document.querySelectorAll('.cast > :first-child')].map(it => it.offsetHeight)).size"
  assert.equal(await tab.evaluate(heights), 1)

  // Tab goes through each tune's five controls, and on through each can's two.
  async function tabTo(label, presses) {
    await Promise.all(Array.from({ length: presses }, () => tab.pressKey("Tab")))
    assert.equal(await tab.evaluate("document.activeElement.ariaLabel"), label)
  }
  const shownInRow = "document.activeElement.closest('li').querySelectorAll('.cutaway').length"

  await tab.evaluate("document.querySelector('.tunes input').focus()")
  await tabTo("Play Tune 1", 99 * 5 + 2)
  await tab.until(`${shownInRow} === 6`)
  assert.equal(
    await tab.evaluate("document.querySelector('.tunes li:last-child .cast').innerText"),
    "Can 1, Dolly, Zorp, Bramble, Ambassador, Clover",
  )
  await tabTo("Remove Can 100", 2 + 100 * 2)
  await tab.until(`${shownInRow} === 1`)

  await tab.activate("Loop")
  await tab.evaluate("elementOf('Play Tune 1').focus()")
  await tab.pressKey("Enter")
  assert.equal(await tab.textOf(".readout b"), "Tune 1")
})
