#!/usr/bin/env node
// Counts the shelf's frames with empty lists, and then with 100 tunes and 100 cans in the barn.
import assert from "node:assert/strict"
import { evaluate, press, until, withTab } from "./support/chromium.mjs"

// Each screen, with each panel that could be in view beside the shelf.
const places = [
  { width: 1280, height: 800, panel: ".panel", seconds: 3 },
  { width: 1280, height: 800, panel: ".tunes", seconds: 1.5 },
  { width: 1280, height: 800, panel: ".barn", seconds: 1.5 },
  { width: 390, height: 844, panel: ".panel", seconds: 1.5 },
  { width: 390, height: 844, panel: ".tunes", seconds: 1.5 },
  { width: 390, height: 844, panel: ".barn", seconds: 1.5 },
]

// These run in the page. The first gives each tune and each saved can a name of its own.
async function keepAHundred() {
  const name = document.querySelector("[aria-label=Name]")
  const buttons = [...document.querySelectorAll(".transport button, fieldset button")]
  for (let count = 1; count <= 100; count++) {
    name.value = `Can ${count}`
    name.dispatchEvent(new Event("input", { bubbles: true }))
    for (const label of ["Save", "Record", "Flip", "Stop"]) {
      await new Promise(resolve => setTimeout(resolve))
      buttons.find(it => it.textContent === label).click()
    }
  }
}

async function countFrames(seconds) {
  let count = 0
  for (const end = performance.now() + 1000 * seconds; performance.now() < end; count++) {
    await new Promise(requestAnimationFrame)
  }
  return count
}

await withTab(process.env.SITE, async (command, address) => {
  async function rock({ width, height, panel, seconds }) {
    await command("Emulation.setDeviceMetricsOverride", { width, height, deviceScaleFactor: 1, mobile: false })
    await press(command, "Rock")
    await evaluate(command, `document.querySelector("${panel}").scrollIntoView()`)
    const frames = await evaluate(command, `(${countFrames})(${seconds})`)
    await press(command, "Tidy up")
    return frames
  }

  await command("Page.navigate", { url: address })
  const withNone = []
  for (const place of places) withNone.push(await rock(place))
  await evaluate(command, `(${keepAHundred})()`)
  await until(command, "document.querySelectorAll('.tunes li, .barn li').length === 200")

  // Other tests share the machine, and can slow any one count.
  for (const [at, place] of places.entries()) {
    const counts = [], keepsUp = () => counts.at(-1) >= 0.8 * withNone[at]
    while (counts.length < 15 && !keepsUp()) counts.push(await rock(place))
    assert(keepsUp(), `${JSON.stringify(place)} had ${withNone[at]} frames with empty lists, and then ${counts}`)
  }

  // A row is as tall out of sight as in it, or the lists would jump as they're scrolled.
  const heights = "new Set([...document.querySelectorAll('.cast > :first-child')].map(it => it.offsetHeight)).size"
  assert.equal(await evaluate(command, heights), 1)

  // Tab goes through each tune's five controls, and on through each can's two.
  async function key(key, windowsVirtualKeyCode, text) {
    for (const type of ["keyDown", "keyUp"]) await command("Input.dispatchKeyEvent", { type, key, windowsVirtualKeyCode, text })
  }
  async function tabTo(label, presses) {
    await Promise.all(Array.from({ length: presses }, () => key("Tab", 9)))
    assert.equal(await evaluate(command, "document.activeElement.ariaLabel"), label)
  }
  const shownInRow = "document.activeElement.closest('li').querySelectorAll('.cutaway').length"

  await evaluate(command, "document.querySelector('.tunes input').focus()")
  await tabTo("Play Tune 1", 99 * 5 + 2)
  await until(command, `${shownInRow} === 6`)
  assert.equal(
    await evaluate(command, "document.querySelector('.tunes li:last-child .cast').innerText"),
    "Can 1, Dolly, Zorp, Bramble, Ambassador, Clover",
  )
  await tabTo("Remove Can 100", 2 + 100 * 2)
  await until(command, `${shownInRow} === 1`)

  await press(command, "Loop")
  await evaluate(command, "document.querySelector('[aria-label=\"Play Tune 1\"]').focus()")
  await key("Enter", 13, "\r")
  assert.equal(await until(command, "document.querySelector('.readout b')?.textContent"), "Tune 1")
})
