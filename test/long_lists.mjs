#!/usr/bin/env node
// Counts the shelf's frames with empty lists, and then with 100 tunes and 100 cans in the barn.
import assert from "node:assert/strict"
import { evaluate, press, until, withTab } from "./support/chromium.mjs"

// These run in the page. The first gives each tune and each saved can a name of its own.
async function keepAHundred() {
  const name = document.querySelector("[aria-label=Name]")
  const buttons = [...document.querySelectorAll(".transport button, fieldset button")]
  for (let count = 1; count <= 100; count++) {
    name.value = `Can ${count}`
    name.dispatchEvent(new Event("input", { bubbles: true }))
    for (const label of ["Save", "Record", "Flip", "Stop"]) {
      await new Promise(resolve => setTimeout(resolve))
      buttons.find(it => it.textContent === label).click()
    }
  }
}

async function countFrames(seconds) {
  let count = 0
  for (const end = performance.now() + 1000 * seconds; performance.now() < end; count++) {
    await new Promise(requestAnimationFrame)
  }
  return count
}

await withTab(process.env.SITE, async (command, address) => {
  const resize = (width, height) =>
    command("Emulation.setDeviceMetricsOverride", { width, height, deviceScaleFactor: 1, mobile: false })

  async function rock(seconds) {
    await press(command, "Rock")
    const frames = await evaluate(command, `(${countFrames})(${seconds})`)
    await press(command, "Tidy up")
    return frames
  }

  // Other tests share the machine, and can slow any one count.
  async function keepsUp(what, count, withNone) {
    const counts = []
    while (counts.length < 15 && !counts.some(frames => frames >= 0.8 * withNone)) counts.push(await count())
    assert(counts.at(-1) >= 0.8 * withNone, `${what} had ${withNone} frames with empty lists, and then ${counts}`)
  }

  await resize(1280, 800)
  await command("Page.navigate", { url: address })
  const withNone = await rock(3)
  await evaluate(command, `(${keepAHundred})()`)
  await until(command, "document.querySelectorAll('.tunes li, .barn li').length === 200")
  await keepsUp("Rock", () => rock(3), withNone)

  // Tab goes through each tune's five controls, and on through each can's two.
  async function key(key, windowsVirtualKeyCode, text) {
    for (const type of ["keyDown", "keyUp"]) await command("Input.dispatchKeyEvent", { type, key, windowsVirtualKeyCode, text })
  }
  async function tabTo(label, presses) {
    await Promise.all(Array.from({ length: presses }, () => key("Tab", 9)))
    assert.equal(await evaluate(command, "document.activeElement.ariaLabel"), label)
  }
  const shownInRow = "document.activeElement.closest('li').querySelectorAll('.cutaway').length"

  await evaluate(command, "document.querySelector('.tunes input').focus()")
  await tabTo("Play Tune 1", 99 * 5 + 2)
  await until(command, `${shownInRow} === 6`)
  assert.equal(
    await evaluate(command, "document.querySelector('.tunes li:last-child .cast').innerText"),
    "Can 1, Dolly, Zorp, Bramble, Ambassador, Clover",
  )
  await tabTo("Remove Can 100", 2 + 100 * 2)
  await until(command, `${shownInRow} === 1`)

  await press(command, "Loop")
  await evaluate(command, "document.querySelector('[aria-label=\"Play Tune 1\"]').focus()")
  await key("Enter", 13, "\r")
  assert.equal(await until(command, "document.querySelector('.readout b')?.textContent"), "Tune 1")
})
