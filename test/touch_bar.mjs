#!/usr/bin/env node
// Touches the bar on a phone whose page has been scrolled. A page test would first scroll it back.
import assert from "node:assert/strict"
import { middleOf, withTab } from "./support/tab.mjs"

await withTab(async tab => {
  await tab.becomePhone(390, 844)
  await tab.visit()
  await tab.activate("Loop", "Record", "Rock")
  await tab.until("document.querySelector('progress').value > 250")
  await tab.activate("Stop", "Play", "Pause")

  // This leaves the bar just below the shelf, where giving it the focus could scroll the page.
  await tab.evaluate("scrollTo(0, 225), waitUntilDrawn()")
  const before = await tab.boxOf("Progress")
  await tab.touch("touchStart", [middleOf(before)])
  await tab.touch("touchEnd", [])
  await tab.until("document.activeElement.id === 'time-bar'")
  assert.deepEqual(await tab.boxOf("Progress"), before)
  assert(Math.abs(await tab.evaluate("document.querySelector('progress').position") - 0.5) < 0.01)
})
