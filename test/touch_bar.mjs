#!/usr/bin/env node
// Touches the bar on a phone whose page has been scrolled. A page test would first scroll it back.
import assert from "node:assert/strict"
import { evaluate, press, until, withTab } from "./support/chromium.mjs"

await withTab(process.env.SITE, async (command, address) => {
  const barBox = () => evaluate(command, "document.querySelector('#time-bar').getBoundingClientRect().toJSON()")

  await command("Emulation.setDeviceMetricsOverride", { width: 390, height: 844, deviceScaleFactor: 1, mobile: true })
  await command("Emulation.setTouchEmulationEnabled", { enabled: true })
  await command("Page.navigate", { url: address })
  for (const label of ["Loop", "Record", "Rock"]) await press(command, label)
  await until(command, "document.querySelector('progress').value > 250")
  for (const label of ["Stop", "Play", "Pause"]) await press(command, label)

  // This leaves the bar just below the shelf, where giving it the focus could scroll the page.
  await evaluate(command, "scrollTo(0, 225), new Promise(done => requestAnimationFrame(() => requestAnimationFrame(done)))")
  const before = await barBox()
  const middle = { x: before.x + before.width / 2, y: before.y + before.height / 2 }
  await command("Input.dispatchTouchEvent", { type: "touchStart", touchPoints: [middle] })
  await command("Input.dispatchTouchEvent", { type: "touchEnd", touchPoints: [] })
  await until(command, "document.activeElement.id === 'time-bar'")
  assert.deepEqual(await barBox(), before)
  assert(Math.abs(await evaluate(command, "document.querySelector('progress').position") - 0.5) < 0.01)
})
