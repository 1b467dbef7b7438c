#!/usr/bin/env node
// Listens to what the built page really sends to the speakers, which a page test can't hear.
import assert from "node:assert/strict"
import { setTimeout as sleep } from "node:timers/promises"
import { withTab } from "./support/chromium.mjs"
import { addMicrophone } from "./support/microphone.mjs"

// This runs in the page, and holds each frame back by `frameDelay` milliseconds.
function addFrameDelay() {
  const request = window.requestAnimationFrame
  window.frameDelay = 0
  window.requestAnimationFrame = draw =>
    frameDelay ? setTimeout(() => request(draw), frameDelay) : request(draw)
}

await withTab(process.env.SITE, async (command, address) => {
  const read = async expression =>
    (await command("Runtime.evaluate", { expression, returnByValue: true })).result.value

  async function until(expression, meanwhile = async () => {}) {
    const deadline = Date.now() + 40_000
    while (!await read(expression)) {
      assert(Date.now() < deadline, `never true: ${expression}`)
      await meanwhile()
      await sleep(30)
    }
  }

  // Presses the middle of a control, and returns a function that lets go.
  async function press(label) {
    const element = `[...document.querySelectorAll("button, [role=button], [role=slider]")]
      .find(it => (it.ariaLabel ?? it.textContent) === "${label}")`
    await until(`!!${element}`)
    await read(`${element}.scrollIntoView({ block: "nearest" })`)
    const box = await read(`${element}.getBoundingClientRect().toJSON()`)
    const at = { x: box.x + box.width / 2, y: box.y + box.height / 2, button: "left", clickCount: 1 }
    await command("Input.dispatchMouseEvent", { type: "mousePressed", ...at })
    return () => command("Input.dispatchMouseEvent", { type: "mouseReleased", ...at })
  }

  const click = async label => (await press(label))()

  const isSounding = "!!document.querySelector('.sounding')"
  const isSilent = `!${isSounding} && loudest() === 0`
  await command("Page.enable")
  for (const script of [addMicrophone, addFrameDelay]) {
    await command("Page.addScriptToEvaluateOnNewDocument", { source: `(${script})()` })
  }
  await command("Page.navigate", { url: address })

  // The very first flip is heard, and ends in exact silence.
  await click("Flip Zorp")
  await until("loudest() > 0.05")
  await until(isSilent)

  // With the sound off, a can works without being heard.
  await click("Sound")
  await click("Flip Zorp")
  await until(isSounding)
  await until(`!${isSounding}`, async () => assert.equal(await read("loudest()"), 0))

  await click("Sound")
  await click("Flip Buttercup")
  await until("loudest() > 0.05")
  await until(isSilent)

  const overhangs = []
  for (const [name, side] of [["Buttercup", 0], ["Clover", 1], ["Bramble", 0]]) {
    await read("window.finish = record()")
    await click(`Flip ${name}`)
    await until(isSounding)
    await until(isSilent)
    const { pitches, peaks, overhang } = await read("finish()")
    overhangs.push(overhang)

    // A call has the pitch that the workbench shows. It holds that for about half its length.
    const caption = await read("document.querySelector('figcaption').textContent")
    const shown = Number(caption.match(/up to (\d+) Hz/)[1])
    const heard = pitches.sort((a, b) => a - b)[Math.floor(0.7 * pitches.length)]
    assert(Math.abs(heard / shown - 1) < 0.03, `${name} shows ${shown} Hz, and plays ${heard}`)
    assert(peaks[side] > 1.5 * peaks[1 - side], `${name}'s left and right peak at ${peaks}`)
  }

  // A reed is told when its weight stops, and isn't just left to time out after 250 ms. A busy
  // machine can hold up any one message, so this goes by the quickest.
  assert(Math.min(...overhangs) < 0.1, `the calls outlasted their weights by ${overhangs} s`)

  // A tune is heard at the pitch that it was played at.
  await click("Record")
  await click("Flip Buttercup")
  await until(isSounding)
  await until(isSilent)
  await click("Stop")
  await read("window.finish = record()")
  await click("Play Tune 1")
  await until(isSounding)
  await until(`${isSilent} && document.querySelector("#stop").disabled`)
  const replayed = (await read("finish()")).pitches.sort((a, b) => a - b)
  const top = replayed[Math.floor(0.7 * replayed.length)]
  assert(Math.abs(top / 132 - 1) < 0.03, `Buttercup's tune plays ${top} Hz`)

  // Stop and Record each end a call at once. Each has three tries, for the same reason as above.
  for (const [start, end] of [["Play Tune 1", "Stop"], ["Flip Buttercup", "Record"]]) {
    const tails = []
    while (tails.length < 3 && !tails.some(tail => tail < 0.1)) {
      await read("window.finish = record()")
      await click(start)
      await until(`${isSounding} && loudest() > 0.05`)
      await click(end)
      await until(isSilent)
      tails.push((await read("finish()")).overhang)
      if (end === "Record") await click("Stop")
    }
    assert(Math.min(...tails) < 0.1, `the calls outlasted ${end} by ${tails} s`)
  }

  // A call that's paused or held is silent, and is heard again when the tune carries on. The tune is
  // nearly all one call, and it loops, so that a slow machine can't miss it.
  await click("Loop")
  await click("Record")
  await click("Flip Buttercup")
  await until("document.querySelector('progress').value > 300")
  await click("Stop")
  await click("Play Tune 2")
  const pause = async () => {
    await click("Pause")
    return () => click("Play")
  }
  for (const halt of [pause, () => press("Progress")]) {
    await until(`${isSounding} && loudest() > 0.05`)
    const carryOn = await halt()
    await until("loudest() === 0")
    await sleep(500)
    assert.equal(await read("loudest()"), 0)
    await carryOn()
    await until("loudest() > 0.05")
  }
  await click("Stop")
  await until(isSilent)

  // A shake stutters even at ten frames a second.
  await read("frameDelay = 100")
  await until("restarts() >= 2", async () => {
    if (await read(isSilent)) {
      await command("Input.dispatchKeyEvent", { type: "keyDown", key: "s", code: "KeyS" })
      await command("Input.dispatchKeyEvent", { type: "keyUp", key: "s", code: "KeyS" })
      await sleep(500)
    }
  })
  await read("frameDelay = 0")
  await until(`!document.querySelector('.bubble') && ${isSilent}`)

  // When frames stop, as in a hidden tab, the weight hangs in mid-fall and its voice ends.
  await click("Flip Buttercup")
  await until("loudest() > 0.05")
  await read("frameDelay = 1e6")
  await until(`${isSounding} && loudest() === 0`)
})
