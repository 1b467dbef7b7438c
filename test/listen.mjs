#!/usr/bin/env node
// Listens to what the built page really sends to the speakers, which a page test can't hear.
import assert from "node:assert/strict"
import { setTimeout as sleep } from "node:timers/promises"
import { withTab } from "./support/chromium.mjs"

// This runs in the page, and taps whatever is connected to the speakers.
function addMicrophone() {
  const connect = AudioNode.prototype.connect
  const samples = new Float32Array(32768)
  let analyser
  AudioNode.prototype.connect = function (target) {
    if (target instanceof AudioDestinationNode) {
      analyser = connect.call(this, new AnalyserNode(this.context, { fftSize: samples.length }))
    }
    return connect.call(this, target)
  }
  window.loudest = () => {
    analyser?.getFloatTimeDomainData(samples)
    return samples.reduce((most, sample) => Math.max(most, Math.abs(sample)), 0)
  }
}

await withTab(process.env.SITE, async (command, address) => {
  const read = async expression =>
    (await command("Runtime.evaluate", { expression, returnByValue: true })).result.value

  async function until(expression, meanwhile = async () => {}) {
    const deadline = Date.now() + 40_000
    while (!await read(expression)) {
      assert(Date.now() < deadline, `never true: ${expression}`)
      await meanwhile()
      await sleep(30)
    }
  }

  async function click(label) {
    const element = `document.querySelector('[aria-label="${label}"]')`
    await until(`!!${element}`)
    const box = await read(`${element}.getBoundingClientRect().toJSON()`)
    const at = { x: box.x + box.width / 2, y: box.y + box.height / 2, button: "left", clickCount: 1 }
    await command("Input.dispatchMouseEvent", { type: "mousePressed", ...at })
    await command("Input.dispatchMouseEvent", { type: "mouseReleased", ...at })
  }

  const isSounding = "!!document.querySelector('.sounding')"
  await command("Page.enable")
  await command("Page.addScriptToEvaluateOnNewDocument", { source: `(${addMicrophone})()` })
  await command("Page.navigate", { url: address })

  // The very first flip is heard, and ends in exact silence.
  await click("Flip Zorp")
  await until("loudest() > 0.05")
  await until(`!${isSounding} && loudest() === 0`)

  // With the sound off, a can works without being heard.
  await click("Sound")
  await click("Flip Zorp")
  await until(isSounding)
  await until(`!${isSounding}`, async () => assert.equal(await read("loudest()"), 0))

  await click("Sound")
  await click("Flip Buttercup")
  await until("loudest() > 0.05")
})
