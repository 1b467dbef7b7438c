#!/usr/bin/env node
// Listens to the built page while its host is slow or out of reach.
import assert from "node:assert/strict"
import { setTimeout as sleep } from "node:timers/promises"
import { evaluate, until, withTab } from "./support/chromium.mjs"
import { addMicrophone } from "./support/microphone.mjs"

const notLoaded = "The cans' sound couldn't be loaded. Check your connection."
const notices = "[...document.querySelectorAll('.toast > span')].map(it => it.textContent)"
const isSounding = "!!document.querySelector('.sounding')"

async function open(command, address) {
  await command("Page.enable")
  await command("Page.addScriptToEvaluateOnNewDocument", { source: `(${addMicrophone})()` })
  await command("Emulation.setDeviceMetricsOverride", { width: 1280, height: 800, deviceScaleFactor: 1, mobile: false })
  await command("Page.navigate", { url: address })
  await until(command, "!!document.querySelector('.mount')")
}

async function click(command, selector) {
  const box = await until(command, `document.querySelector("${selector}")?.getBoundingClientRect().toJSON()`)
  const at = { x: box.x + box.width / 2, y: box.y + box.height / 2, button: "left", clickCount: 1 }
  for (const type of ["mousePressed", "mouseReleased"]) await command("Input.dispatchMouseEvent", { type, ...at })
}

const flip = (command, name) => click(command, `[aria-label='Flip ${name}']`)

// The call holds its top pitch for about half its length, and ends in exact silence.
async function hear(command, name, hertz) {
  await evaluate(command, "window.finish = record()")
  await flip(command, name)
  await until(command, isSounding)
  await until(command, `!${isSounding} && loudest() === 0`)
  const pitches = (await evaluate(command, "finish()")).pitches.sort((a, b) => a - b)
  const heard = pitches[Math.floor(0.7 * pitches.length)]
  assert(Math.abs(heard / hertz - 1) < 0.03, `${name} should reach ${hertz} Hz, and played ${heard}`)
}

// The connection is cut as soon as the page has its own script.
await withTab(process.env.SITE, async (command, address, host) => {
  let isCut = false
  host.interfere = (path, response) => {
    if (isCut) return response.destroy()
    isCut = path.endsWith(".js")
  }
  await open(command, address)
  for (const _ of [1, 2, 3]) {
    await flip(command, "Buttercup")
    await sleep(300)
  }
  await until(command, `${notices}.length`)
  assert.deepEqual(await evaluate(command, notices), [notLoaded])

  await until(command, "!document.querySelector('.bubble')")
  host.interfere = undefined
  await hear(command, "Dolly", 331)
  assert.deepEqual(await evaluate(command, notices), [])
})

await withTab(process.env.SITE, async (command, address, host) => {
  host.interfere = () => sleep(2000, false)
  await open(command, address)
  await evaluate(command, "window.finish = record()")
  await sleep(5000)
  assert.deepEqual((await evaluate(command, "finish()")).peaks, [0, 0])
  await hear(command, "Buttercup", 132)
})
