#!/usr/bin/env node
// Listens to the built page while its host is slow or out of reach, or its browser has no sound.
import assert from "node:assert/strict"
import { setTimeout as sleep } from "node:timers/promises"
import { evaluate, until, withTab } from "./support/chromium.mjs"
import { addMicrophone } from "./support/microphone.mjs"

const notLoaded = "The cans' sound couldn't be loaded. Check your connection."
const cantPlay = "This browser won't play the cans' sound, but you can still watch them."
const notices = "[...document.querySelectorAll('.toast > span')].map(it => it.textContent)"
const isSounding = "!!document.querySelector('.sounding')"

async function open(command, address) {
  await command("Page.enable")
  await command("Page.addScriptToEvaluateOnNewDocument", { source: `(${addMicrophone})()` })
  await command("Emulation.setDeviceMetricsOverride", { width: 1280, height: 800, deviceScaleFactor: 1, mobile: false })
  await command("Page.navigate", { url: address })
  await until(command, "!!document.querySelector('.mount')")
}

async function click(command, selector) {
  const box = await until(command, `document.querySelector("${selector}")?.getBoundingClientRect().toJSON()`)
  const at = { x: box.x + box.width / 2, y: box.y + box.height / 2, button: "left", clickCount: 1 }
  for (const type of ["mousePressed", "mouseReleased"]) await command("Input.dispatchMouseEvent", { type, ...at })
}

const flip = (command, name) => click(command, `[aria-label='Flip ${name}']`)

// The call holds its top pitch for about half its length, and ends in exact silence.
async function hear(command, name, hertz) {
  await evaluate(command, "window.finish = record()")
  await flip(command, name)
  await until(command, isSounding)
  await until(command, `!${isSounding} && loudest() === 0`)
  const pitches = (await evaluate(command, "finish()")).pitches.sort((a, b) => a - b)
  const heard = pitches[Math.floor(0.7 * pitches.length)]
  assert(Math.abs(heard / hertz - 1) < 0.03, `${name} should reach ${hertz} Hz, and played ${heard}`)
}

// The connection is cut as soon as the page has its own script.
await withTab(process.env.SITE, async (command, address, host) => {
  let isCut = false
  host.interfere = (path, response) => {
    if (isCut) return response.destroy()
    isCut = path.endsWith(".js")
  }
  await open(command, address)
  for (const _ of [1, 2, 3]) {
    await flip(command, "Buttercup")
    await sleep(300)
  }
  await until(command, `${notices}.length`)
  assert.deepEqual(await evaluate(command, notices), [notLoaded])

  await until(command, "!document.querySelector('.bubble')")
  host.interfere = undefined
  await hear(command, "Dolly", 331)
  assert.deepEqual(await evaluate(command, notices), [])
})

await withTab(process.env.SITE, async (command, address, host) => {
  host.interfere = () => sleep(2000, false)
  await open(command, address)
  await evaluate(command, "window.finish = record()")
  await sleep(5000)
  assert.deepEqual((await evaluate(command, "finish()")).peaks, [0, 0])
  await hear(command, "Buttercup", 132)
})

const outages = {
  "an error": response => response.writeHead(503).end(),
  "a network's sign-in page": response => response.writeHead(200, { "content-type": "text/html" }).end("<p>Sign in"),
  "half a script": response =>
    response.writeHead(200, { "content-type": "text/javascript", "content-length": 99 }).write("//", () => response.destroy()),
}

// However the host lets the page down, each press tries again, and there's one notice at most.
for (const [outage, answer] of Object.entries(outages)) {
  await withTab(process.env.SITE, async (command, address, host) => {
    let scripts = 0
    host.interfere = (path, response) => {
      if (!path.endsWith(".js") || ++scripts === 1) return false
      answer(response)
      return true
    }
    await open(command, address)
    await sleep(500)

    async function failAgain(press, expected) {
      const before = scripts
      await press()
      await sleep(500)
      if (expected.length > 0) await until(command, `${notices}.length`)
      assert.deepEqual(await evaluate(command, notices), expected, outage)
      assert(scripts > before, `after ${outage}, ${press} didn't try again`)
    }

    await failAgain(() => flip(command, "Zorp"), [notLoaded])
    await failAgain(() => command("Input.dispatchKeyEvent", { type: "keyDown", key: "x" }), [notLoaded])
    await failAgain(() => click(command, ".toast > button:not(.toast-dismiss)"), [notLoaded])
    await failAgain(() => click(command, ".toast-dismiss"), [])
    await failAgain(() => evaluate(command, "document.querySelector('h1').click()"), [notLoaded])
    host.interfere = undefined
    await until(command, "!document.querySelector('.bubble')")
    await hear(command, "Buttercup", 132)
  })
}

// These run in the page.
const lacks = [
  () => delete window.AudioContext,
  () => window.AudioContext = class { constructor() { throw new DOMException("", "NotSupportedError") } },
  () => delete BaseAudioContext.prototype.audioWorklet,
  () => delete window.AudioWorkletNode,
  () => AudioContext.prototype.resume = () => Promise.reject(new DOMException("", "InvalidStateError")),
]

// Only a browser that can't play the sound is blamed, and only after a press.
await withTab(process.env.SITE, async (command, address) => {
  await open(command, address)
  for (const [at, lack] of lacks.entries()) {
    const script = await command("Page.addScriptToEvaluateOnNewDocument", { source: `(${lack})()` })
    await command("Page.navigate", { url: `${address}?${at}` })
    await until(command, `location.search === "?${at}" && !!document.querySelector('.mount')`)
    await sleep(300)
    assert.deepEqual(await evaluate(command, notices), [], `${lack}`)
    for (const _ of [1, 2]) await flip(command, "Zorp")
    await until(command, `${notices}.length`)
    assert.deepEqual(await evaluate(command, notices), [cantPlay], `${lack}`)
    await command("Page.removeScriptToEvaluateOnNewDocument", script)
  }
})
