#!/usr/bin/env node
// Listens to the built page while its host is slow or out of reach, or its browser has no sound.
import assert from "node:assert/strict"
import { setTimeout as sleep } from "node:timers/promises"
import { addMicrophone, assertTopPitch, listen, listenToFlip } from "./support/microphone.mjs"
import { withTab } from "./support/tab.mjs"

const notLoaded = "The cans' sound couldn't be loaded. Check your connection."
const cantPlay = "This browser won't play the cans' sound, but you can still watch them."
const notice = ".toast > span"

function withMicrophone(steps) {
  return withTab(async tab => {
    await tab.runOnLoad(addMicrophone)
    await tab.resize(1280, 800)
    await steps(tab)
  })
}

async function assertHeard(tab, name, hertz) {
  await tab.until("!document.querySelector('.bubble')")
  assertTopPitch(await listenToFlip(tab, name), hertz, name)
}

async function assertNotices(tab, expected, why) {
  if (expected.length > 0) await tab.textOf(notice)
  assert.deepEqual(await tab.texts(notice), expected, why)
}

// The connection is cut as soon as the page has its own script.
async function soundComesBackWithTheConnection(tab) {
  let isCut = false
  tab.host.interfere = (path, response) => {
    if (isCut) return response.destroy()
    isCut = path.endsWith(".js")
  }
  await tab.visit()
  for (const _ of [1, 2, 3]) {
    await tab.mouseClick("Flip Buttercup")
    await sleep(300)
  }
  await assertNotices(tab, [notLoaded])

  tab.host.interfere = undefined
  await assertHeard(tab, "Dolly", 331)
  await assertNotices(tab, [])
}

async function slowHostLosesNoCall(tab) {
  tab.host.interfere = () => sleep(2000, false)
  await tab.visit()
  assert.deepEqual((await listen(tab, () => sleep(5000))).peaks, [0, 0])
  await assertHeard(tab, "Buttercup", 132)
}

const outages = {
  "an error": response => response.writeHead(503).end(),
  "a network's sign-in page": response => response.writeHead(200, { "content-type": "text/html" }).end("<p>Sign in"),
  "half a script": response =>
    response.writeHead(200, { "content-type": "text/javascript", "content-length": 99 }).write("//", () => response.destroy()),
}

async function eachPressTriesAgainWithOneNoticeAtMost(tab, outage) {
  let scripts = 0
  tab.host.interfere = (path, response) => {
    if (!path.endsWith(".js") || ++scripts === 1) return false
    outages[outage](response)
    return true
  }
  await tab.visit()
  await sleep(500)

  async function failAgain(step, expected) {
    const before = scripts
    await step()
    await sleep(500)
    await assertNotices(tab, expected, outage)
    assert(scripts > before, `after ${outage}, ${step} didn't try again`)
  }

  await failAgain(() => tab.mouseClick("Flip Zorp"), [notLoaded])
  await failAgain(() => tab.pressKey("x"), [notLoaded])
  await failAgain(() => tab.mouseClick("Try again"), [notLoaded])
  await failAgain(() => tab.mouseClick({ css: ".toast-dismiss" }), [])
  await failAgain(() => tab.activate({ css: "h1" }), [notLoaded])
  tab.host.interfere = undefined
  await assertHeard(tab, "Buttercup", 132)
}

// These run in the page.
const lacks = [
  () => delete window.AudioContext,
  () => window.AudioContext = class { constructor() { throw new DOMException("", "NotSupportedError") } },
  () => delete BaseAudioContext.prototype.audioWorklet,
  () => delete window.AudioWorkletNode,
  () => AudioContext.prototype.resume = () => Promise.reject(new DOMException("", "InvalidStateError")),
]

async function browserWithNoSoundIsBlamedOnlyAfterAPress(tab) {
  for (const lack of lacks) {
    const mend = await tab.runOnLoad(lack)
    await tab.visit()
    await sleep(300)
    await assertNotices(tab, [], `${lack}`)
    await tab.mouseClick("Flip Zorp", "Flip Zorp")
    await assertNotices(tab, [cantPlay], `${lack}`)
    await mend()
  }
}

await withMicrophone(soundComesBackWithTheConnection)
await withMicrophone(slowHostLosesNoCall)
for (const outage in outages) await withMicrophone(tab => eachPressTriesAgainWithOneNoticeAtMost(tab, outage))
await withMicrophone(browserWithNoSoundIsBlamedOnlyAfterAPress)
