#!/usr/bin/env node
// Listens to what the built page really sends to the speakers, which a page test can't hear.
import assert from "node:assert/strict"
import { setTimeout as sleep } from "node:timers/promises"
import {
  addMicrophone, assertTopPitch, isCalling, isHeard, isSilent, listen, listenToFlip,
} from "./support/microphone.mjs"
import { withTab } from "./support/tab.mjs"

// This runs in the page, and holds each frame back by `frameDelay` milliseconds.
function addFrameDelay() {
  const request = window.requestAnimationFrame
  window.frameDelay = 0
  window.requestAnimationFrame = draw =>
    frameDelay ? setTimeout(() => request(draw), frameDelay) : request(draw)
}

async function firstFlipIsHeard(tab) {
  await tab.mouseClick("Flip Zorp")
  await tab.until(isHeard)
  await tab.until(isSilent)
}

async function soundCanBeTurnedOffAndOn(tab) {
  await tab.mouseClick("Sound", "Flip Zorp")
  await tab.until(isCalling)
  await tab.until(`!${isCalling}`, async () => assert.equal(await tab.evaluate("loudest()"), 0))

  await tab.mouseClick("Sound", "Flip Buttercup")
  await tab.until(isHeard)
  await tab.until(isSilent)
}

async function callsMatchWhatIsShown(tab) {
  const overhangs = []
  for (const [name, side] of [["Buttercup", 0], ["Clover", 1], ["Bramble", 0]]) {
    const call = await listenToFlip(tab, name)
    const shown = (await tab.textOf("figcaption")).match(/up to (\d+) Hz/)[1]
    assertTopPitch(call, Number(shown), name)
    assert(call.peaks[side] > 1.5 * call.peaks[1 - side], `${name}'s left and right peak at ${call.peaks}`)
    overhangs.push(call.overhang)
  }

  // A reed is told when its weight stops, and isn't just left to time out after 250 ms. A busy
  // machine can hold up any one message, so this goes by the quickest.
  assert(Math.min(...overhangs) < 0.1, `the calls outlasted their weights by ${overhangs} s`)
}

// This leaves Tune 1 in the list.
async function tuneKeepsItsPitch(tab) {
  await tab.mouseClick("Record")
  await listenToFlip(tab, "Buttercup")
  await tab.mouseClick("Stop")
  const replayed = await listen(tab, async () => {
    await tab.mouseClick("Play Tune 1")
    await tab.until(isCalling)
    await tab.until(`${isSilent} && elementOf("Stop").disabled`)
  })
  assertTopPitch(replayed, 132, "Buttercup's tune")
}

// Each has three tries, since a busy machine can hold up any one message.
async function stopAndRecordEndACallAtOnce(tab) {
  for (const [start, end] of [["Play Tune 1", "Stop"], ["Flip Buttercup", "Record"]]) {
    const tails = []
    while (tails.length < 3 && !tails.some(tail => tail < 0.1)) {
      const { overhang } = await listen(tab, async () => {
        await tab.mouseClick(start)
        await tab.until(`${isCalling} && ${isHeard}`)
        await tab.mouseClick(end)
        await tab.until(isSilent)
      })
      tails.push(overhang)
      if (end === "Record") await tab.mouseClick("Stop")
    }
    assert(Math.min(...tails) < 0.1, `the calls outlasted ${end} by ${tails} s`)
  }
}

// The tune is nearly all one call, and it loops, so that a slow machine can't miss it.
async function haltedTuneIsSilentUntilItCarriesOn(tab) {
  await tab.mouseClick("Loop", "Record", "Flip Buttercup")
  await tab.until("document.querySelector('progress').value > 300")
  await tab.mouseClick("Stop", "Play Tune 2")
  const pause = async () => {
    await tab.mouseClick("Pause")
    return () => tab.mouseClick("Play")
  }
  const holdTheBar = () => tab.mouseDown("Progress")
  for (const halt of [pause, holdTheBar]) {
    await tab.until(`${isCalling} && ${isHeard}`)
    const carryOn = await halt()
    await tab.until("loudest() === 0")
    await sleep(500)
    assert.equal(await tab.evaluate("loudest()"), 0)
    await carryOn()
    await tab.until(isHeard)
  }
  await tab.mouseClick("Stop")
  await tab.until(isSilent)
}

async function shakeStuttersAtTenFramesASecond(tab) {
  await tab.evaluate("frameDelay = 100")
  await tab.until("restarts() >= 2", async () => {
    if (await tab.evaluate(isSilent)) {
      await tab.pressKey("s")
      await sleep(500)
    }
  })
  await tab.evaluate("frameDelay = 0")
  await tab.until(`!document.querySelector('.bubble') && ${isSilent}`)
}

// As in a hidden tab, the weight hangs in mid-fall. The page draws nothing more after this.
async function voiceEndsWhenFramesStop(tab) {
  await tab.mouseClick("Flip Buttercup")
  await tab.until(isHeard)
  await tab.evaluate("frameDelay = 1e6")
  await tab.until(`${isCalling} && loudest() === 0`)
}

await withTab(async tab => {
  for (const change of [addMicrophone, addFrameDelay]) await tab.runOnLoad(change)
  await tab.visit()
  await firstFlipIsHeard(tab)
  await soundCanBeTurnedOffAndOn(tab)
  await callsMatchWhatIsShown(tab)
  await tuneKeepsItsPitch(tab)
  await stopAndRecordEndACallAtOnce(tab)
  await haltedTuneIsSilentUntilItCarriesOn(tab)
  await shakeStuttersAtTenFramesASecond(tab)
  await voiceEndsWhenFramesStop(tab)
})
