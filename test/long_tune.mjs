#!/usr/bin/env node
// Records a minute of six fingers dragging, and plays it from its link, on a host that refuses long
// requests and in a browser whose Math gives other answers. Then it drags the bar about in it.
import assert from "node:assert/strict"
import { catchCopies } from "./support/in_page.mjs"
import { withTab } from "./support/tab.mjs"

// These run in the page. The first lets the script draw frames itself, much faster than a screen.
function takeOver() {
  let waiting = [], now = 0
  window.requestAnimationFrame = draw => waiting.push(draw)
  const settle = () => new Promise(resolve => {
    const { port1, port2 } = new MessageChannel()
    port1.onmessage = resolve
    port2.postMessage(0)
  })
  window.frame = async milliseconds => {
    now += milliseconds
    for (const draw of waiting.splice(0)) draw(now)
    await settle()
  }
  window.note = seen => {
    const tick = document.querySelector("progress")?.value
    const drawn = [...document.querySelectorAll(".stage :is(.weight, .turning)")]
    if (tick) seen[tick] = drawn.map(it => it.getAttribute("transform")).join()
  }
  Element.prototype.setPointerCapture = () => {}
}

function spoilMath() {
  for (const name of ["sin", "cos", "tan", "tanh", "exp", "expm1", "log", "pow", "atan2", "hypot"]) {
    const exact = Math[name]
    Math[name] = (...args) => exact(...args) * 1.01
  }
}

async function dragForAMinute() {
  const cans = [...document.querySelectorAll(".mount")], seen = {}
  const point = (type, count) => cans.forEach((can, at) => {
    const [clientX, clientY] = [300 * Math.sin(count / (20 + at)), 80 * Math.sin(count / (5 + at))]
    can.dispatchEvent(new PointerEvent(type, { bubbles: true, pointerId: at + 2, clientX, clientY }))
  })
  await frame(0)
  activate("Record")
  point("pointerdown", 0)
  for (let count = 1; count <= 61 * 60; count++) {
    point("pointermove", count)
    await frame(1000 / 60)
    note(seen)
  }
  return seen
}

async function playAt15FramesASecond() {
  const seen = {}
  await frame(0)
  activate("Play it")
  for (let count = 0; count < 61 * 15; count++) {
    await frame(1000 / 15)
    note(seen)
  }
  return seen
}

async function dragTheBarTo(ticks) {
  const seen = {}, delays = []
  activate("Play it")
  await frame(0)
  const bar = document.querySelector("[role=slider]"), { x, width } = bar.getBoundingClientRect()
  const point = (type, tick) =>
    bar.dispatchEvent(new PointerEvent(type, { bubbles: true, clientX: x + width * tick / 15000 }))
  point("pointerdown", 0)
  for (const tick of ticks) {
    const start = performance.now()
    point("pointermove", tick)
    delays.push(performance.now() - start)
    await frame(1000 / 60)
    note(seen)
  }
  point("pointerup", 0)
  activate("Stop")
  return { seen, delays }
}

const median = numbers => numbers.toSorted((a, b) => a - b)[numbers.length >> 1]

let recorded, fragment
await withTab(async tab => {
  for (const change of [takeOver, catchCopies]) await tab.runOnLoad(change)
  await tab.visit()
  recorded = await tab.run(dragForAMinute)
  await tab.activate("Copy link to Tune 1")
  fragment = (await tab.until("window.copied")).slice(tab.address.length)
})

await withTab(async tab => {
  assert(fragment.length > 8000)
  assert.equal((await fetch(`${tab.address}?${fragment.slice(1, 8001)}`)).status, 414)
  for (const change of [takeOver, spoilMath]) await tab.runOnLoad(change)
  await tab.visit(fragment)
  assert.equal(await tab.textOf(".offer p"), "Tune 1, 60.0 s")
  const played = await tab.run(playAt15FramesASecond)
  const both = Object.keys(played).filter(tick => tick in recorded)
  assert(new Set(both.map(tick => played[tick])).size > 500, `only ${both.length} moments were drawn by both`)
  for (const tick of both) assert.equal(played[tick], recorded[tick], `at tick ${tick}`)

  // The bar goes straight to the end, and then backward all the way.
  const stops = Object.keys(recorded).filter((_, at) => at % 47 === 0).reverse()
  const { seen, delays } = await tab.run(dragTheBarTo, stops.map(Number))
  assert(stops.length > 70)
  for (const tick of stops) assert.equal(seen[tick], recorded[tick], `dragged to tick ${tick}`)

  // Machines differ, so the tune's last seconds are only compared with its first.
  const [late, early] = [median(delays.slice(0, 11)), median(delays.slice(-11))]
  assert(late < 5 * early + 2, `a step back takes ${late} ms near the end, and ${early} near the start`)

  await tab.activate("Keep it")
  await tab.until("!!document.querySelector('[data-kind=success]')")
  await tab.visit()
  assert.equal(await tab.textOf(".length"), "60.0 s")
})
