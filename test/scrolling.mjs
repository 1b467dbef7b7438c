#!/usr/bin/env node
// Scrolls a phone's page from every control that's on it, and checks that nothing else happens. It
// also touches the page while it's moving, which a page test can't.
import assert from "node:assert/strict"
import { evaluate, press, until, withTab } from "./support/chromium.mjs"

const controls = "document.querySelectorAll('main :is(button, input):not(.toast *)')"

// These two run in the page. The first gives all that a touch could change.
function settings() {
  const all = selector => [...document.querySelectorAll(selector)]
  return {
    shelf: { ...localStorage },
    fields: all("input").map(it => [it.value, it.checked]),
    buttons: all("button").map(it => [it.disabled, it.ariaPressed]),
    words: all(".reading, .tilt, .readout, .stall").map(it => it.textContent),
  }
}

// A point near the control's left end, once it's in view and the page is still.
async function reach(control) {
  control.scrollIntoView({ block: "center", behavior: "instant" })
  for (const _ of [1, 2]) await new Promise(requestAnimationFrame)
  const box = control.getBoundingClientRect()
  const [x, y] = [box.x + 0.2 * box.width, box.y + box.height / 2]
  if (!control.contains(document.elementFromPoint(x, y))) return undefined
  return { x, y, top: scrollY, name: control.ariaLabel ?? (control.id || control.textContent) }
}

// Each is a finger's path, in pixels to the right and up or down.
const swipes = {
  straight: [[0, 20], [0, 60]],
  slanting: [[18, 20], [54, 60]],
  "wobbly at first": [[5, 0], [5, 20], [5, 60]],
  "bent sideways": [[0, 20], [0, 60], [120, 60]],
}

function scrollAbout(width, height) {
  return withTab(process.env.SITE, async (command, address) => {
    // The touches keep their own time, so that their speed doesn't depend on the machine's.
    let timestamp = 0
    function touch(type, touchPoints, seconds = 0.01) {
      timestamp = type === "touchStart" ? Math.max(timestamp, Date.now() / 1000) : timestamp + seconds
      return command("Input.dispatchTouchEvent", { type, touchPoints, timestamp })
    }

    await command("Emulation.setDeviceMetricsOverride", { width, height, deviceScaleFactor: 1, mobile: true })
    await command("Emulation.setTouchEmulationEnabled", { enabled: true })
    await command("Page.navigate", { url: address })
    for (const label of ["Record", "Tidy up", "Stop", "Save"]) await press(command, label)
    await until(command, "document.querySelectorAll('.tunes li, .barn li').length === 2")
    await press(command, "Record")
    const untouched = await evaluate(command, `(${settings})()`)
    const check = async what => assert.deepEqual(await evaluate(command, `(${settings})()`), untouched, what)

    const count = await evaluate(command, `${controls}.length`)
    assert(count > 30)
    for (let at = 0; at < count; at++) {
      for (const [shape, path] of Object.entries(swipes)) {
        const { x, y, top, name } = await evaluate(command, `(${reach})(${controls}[${at}])`)
        const way = top > 0 ? 1 : -1
        await touch("touchStart", [{ x, y }])
        for (const [right, far] of path) await touch("touchMove", [{ x: x + right, y: y + way * far }])
        await until(command, `scrollY !== ${top}`)
        await touch("touchEnd", [], 0.1)
        await check(`a swipe from ${name} that's ${shape} changed something`)
      }
    }

    // A second finger comes and goes on a slider, while the first is scrolling.
    const reed = "document.querySelector('[aria-label=Reed]')"
    const { x, y, top } = await evaluate(command, `(${reach})(${reed})`)
    const first = { id: 1, x: x + 150, y: y + 100 }
    await touch("touchStart", [{ ...first, y: y + 40 }])
    for (const down of [70, 100]) await touch("touchMove", [{ ...first, y: y + down }])
    await until(command, `scrollY !== ${top}`)
    const second = { id: 2, x, y: await evaluate(command, `${reed}.getBoundingClientRect().y + 12`) }
    await touch("touchStart", [first, second])
    await touch("touchEnd", [second])
    await touch("touchEnd", [], 0.1)
    await check("a finger that landed in the middle of a scroll changed something")

    // A browser gives a slider the touches that just miss it, and those aren't taken for scrolls.
    const knob = await evaluate(command, `(${reach})(${reed})`)
    const miss = { x: knob.x, y: knob.y + 17, radiusX: 10, radiusY: 10 }
    await touch("touchStart", [miss])
    await touch("touchEnd", [])
    await until(command, `${reed}.value < 12`)
    await touch("touchStart", [miss])
    for (const right of [20, 230]) await touch("touchMove", [{ ...miss, x: miss.x + right }])
    await until(command, `${reed}.value > 35`)
    await touch("touchEnd", [], 0.1)

    // On a page that's been pinched larger, a scroll can be shorter than a tap's wobble.
    await evaluate(command, "document.documentElement.style.scrollPadding = '0'")
    await command("Emulation.setPageScaleFactor", { pageScaleFactor: 4 })
    await evaluate(command, `(${reach})(${reed})`)
    const seen = `{
      const box = ${reed}.getBoundingClientRect(), { offsetLeft, offsetTop, pageTop } = visualViewport
      ;({ x: Math.max(box.x - offsetLeft, 0) + 20, y: box.y + 12 - offsetTop, pageTop, value: ${reed}.value })
    }`
    const before = await evaluate(command, seen)
    await touch("touchStart", [{ x: before.x, y: before.y }])
    for (const down of [4.5, 5, 6]) await touch("touchMove", [{ x: before.x, y: before.y + down }])
    await until(command, `visualViewport.pageTop !== ${before.pageTop}`)
    await touch("touchEnd", [], 0.1)
    assert.equal(await evaluate(command, `${reed}.value`), before.value)
  })
}

await Promise.all([scrollAbout(390, 844), scrollAbout(844, 390)])
