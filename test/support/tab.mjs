// All that the scripts do to a tab. A `target` is a control's whole label, or else `{ css: selector }`.
import { setTimeout as sleep } from "node:timers/promises"
import { withChromium } from "./chromium.mjs"
import { globals } from "./in_page.mjs"

// Calls `steps` with a blank tab, in a browser that has never seen the page.
export function withTab(steps) {
  return withChromium(process.env.SITE, async (command, address, host) => {
    await command("Page.enable")
    await command("Page.addScriptToEvaluateOnNewDocument", { source: globals.join("\n") })
    await steps(new Tab(command, address, host))
  })
}

// The end of a link to a lamb of this name.
export function linkToCan(name) {
  const can = { name, parts: { weight: 60, leak: 30, reed: 9, opening: "oval" } }
  return `?can=${encodeURIComponent(JSON.stringify(can))}`
}

class PageError extends Error {}

class Tab {
  #touchedAt = 0

  constructor(command, address, host) {
    Object.assign(this, { command, address, host })
  }

  // Returns the value that an expression has in the page.
  async evaluate(expression) {
    const { result, exceptionDetails } =
      await this.command("Runtime.evaluate", { expression, awaitPromise: true, returnByValue: true })
    if (exceptionDetails) throw new PageError(exceptionDetails.exception?.description ?? exceptionDetails.text)
    return result.value
  }

  // Calls a function in the page. It can't use the script's names, so pass it what it needs.
  run(code, ...args) {
    return this.evaluate(`(${code})(...${JSON.stringify(args)})`)
  }

  // Calls a function first thing in each page from now on, and returns a way to stop that.
  async runOnLoad(code) {
    const script = await this.command("Page.addScriptToEvaluateOnNewDocument", { source: `(${code})()` })
    return () => this.command("Page.removeScriptToEvaluateOnNewDocument", script)
  }

  // Waits for an expression to be truthy in the page, and returns its value. One that throws is
  // tried again, since what it looks for may not have been drawn yet.
  async until(expression, meanwhile = async () => {}) {
    let cause
    for (const deadline = Date.now() + 40_000; Date.now() < deadline; await sleep(30)) {
      const value = await this.evaluate(expression).catch(error => {
        if (!(error instanceof PageError)) throw error
        cause = error
      })
      if (value) return value
      await meanwhile()
    }
    throw new Error(`Never true: ${expression}`, { cause })
  }

  // Loads the page afresh, with this after its address, and waits for the shelf.
  async visit(ending = "") {
    await this.evaluate("window.isOldPage = true")
    await this.command("Page.navigate", { url: this.address + ending })
    await this.until("!window.isOldPage && !!document.querySelector('.mount')")
  }

  // Waits for the first element that matches to have some text.
  textOf(selector) {
    return this.until(`document.querySelector(${JSON.stringify(selector)}).textContent`)
  }

  // The texts of all that match just now.
  texts(selector) {
    return this.run(selector => [...document.querySelectorAll(selector)].map(it => it.textContent), selector)
  }

  boxOf(target) {
    return this.until(`elementOf(${JSON.stringify(target)}).getBoundingClientRect().toJSON()`)
  }

  resize(width, height, mobile = false) {
    return this.command("Emulation.setDeviceMetricsOverride", { width, height, deviceScaleFactor: 1, mobile })
  }

  async becomePhone(width, height) {
    await this.resize(width, height, true)
    await this.command("Emulation.setTouchEmulationEnabled", { enabled: true })
  }

  // Clicks each control with no pointer, as soon as it's there and enabled.
  async activate(...targets) {
    for (const target of targets) await this.until(`activate(${JSON.stringify(target)}), true`)
  }

  // Puts the mouse down on the middle of a control, and returns a function that lets go.
  async mouseDown(target) {
    await this.until(`elementOf(${JSON.stringify(target)}).scrollIntoView({ block: "nearest" }), true`)
    const at = { ...middleOf(await this.boxOf(target)), button: "left", clickCount: 1 }
    await this.command("Input.dispatchMouseEvent", { type: "mousePressed", ...at })
    return () => this.command("Input.dispatchMouseEvent", { type: "mouseReleased", ...at })
  }

  // Unlike `activate`, this counts as a person's press, so the browser allows sound after it.
  async mouseClick(...targets) {
    for (const target of targets) {
      const letGo = await this.mouseDown(target)
      await letGo()
    }
  }

  // The touches keep their own time, so that their speed doesn't depend on the machine's.
  touch(type, touchPoints, seconds = 0.01) {
    this.#touchedAt = type === "touchStart" ? Math.max(this.#touchedAt, Date.now() / 1000) : this.#touchedAt + seconds
    return this.command("Input.dispatchTouchEvent", { type, touchPoints, timestamp: this.#touchedAt })
  }

  async pressKey(key) {
    for (const type of ["keyDown", "keyUp"]) await this.command("Input.dispatchKeyEvent", { type, key, ...keyCodes[key] })
  }
}

// The browser only acts on these keys itself if it's given their codes.
const keyCodes = { Tab: { windowsVirtualKeyCode: 9 }, Enter: { windowsVirtualKeyCode: 13, text: "\r" } }

export const middleOf = box => ({ x: box.x + box.width / 2, y: box.y + box.height / 2 })
