// Everything here runs in the page, and not in Node.

// A target is a control's whole label, or else `{ css: selector }`.
function elementOf(target) {
  const element = target.css
    ? document.querySelector(target.css)
    : [...document.querySelectorAll("button, [role=button], [role=slider]")]
      .find(it => (it.ariaLabel ?? it.textContent) === target)
  if (!element) throw new Error(`There's no ${JSON.stringify(target)}`)
  return element
}

// Sends a control a click with no pointer, so it works wherever the control is on the page.
function activate(target) {
  const control = elementOf(target)
  if (control.matches(":disabled")) throw new Error(`${JSON.stringify(target)} is disabled`)
  control.dispatchEvent(new PointerEvent("click", { bubbles: true, cancelable: true }))
}

function typeInto(selector, text) {
  const field = document.querySelector(selector)
  field.value = text
  field.dispatchEvent(new Event("input", { bubbles: true }))
}

// Whether the tab could be closed now without the browser asking first.
function mayLeave() {
  return dispatchEvent(new Event("beforeunload", { cancelable: true }))
}

async function waitUntilDrawn() {
  for (const _ of [1, 2]) await new Promise(requestAnimationFrame)
}

// Every page that a script opens has these as globals.
export const globals = [elementOf, activate, typeInto, mayLeave, waitUntilDrawn]

// The rest change the browser, for the scripts that ask.
export function refuseDatabases() {
  IDBFactory.prototype.open = () => {
    throw new DOMException("Refused", "SecurityError")
  }
}

export function refuseToStore() {
  IDBObjectStore.prototype.put = () => {
    throw new DOMException("Full", "QuotaExceededError")
  }
}

// What the page copies goes to `window.copied`.
export function catchCopies() {
  navigator.clipboard.writeText = async text => { window.copied = text }
}
