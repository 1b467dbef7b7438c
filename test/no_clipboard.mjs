#!/usr/bin/env node
// Asks for links in a browser that refuses to copy, which a page test can't set up.
import assert from "node:assert/strict"
import { withTab } from "./support/tab.mjs"

// This runs in the page.
function refuseToCopy() {
  navigator.clipboard.writeText = () => Promise.reject(new DOMException("Refused", "NotAllowedError"))
}

for (const button of ["Copy link", "Copy link to Tune 1"]) {
  await withTab(async tab => {
    await tab.runOnLoad(refuseToCopy)
    await tab.visit()
    await tab.activate("Record", "Tidy up", "Stop", button)
    await tab.textOf(".toast")
    assert.deepEqual(await tab.texts(".toast > span"), ["This browser wouldn't copy the link."], button)
  })
}
