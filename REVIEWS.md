# Reviews

## 2027-01-08, at 037a823

One small bug. No panic or wrong playback was found, and nothing was lost that README.md says is kept.

### Bug

**A shake gives too few calls at 15 frames a second.**

- *Input:* On a fresh page that draws every fourth frame of a 60 Hz screen, tap Bramble's name plate and press Shake.
- *Right answer:* At least 7 calls. README.md says that shaking one of the first six cans upright gives "at least 7 down to 10 a second".
- *What it did:* 6 calls in each of 10 shakes, counted in the sound that Chromium played. Dolly gave 6 in 6 shakes of 10. At 30 and 60 frames a second, the same count gave Bramble's 14. Running the rules alone, Buttercup and Clover can also give 6 at a steady 12 frames a second, and Buttercup gives 13, not 14, if frames last 12 and 40 ms in turn, though neither is slower than 25 a second.

### For the owner to decide

Each of these was seen, and none breaks a written rule.

- **Undo loses a can that came in a link.** Press "Let it in" and then Undo. The new can is neither on the shelf nor in the barn, there's no Redo, and the address no longer holds its link.
- **A reload in mid-recording loses the recording,** and the browser doesn't ask first, as it does while a tune is being stored.
- **A surprise that wasn't saved is gone after it's replaced and the page is reloaded.** No notice says that it was let go.
- **When the browser won't store a replaced can, a reload loses it.** The notice says that Undo brings it back, but not that this lasts only until a reload, as a tune's notice does.
- **An altered link can pass for the real one.** With each character of a 256-character tune changed in turn, 72 of the links were still offered.
- **A little dragging makes a long link.** Five seconds with the mouse took 5,363 characters, and Copy link doesn't warn that an app may cut it short.
- **Pause and Stop ignore a second finger.** Tapping Pause while a finger holds the bar does nothing, and nor does tapping Stop while one holds a can. This was with emulated touch.

### What was tried

All on the built page in Chromium, unless it says otherwise.

- **Tunes:** Four recordings of random moves and changes at uneven frame rates, each then held, paused and moved 120 times with Loop on. All 995 pictures that were compared matched the recording, and the player's shelf and barn were unchanged. Also a tune of no length, and a list with ten one-minute tunes of dragging, which loaded in half a second.
- **The bar:** The mouse, keys and emulated touch, a release outside the window, two buttons at once, a long press, its very end, and a link's offer arriving while it's held. Eight sizes of screen.
- **Sound:** Exact silence while paused, held, muted and stopped, and sound again afterward.
- **Saving:** Names with emoji, slashes, control characters or nothing, and too long a name from an input method. A reload just after a rename, a browser that refuses writes, and a second tab that removes, brings back and renames a paused tune.
- **Links:** Bad escapes, extra characters, one tune kept twice, and a can and a tune in one address.
- **The rules alone:** Turn over after 600 random histories, at rest and in motion, and shakes at steady and uneven frame rates.

Not tried: other browsers, a real touch screen, a screen reader, a hidden tab, or killing the browser.
