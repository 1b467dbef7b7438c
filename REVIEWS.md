# Reviews

## 2027-01-08, at 037a823

One small bug. No panic or wrong playback was found, and nothing was lost that README.md says is kept.

### Bug

**A shake gives too few calls at 15 frames a second.**

- *Input:* On a fresh page that draws every fourth frame of a 60 Hz screen, tap Bramble's name plate and press Shake.
- *Right answer:* At least 7 calls. README.md says that shaking one of the first six cans upright gives "at least 7 down to 10 a second".
- *What it did:* 6 calls in each of 10 shakes, counted in the sound that Chromium played. Dolly gave 6 in 6 shakes of 10. At 30 and 60 frames a second, the same count gave Bramble's 14. Running the rules alone, Buttercup and Clover can also give 6 at a steady 12 frames a second, and Buttercup gives 13, not 14, if frames last 12 and 40 ms in turn, though neither is slower than 25 a second.

### For the owner to decide

Each of these was seen, and none breaks a written rule.

- **Undo loses a can that came in a link.** Press "Let it in" and then Undo. The new can is neither on the shelf nor in the barn, there's no Redo, and the address no longer holds its link.
- **A reload in mid-recording loses the recording,** and the browser doesn't ask first, as it does while a tune is being stored.
- **A surprise that wasn't saved is gone after it's replaced and the page is reloaded.** No notice says that it was let go.
- **When the browser won't store a replaced can, a reload loses it.** The notice says that Undo brings it back, but not that this lasts only until a reload, as a tune's notice does.
- **An altered link can pass for the real one.** With each character of a 256-character tune changed in turn, 72 of the links were still offered.
- **A little dragging makes a long link.** Five seconds with the mouse took 5,363 characters, and Copy link doesn't warn that an app may cut it short.
- **Pause and Stop ignore a second finger.** Tapping Pause while a finger holds the bar does nothing, and nor does tapping Stop while one holds a can. This was with emulated touch.

### What was tried

All on the built page in Chromium, unless it says otherwise.

- **Tunes:** Four recordings of random moves and changes at uneven frame rates, each then held, paused and moved 120 times with Loop on. All 995 pictures that were compared matched the recording, and the player's shelf and barn were unchanged. Also a tune of no length, and a list with ten one-minute tunes of dragging, which loaded in half a second.
- **The bar:** The mouse, keys and emulated touch, a release outside the window, two buttons at once, a long press, its very end, and a link's offer arriving while it's held. Eight sizes of screen.
- **Sound:** Exact silence while paused, held, muted and stopped, and sound again afterward.
- **Saving:** Names with emoji, slashes, control characters or nothing, and too long a name from an input method. A reload just after a rename, a browser that refuses writes, and a second tab that removes, brings back and renames a paused tune.
- **Links:** Bad escapes, extra characters, one tune kept twice, and a can and a tune in one address.
- **The rules alone:** Turn over after 600 random histories, at rest and in motion, and shakes at steady and uneven frame rates.

Not tried: other browsers, a real touch screen, a screen reader, a hidden tab, or killing the browser.

## 2027-01-08, a second look, at 71252dd

Two bugs, both on small screens. This review looked where the one above didn't. The code is the same, so that review's bug is still open.

### Bugs

**1. Scrolling on a phone changes the chosen can's parts.**

- *Input:* On a fresh page at 390 by 844, with emulated touch, scroll down 350 pixels to the workbench. Swipe straight up to scroll on toward the tunes and the barn, with the finger setting off from the Reed slider, 60 pixels from the screen's left edge.
- *Right answer:* The page scrolls, and Buttercup keeps her 32 mm reed. Nobody asked for a change, and on a phone the only way to the tunes and the barn is past these sliders.
- *What it did:* The page scrolled, and her reed became 7 mm, which made the cow a visitor. That was stored. After a reload Undo was off and the barn was empty, so her old parts were gone. With the sliders in view, of swipes that set off every 10 pixels down the part that scrolls, 14 of 53 changed a part, and at 844 by 390, 14 of 38 did. A swipe from the Tilt slider likewise tilted the shelf to 114°. A bare slider in Chromium does the same.

**2. At 400% zoom there's no shelf.**

- *Input:* A window of 320 by 256 or 320 by 200, which is what a 1280 by 1024 or 1280 by 800 one becomes at 400%.
- *Right answer:* The cans can be seen and tapped, as they can on an upright phone.
- *What it did:* The shelf was 0 pixels wide, though the buttons were still there. At 427 by 267, which is 300%, it was 95 pixels wide.

### For the owner to decide

Each of these was seen, and none breaks a written rule.

- **A click that's just too late for Pause throws a link's tune away.** At 1280 by 800, press "Play it", and click where Pause was 0.1 or 0.7 seconds after the tune ends. The offer has come back, and a click outside it counts as "No thanks". The tune isn't kept, and neither the address nor the Back button has its link.
- **A dropped connection ends the sound until a reload.** The synthesizer is only fetched at the first press. If that fails, a notice blames the browser for 5 seconds, and the page stays silent once the connection is back, with Sound shown as on. If the fetch takes 2 seconds, the first call isn't heard at all.
- **Thirty tunes in the list halve the frame rate.** Rocking ran at 47 to 55 frames a second with none, and at 23 to 30 with thirty short ones, in four turns each. Below 25, a shake loses calls. This was with no GPU.
- **A killed browser put the shelf back to the first six cans,** as README.md warns that it may. The barn and the tunes were all there, but a can that was only on the shelf was gone.
- **In high-contrast mode, nothing shows which opening is fitted,** and a tune's bar is just a knob with no track.

### What was tried

All on the built page in Chromium, unless it says otherwise.

- **Leaving and coming back:** A tab hidden in mid-call while recording, a frozen tab and the Back button while another tab made changes, the site's data cleared under an open page, and killing the browser.
- **Sound:** 24 cans at the ends of each part's range and on each side of the lines between creatures, listened to against what the workbench says. Each ended in exact silence. Also shaking by hand at three speeds, flicks both ways, and, in the rules alone, shakes upside down at 11 frame rates.
- **Touch and keys:** Name plates under a wide finger, a second finger during a slide, changing cans in the middle of an input method's word, a double click or a held Enter on Remove, and the shortcuts from sliders, from an offer, with Caps Lock and from the number pad.
- **Size:** 301 cans in the barn, and 100 tunes.
- **Random use:** About 1,400 clicks, taps, drags and keys, with no panic. The shelf, the barn and the tunes were the same after a reload.
- **Looks:** Dark mode, high contrast, zoom, and wide or right-to-left names.

Not tried: other browsers, a real touch screen, or a screen reader.
