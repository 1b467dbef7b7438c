import test_tabs { BrowserTab, becomes_true, css, open_tab, wait }
import ./helpers { NoAudio, NoViewport }

with test_tabs, audio.AudioDevice = NoAudio {}, portraits.Viewport = NoViewport {}

test "the shelf opens with six quiet cans" {
  tab = open_tab("/")
  names: List<Text> = ["Buttercup", "Dolly", "Zorp", "Bramble", "Ambassador", "Clover"]
  expect tab.texts(css(".name-plate")) == names
  wait(1s)
  expect tab.count(css(".sounding")) == 0
}

test "a flipped can sounds until its weight lands" {
  tab = open_tab("/")

  // A weight of 120 g is 20 high, and the chamber runs from 4 down to 82.
  expect tab.attribute(css("#spot-1 .weight"), "transform") == "translate(0 62.0)"
  tab.click("Flip Buttercup")
  wait(1s)
  expect tab.count(css(".sounding")) == 1 and tab.count(css("#spot-1 .sounding")) == 1
  wait(2s)
  expect tab.count(css(".sounding")) == 0
  expect tab.attribute(css("#spot-1 .turning"), "transform") == "rotate(180.0)"
  expect tab.attribute(css("#spot-1 .weight"), "transform") == "translate(0 4.0)"
}

test "the sound can be turned off and on" {
  tab = open_tab("/")
  tab.click("Sound")
  expect tab.attribute("Sound", "aria-pressed") == "false"
  tab.click("Sound")
  expect tab.attribute("Sound", "aria-pressed") == "true"
}

test "a bubble spells each call, and then goes" {
  tab = open_tab("/")
  tab.click("Flip Bramble")
  wait(1800ms)
  expect tab.texts(css(".bubble")) == ["Baaaah"]
  wait(1s)
  expect tab.count(css(".bubble")) == 0
}

test "the shelf turns over, tilts and is tidied" {
  tab = open_tab("/")
  tab.click("Turn over")
  wait(900ms)
  expect tab.count(css(".sounding")) == 6 and tab.value("Tilt") == "180"
  tab.type("Tilt", "-90")
  wait(2s)

  // On its side the shelf is 800 high, in a stage of 660.
  expect tab.attribute(css(".shelf"), "transform") == "scale(0.825) rotate(-90.0)"
  expect tab.texts(css(".tilt .number")) == ["-90°"]
  tab.click("Tidy up")
  expect tab.value("Tilt") == "0"
}

test "rocking stops when it's pressed again, or when the shelf is given other work" {
  tab = open_tab("/")
  for stopper in ["Rock", "Stampede", "Tidy up"] {
    tab.click("Rock")
    wait(500ms)
    expect tab.attribute("Rock", "aria-pressed") == "true" and tab.value("Tilt") != "0"
    tab.click(stopper)
    expect tab.attribute("Rock", "aria-pressed") == "false" and tab.value("Tilt") == "0"
  }
}

test "a browser that has no sound says so" {
  tab = open_tab("/")
  expect tab.count(css(".toast")) == 0
  tab.click("Flip Zorp")
  expect tab.has_text(css(".toast"), "won't play the cans' sound")
}

test "the keys play the herd, except while a name is being typed" {
  tab = open_tab("/")
  tab.press("5")
  wait(1s)
  expect tab.count(css("#spot-5 .sounding")) == 1 and tab.value("Name") == "Ambassador"
  tab.press("t")
  expect tab.value("Tilt") == "180"
  tab.press_in("Name", "t")
  expect tab.value("Tilt") == "180"
}

test "the page fits a small phone" {
  set_time_limit(2m)
  tab = open_tab("/")
  tab.resize(340, 700)
  tab.type("Name", "WWWWWWWWWWWWWWWW")
  tab.click("Save")
  expect not tab.overflows_horizontally(css("html"))
  expect not tab.overflows_horizontally(css(".barn"))
}

test "random handling never breaks the page" {
  set_time_limit(3m)
  tab = open_tab("/")
  tab.set_frame_rate(4)
  tab.run_random_steps(60)
}

test "S shakes the chosen can, and R rolls it" {
  tab = open_tab("/")
  tab.set_frame_rate(20)
  tab.press("s")
  wait(1s)
  expect tab.has_text(css(".bubble"), "Mo-mo-mo")
  expect tab.attribute(css("#spot-1 .turning"), "transform") == "rotate(0.0)"
  tab.press("r")
  wait(5s)
  expect tab.attribute(css("#spot-1 .turning"), "transform") == "rotate(1080.0)"
}

test "a bubble stays above its can on a tilted shelf" {
  tab = open_tab("/")
  tab.set_frame_rate(20)
  tab.type("Tilt", "90")
  wait(3s)
  tab.press("1")
  wait(1s)

  // A quarter turn carries the can from (-252, -146) to (146, -252).
  expect tab.attribute(css(".bubble"), "transform") == "translate(146 -386)"
}

test "each number key flips its own can, once however long it's held" {
  tab = open_tab("/")
  tab.set_frame_rate(10)
  for number in 1..=6 {
    tab.key_down("{number}")
    tab.key_repeat("{number}")
    tab.key_up("{number}")
    wait(1s)
    expect tab.attribute(css("#spot-{number} .turning"), "transform") == "rotate(180.0)"
    expect tab.count(css(`.turning[transform="rotate(0.0)"]`)) == 6 - number
  }
}

test "the keys and the bench's buttons move the chosen can, and no other" {
  tab = open_tab("/")
  tab.set_frame_rate(10)
  tab.click("Work on Dolly")
  control = each("s", "r", "Flip", "Shake", "Roll")
  if control.size == 1 { tab.press(control) } else { tab.click(control) }
  expect becomes_true(1s, () => tab.count(css("#spot-2 .sounding")) == 1)
  expect tab.count(css(".bubble")) == 1
}

test "a call takes as long on a slow screen as on a fast one" {
  tab = open_tab("/")
  tab.set_frame_rate(each(10, 60, 144))
  tab.click("Flip Buttercup")

  // The can takes 0.2 s to turn far enough, and the workbench says that the call lasts 1.7 s.
  wait(1800ms)
  expect tab.count(css(".sounding")) == 1
  wait(300ms)
  expect tab.count(css(".sounding")) == 0
}

test "a weight waits while its tab is hidden, and then carries on" {
  tab = open_tab("/")
  tab.click("Flip Buttercup")
  wait(600ms)
  tab.hide()
  wait(1m)
  tab.show()
  wait(600ms)
  expect tab.count(css("#spot-1 .sounding")) == 1
}

// Holds a key down for a second, while it repeats as a keyboard's does.
fn hold(tab: BrowserTab, key: Str) {
  tab.key_down(key)
  for _ in 0..25 {
    wait(40ms)
    tab.key_repeat(key)
  }

  tab.key_up(key)
}

test "holding Enter on a can flips it once" {
  tab = open_tab("/")
  tab.set_frame_rate(10)
  tab.focus("Flip Dolly")
  hold(tab, "enter")
  expect tab.attribute(css("#spot-2 .turning"), "transform") == "rotate(180.0)"
}

// Where the shelf and its cans are, and what they're saying.
fn pose(tab: BrowserTab) -> List<Text> {
  angles = List.filled_by(6, at => tab.attribute(css("#spot-{at + 1} .turning"), "transform"))
  angles.map(it => it else "") + [tab.value("Tilt")] + tab.texts(css(".bubble"))
}

test "a key that's held on any control that moves a can does what one press does" {
  set_time_limit(2m)
  (control, key) = each(
    ("Flip Dolly", "enter"),
    ("Flip Dolly", "space"),
    ("Flip", "enter"),
    ("Shake", "enter"),
    ("Roll", "enter"),
    ("Turn over", "enter"),
    ("Stampede", "enter"),
    ("Rock", "enter"),
    ("Put Buttercup on the shelf", "enter"),
  )

  (pressed, held) = (open_tab("/"), open_tab("/", browser: "other"))
  for tab in [pressed, held] {
    tab.set_frame_rate(10)
    tab.click("Save")
    tab.focus(control)
  }

  at_rest = pose(held)
  pressed.press(key)
  hold(held, key)
  expect pose(held) == pose(pressed) and pose(held) != at_rest
}

test "the arrow keys tip the can that has the focus" {
  tab = open_tab("/")
  tab.set_frame_rate(10)
  for _ in 0..3 { tab.press_in("Flip Dolly", "right") }
  tab.press("alt+right")
  wait(2s)
  expect tab.attribute(css("#spot-2 .turning"), "transform") == "rotate(30.0)"
}

test "the keyboard can tip any one can either way, gently or far enough to call" {
  set_time_limit(2m)
  number = each(1..=6)
  (key, sign) = if number % 2 == 0 { ("right", 1) } else { ("left", -1) }
  tab = open_tab("/")
  tab.set_frame_rate(10)
  tab.focus(css("#spot-{number} .mount"))
  for (presses, angle, calls) in [(10, 100, 0), (6, 160, 1)] {
    for _ in 0..presses { tab.press(key) }
    wait(600ms)
    expect tab.count(css("#spot-{number} .sounding")) == calls
    wait(600ms)
    expect tab.attribute(css("#spot-{number} .turning"), "transform") == "rotate({sign * angle}.0)"
  }

  expect tab.count(css(`.turning[transform="rotate(0.0)"]`)) == 5
  expect tab.count(css("#spot-{number}.chosen")) == 1
}

// Presses Turn over, counts the cans that then call together, and waits for them to finish.
fn calls_on_turning_over(tab: BrowserTab) -> Int {
  tab.click("Turn over")
  wait(900ms)
  calling = tab.count(css(".sounding"))
  wait(4s)
  calling
}

// How far each can is from upright, as it's drawn.
fn facings(tab: BrowserTab) -> List<F64> {
  tilt = tab.value("Tilt").to_float() else panic("Tilt has no number")
  pose(tab)[..6].map(drawn => {
    turn = drawn.replace("rotate(", "").replace(")", "").to_float() else panic("no angle is drawn")
    (turn + tilt).floor_mod(360.0)
  })
}

test "Turn over calls from the shelf's side, or from just past it" {
  tab = open_tab("/")
  tab.set_frame_rate(10)
  for tilt in each("180 90", "91", "95").split(' ') {
    tab.type("Tilt", tilt)
    wait(5s)
  }

  expect calls_on_turning_over(tab) == 6
}

test "Turn over calls from a can that's tipped further than the shelf, and stands it on end" {
  tab = open_tab("/")
  tab.set_frame_rate(10)
  tab.type("Tilt", "60")
  for _ in 0..6 { tab.press_in("Flip Buttercup", "right") }
  wait(10s)
  expect calls_on_turning_over(tab) == 6 and tab.value("Tilt") == "180"
  expect facings(tab) == [0.0, 180.0, 180.0, 180.0, 180.0, 180.0]
}

test "Turn over calls there and back, and leaves every can upright" {
  tab = open_tab("/")
  tab.set_frame_rate(10)
  at_first = pose(tab)
  expect calls_on_turning_over(tab) == 6 and tab.value("Tilt") == "180"
  expect calls_on_turning_over(tab) == 6 and tab.value("Tilt") == "0"
  expect pose(tab) == at_first and facings(tab) == [0.0, 0.0, 0.0, 0.0, 0.0, 0.0]
}

test "a can with too little air is turned over in silence" {
  tab = open_tab("/")
  tab.set_frame_rate(10)
  tab.type("Weight", "20")
  tab.type("Tilt", "91")
  wait(5s)
  expect calls_on_turning_over(tab) == 5 and facings(tab)[0] == 180.0
}
