// The bar, as a slider.
import test_tabs { BrowserTab, css, open_tab, wait }
import ./helpers {
  NoAudio, NoViewport, Screen, desktop, dolly_flips_in, is_upright_and_silent, copy_tune_link,
  open_on, readout, record_late_lamb, upright_phone,
}
import ./state/audio
import ./views/portraits

with test_tabs, audio.AudioDevice = NoAudio {}, portraits.Viewport = NoViewport {}

const bar = "Progress"

// Only the frames that are looked at need to be drawn quickly.
fn one_second_in(screen: Screen = desktop) -> BrowserTab {
  tab = open_on(screen, frame_rate: 25)
  record_late_lamb(tab)
  tab.click("Play")
  wait(1s)
  tab
}

// How many pixels along the bar this second of the late lamb is.
fn along(tab: BrowserTab, second: F64) -> F64 { tab.bounding_box(bar).width * second / 6.0 }

fn point(tab: BrowserTab, second: F64) { tab.point_at(bar, along(tab, second), 22.0) }

fn time(tab: BrowserTab) -> Text { readout(tab)[1].replace(" of 6.0 s", "") }

test "a click on the bar plays on from there, and a tune waits while the bar is held" {
  set_time_limit(3m)
  tab = one_second_in()
  tab.click(bar)
  expect time(tab) == "3.0" and tab.is_visible("Pause") and tab.is_focused(bar)
  expect dolly_flips_in(tab, 1s)
  wait(2s)
  tab.click("Play")
  point(tab, 0.5)
  tab.pointer_down()
  point(tab, 4.5)
  expect time(tab) == "4.5" and tab.count(css("#spot-2 .sounding")) == 1
  point(tab, 2.0)
  wait(5s)
  expect time(tab) == "2.0" and is_upright_and_silent(tab)
  tab.pointer_up()
  point(tab, 5.0)
  expect dolly_flips_in(tab, 2s)
}

test "the arrows move a paused tune by a second, and leave it paused and its link as it was" {
  tab = open_tab("/")
  record_late_lamb(tab)
  link = copy_tune_link(tab, "Tune 1")
  tab.click("Play")
  wait(1500ms)
  tab.click("Pause")
  tab.focus(bar)
  steps = [
    ("right", "2.5"),
    ("left", "1.5"),
    ("left", "0.5"),
    ("left", "0.0"),
    ("alt+right", "0.0"),
    ("up", "1.0"),
    ("end", "6.0"),
    ("right", "6.0"),
    ("down", "5.0"),
    ("home", "0.0"),
  ]

  for (key, shown) in steps {
    tab.press(key)
    wait(200ms)
    expect time(tab) == shown and tab.attribute(bar, "aria-valuetext") == "{shown} of 6.0 seconds"
  }

  expect tab.is_visible("Play")
  tab.click("Stop")
  expect tab.is_enabled("Record") and copy_tune_link(tab, "Tune 1") == link
  tab.reload()
  wait(100ms)
  expect copy_tune_link(tab, "Tune 1") == link
}

test "the arrows move a tune that's playing, and it plays on" {
  tab = open_tab("/")
  record_late_lamb(tab)
  tab.click("Play")
  wait(1s)
  for key in ["right", "right", "left"] { tab.press_in(bar, key) }
  expect dolly_flips_in(tab, 2s)
}

test "a click on the very end ends the tune, or starts it over with Loop on" {
  set_time_limit(3m)
  tab = one_second_in()
  for is_looping in [false, true] {
    if is_looping {
      for control in ["Loop", "Play"] { tab.click(control) }
      wait(1s)
    }

    point(tab, 5.995)
    tab.pointer_down()
    tab.pointer_up()
    if is_looping {
      expect dolly_flips_in(tab, 4s)
    } else {
      wait(60ms)
      expect tab.is_disabled("Stop") and tab.is_visible("Play") and is_upright_and_silent(tab)
    }
  }
}

test "a tune that's dragged past its end waits there, and stays paused if it was" {
  set_time_limit(3m)
  tab = one_second_in()
  point(tab, 3.0)
  tab.pointer_down()
  point(tab, 7.0)
  wait(500ms)
  expect time(tab) == "6.0"
  point(tab, -1.0)
  tab.pointer_up()
  expect time(tab) == "0.0"
  tab.click("Pause")
  point(tab, 3.0)
  tab.pointer_down()
  point(tab, 7.0)
  tab.pointer_up()
  wait(500ms)
  expect time(tab) == "6.0"
  tab.click("Play")
  wait(60ms)
  expect tab.is_disabled("Stop")
}

test "a finger can stray off the bar, which is held until the last finger leaves it" {
  set_time_limit(3m)
  tab = one_second_in(screen: upright_phone)
  tab.finger_down(bar, along(tab, 3.0), 2.0)
  expect time(tab) == "3.0"
  tab.finger_move(bar, along(tab, 3.0), 80.0)
  tab.finger_move(bar, along(tab, 2.0), 80.0)
  expect time(tab) == "2.0"
  tab.finger_down(bar, along(tab, 5.0), 42.0, finger: 2)
  tab.finger_up(finger: 2)
  wait(500ms)
  expect time(tab) == "5.0"
  tab.finger_move(bar, along(tab, 3.0), 22.0)
  if each(true, false) { tab.finger_up() } else { tab.cancel_touch() }
  expect dolly_flips_in(tab, 1s)
}

test "a tune that's started under a held bar waits, but Stop lets go of the bar" {
  set_time_limit(3m)
  tab = one_second_in()
  point(tab, 3.0)
  tab.pointer_down()
  tab.press_in("Play Tune 1", "enter")
  wait(500ms)
  expect time(tab) == "0.0" and tab.is_visible("Pause")
  for control in ["Stop", "Play"] { tab.press_in(control, "enter") }
  wait(1s)
  expect time(tab) == "1.0"
}

test "while recording, the bar only shows the seconds" {
  tab = open_tab("/")
  tab.click("Record")
  tab.click("Tidy up")
  wait(1s)
  tab.click(css(".bar"))
  tab.press("right")
  wait(1s)
  expect readout(tab) == ["Recording", "2.0 of 60.0 s"] and tab.count(css("[role=slider]")) == 0
}
