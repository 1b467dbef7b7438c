// A finger on a slider either scrolls the page or works the slider.
import test_tabs { BrowserTab, css, wait }
import ./helpers {
  NoAudio, Screen, buttercup, on_bench, open_with_notice_gone, readout, sideways_phone, titles,
  upright_phone,
}
import ./state/audio

with test_tabs, audio.AudioDevice = NoAudio {}

// Sets off from this far along a control, and returns whether the page scrolled. The finger goes no
// higher than the top of the screen.
fn swipe(tab: BrowserTab, control: Str, along: F64, right: F64, down: F64) -> Bool {
  box = tab.bounding_box(control)
  (x, y) = (along * box.width, box.height / 2.0)
  tab.finger_down(control, x, y)
  top = tab.bounding_box(css("main")).y
  tab.finger_move(control, x + right, max(y + down, 1.0 - tab.bounding_box(control).y))
  tab.finger_up()
  wait(200ms)
  tab.bounding_box(css("main")).y != top
}

fn swipe_up_from_each_slider(tab: BrowserTab) {
  for (slider, along) in [("Reed", 0.1), ("Weight", 0.95), ("Leak", 0.95), ("Tilt", 0.95)] {
    tab.scroll_by(css("main"), 0.0, -2000.0)
    expect swipe(tab, slider, along, 0.0, -150.0)
  }
}

test "a swipe up from a slider scrolls the page, and changes no part and no tilt" {
  set_time_limit(2m)
  tab = open_with_notice_gone(each(upright_phone, sideways_phone))
  swipe_up_from_each_slider(tab)
  expect on_bench(tab) == buttercup and tab.texts(css(".tilt .number")) == ["0°"]
  expect ["Weight", "Leak", "Reed", "Tilt"].map(it => tab.value(it)) == ["120", "10", "32", "0"]
  expect tab.is_disabled("Undo")
  tab.reload()
  expect on_bench(tab) == buttercup
}

test "scrolling records nothing, and a sideways drag and a tap still set a slider" {
  set_time_limit(2m)
  tab = open_with_notice_gone(upright_phone)
  tab.click("Record")
  swipe_up_from_each_slider(tab)
  tab.click("Stop")
  expect titles(tab).is_empty()
  tab.finger_down("Reed", 0.77 * tab.bounding_box("Reed").width, 12.0)
  tab.finger_move("Reed", 0.0, 12.0)
  expect on_bench(tab).reed == 4
  tab.finger_up()
  tab.click("Undo")
  expect on_bench(tab) == buttercup and tab.is_disabled("Undo")
  tab.tap("Reed")
  expect on_bench(tab).reed == 22
}

test "a finger works a slider if it sets off more sideways than up or down, and otherwise scrolls" {
  set_time_limit(3m)
  tab = open_with_notice_gone(upright_phone)
  tab.scroll_by(css("main"), 0.0, 200.0)
  for (right, down) in [(-80, -60), (-80, 60), (80, -60), (-60, -80), (60, -80), (60, 80)] {
    is_sideways = right.abs() > down.abs()
    expect swipe(tab, "Weight", 0.5, F64(right), F64(down)) == not is_sideways
    expect (on_bench(tab) != buttercup) == is_sideways
    if is_sideways { tab.click("Undo") }
    expect on_bench(tab) == buttercup and tab.is_disabled("Undo")
  }
}

test "a slide that turns upward goes on sliding, and the page stays put" {
  set_time_limit(2m)
  tab = open_with_notice_gone(upright_phone)
  tab.finger_down("Reed", 200.0, 12.0)
  box = tab.bounding_box("Reed")
  tab.finger_move("Reed", 170.0, 12.0)
  tab.finger_move("Reed", 0.0, -250.0)
  tab.finger_up()
  expect on_bench(tab).reed == 4 and tab.bounding_box("Reed") == box
}

test "a finger that rests on a slider, or is interrupted there, doesn't move its knob" {
  set_time_limit(2m)
  tab = open_with_notice_gone(upright_phone)
  tab.finger_down("Reed", 20.0, 12.0)
  wait(300ms)
  expect tab.value("Reed") == "32"
  tab.cancel_touch()
  expect tab.value("Reed") == "32" and tab.is_disabled("Undo")
  tab.press_in("Reed", "left")
  expect on_bench(tab).reed == 31
}

test "each tap sets a slider just as a click there does, in a step of its own" {
  set_time_limit(3m)
  tab = open_with_notice_gone(upright_phone)
  slider = each("Weight", "Leak", "Reed", "Tilt")
  places = [3.0, 40.0, 101.0, 200.0, tab.bounding_box(slider).width.floor() - 3.0]
  var tapped = List<Text>()
  for x in places {
    tab.finger_down(slider, x, 12.0)
    tab.finger_up()
    tapped.push(tab.value(slider))
  }

  if slider != "Tilt" {
    tab.click("Undo")
    expect tab.value(slider) == tapped[3]
  }

  for at, x in places {
    tab.point_at(slider, x, 12.0)
    tab.pointer_down()
    tab.pointer_up()
    expect tab.value(slider) == tapped[at]
  }
}

test "turning the wheel while the mouse rests on the shelf tilts nothing, and records nothing" {
  set_time_limit(2m)
  screen = each(Screen { width: 427, height: 267, is_phone: true }, upright_phone)
  (tab, stage) = (open_with_notice_gone(screen), css(".stage"))
  tab.click("Record")
  tab.point_at(stage, -390.0, 0.0)
  tab.pointer_down()
  top = tab.bounding_box(stage).y
  tab.scroll_by(stage, 0.0, 60.0)
  wait(500ms)
  expect tab.bounding_box(stage).y != top
  expect tab.value("Tilt") == "0" and readout(tab)[0] == "Make a move"
}
