import test_tabs { becomes_true, css, open_tab, wait }
import ./helpers { NoAudio, NoViewport, buttercup, dolly, is_upright_and_silent, on_bench }
import ./state/audio
import ./views/portraits

with test_tabs, audio.AudioDevice = NoAudio {}, portraits.Viewport = NoViewport {}

test "a name plate puts its can on the bench without flipping it" {
  tab = open_tab("/")
  expect on_bench(tab) == buttercup
  tab.click("Work on Dolly")
  wait(500ms)
  expect on_bench(tab) == dolly
  expect tab.count(css(".sounding")) == 0
}

test "Enter or Space on a name plate puts its can on the bench, and moves no can" {
  tab = open_tab("/")
  for (name, key) in [("Zorp", "enter"), ("Clover", "space")] {
    tab.press_in("Work on {name}", key)
    wait(500ms)
    expect tab.value("Name") == name and is_upright_and_silent(tab)
  }
}

test "new parts are drawn in the chosen can, and in no other" {
  tab = open_tab("/")
  tab.click("Work on Dolly")
  tab.type("Weight", "200")
  tab.type("Leak", "100")
  tab.type("Reed", "40")
  tab.click("wide, ah")
  expect tab.attribute(css("#spot-2 .lead"), "height") == "28"
  expect tab.attribute(css("#spot-2 .leak"), "width") == "16"
  expect tab.attribute(css("#spot-2 .reed"), "x2") == "76"
  expect tab.attribute(css("#spot-2 .mouth"), "data-opening") == "wide"
  tab.click("Work on Buttercup")
  expect on_bench(tab) == buttercup
}

test "each part's slider covers just that part's range" {
  tab = open_tab("/")
  for (part, lowest, highest) in [("Weight", 20, 200), ("Leak", 0, 100), ("Reed", 4, 40)] {
    expect tab.attribute(part, "min") == "{lowest}" and tab.attribute(part, "max") == "{highest}"
  }
}

test "the reed's length decides the creature" {
  tab = open_tab("/")
  for (reed, creature) in [(8, "visitor"), (9, "lamb"), (19, "lamb"), (20, "cow")] {
    tab.type("Reed", "{reed}")
    expect tab.texts(css(".species")) == [creature]
    expect tab.count(css("#spot-1 .cutaway.creature-{creature}")) == 1
  }
}

test "a reed falls silent at once if its air is taken away in the middle of a call" {
  tab = open_tab("/")
  tab.click("Flip")
  wait(600ms)
  expect tab.count(css(".sounding")) == 1
  tab.type("Leak", "100")
  tab.type("Weight", "20")
  wait(40ms)
  expect tab.count(css(".sounding")) == 0
}

test "Shake stutters, and Roll goes three times round" {
  tab = open_tab("/")
  tab.set_frame_rate(20)
  tab.click("Shake")
  wait(2s)
  expect tab.texts(css(".bubble")) == ["Mo-mo-mo-mo-mo-mo"]
  tab.click("Roll")
  wait(5s)
  expect tab.attribute(css("#spot-1 .turning"), "transform") == "rotate(1080.0)"
}

test "a can whose name is rubbed out is Nameless" {
  tab = open_tab("/")
  tab.type("Name", "  ")
  expect tab.texts(css("#spot-1 .name-plate")) == ["Nameless"]
}

test "the chart tells what a flip will do, and the gauge follows the real one" {
  tab = open_tab("/")
  expect tab.texts(css("figcaption > *")) == ["“Moooooooo”", "1.7 s, up to 132 Hz (C3)"]
  expect tab.texts(css(".need-label")) == ["reed starts at 37 mL/s"]
  expect tab.attribute(css(".need"), "y1") == "-29.6"
  expect tab.attribute(css("#gauge"), "height") == "0"
  tab.click("Flip")
  wait(1s)

  // That's 68 mL/s, at 1.25 to a unit.
  expect tab.attribute(css("#gauge.enough"), "height") == "54"
}

test "a can that's too weak for its reed says why, and sinks in silence" {
  tab = open_tab("/")
  tab.type("Weight", "20")

  // By hand, 60 × 70 × 950 / 4400 steps a tick is 34 mL/s, and the leak takes a quarter.
  expect tab.has_text(css("figcaption"), "The air only reaches 25 mL/s.")
  expect tab.texts(css(".second")) == ["0 s", "1 s", "2 s", "3 s", "4 s", "5 s"]
  tab.click("Flip")
  wait(1s)
  expect tab.attribute(css("#gauge.too-weak"), "height") == "20"
  expect tab.count(css(".sounding")) == 0 and tab.count(css(".bubble")) == 0
}

test "the chart is gold only above the reed's need, and its gauge is the chosen can's" {
  tab = open_tab("/")
  tab.click("Flip Clover")
  wait(1s)

  // By hand, Clover needs 27 mL/s and gets 56.6.
  expect (tab.attribute(css("path.enough"), "d") else "").starts_with("M0 -21.6L")
  expect tab.attribute(css("#gauge"), "height") == "45"
}

test "playing another can in the middle of a slide doesn't rebuild that can" {
  set_time_limit(2m)
  tab = open_tab("/")
  tab.set_frame_rate(10)
  tab.point_at("Weight", 100.0, 12.0)
  tab.pointer_down()
  tab.press("2")
  tab.point_at("Weight", 300.0, 12.0)
  tab.pointer_up()
  tab.click("Work on Dolly")
  expect on_bench(tab) == dolly
}

test "the mouse on a part's slider keeps the bench on its can, but the mouse on Tilt doesn't" {
  set_time_limit(2m)
  (slider, shown) = each(("Weight", "Buttercup"), ("Tilt", "Dolly"))
  tab = open_tab("/")
  tab.set_frame_rate(10)
  tab.point_at(slider, 100.0, 12.0)
  tab.pointer_down()
  tab.press("2")
  expect tab.value("Name") == shown
  tab.pointer_up()
  expect tab.value("Name") == shown
}

test "a slide changes only the can that it began on, however another is played meanwhile" {
  set_time_limit(3m)
  (tab, stage) = (open_tab("/"), css(".stage"))
  tab.set_frame_rate(10)
  how = each("key", "tap", "drag")
  for part in ["Weight", "Leak", "Reed"] {
    tab.click("Work on Buttercup")
    tab.finger_down(part, 100.0, 12.0)
    tab.finger_move(part, 150.0, 12.0)
    halfway = tab.value(part)
    if how == "key" { tab.press("2") } else { tab.finger_down(stage, 0.0, -140.0, finger: 2) }
    if how == "drag" { tab.finger_move(stage, 50.0, -140.0, finger: 2) }
    if how != "key" { tab.finger_up(finger: 2) }
    tab.finger_move(part, 250.0, 12.0)
    tab.finger_up()
    expect tab.value("Name") == "Buttercup" and tab.value(part) != halfway
    expect becomes_true(1s, () => tab.count(css(`#spot-2 .turning[transform="rotate(0.0)"]`)) == 0)
    tab.click("Work on Dolly")
    expect on_bench(tab) == dolly
  }
}

test "another can can be chosen once a slide has ended, however it ends" {
  set_time_limit(2m)
  tab = open_tab("/")
  tab.set_frame_rate(10)
  match each("off the slider", "canceled", "in another tab") {
    "off the slider" => {
      tab.point_at("Weight", 100.0, 12.0)
      tab.pointer_down()
      tab.point_at(css(".stage"), 0.0, -140.0)
      tab.pointer_up()
    }
    "canceled" => {
      tab.finger_down("Weight", 100.0, 12.0)
      tab.cancel_touch()
    }
    else => {
      tab.finger_down("Weight", 100.0, 12.0)
      tab.hide()
      tab.show()
    }
  }

  tab.press("3")
  expect tab.value("Name") == "Zorp"
}
