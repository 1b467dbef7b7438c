// What one press of Undo takes back.
import test_tabs { css, open_tab, wait }
import ./helpers {
  NoAudio, NoViewport, Screen, TestCan, buttercup, in_barn, on_bench, open_with_notice_gone,
  upright_phone,
}
import ./state/audio
import ./views/portraits

with test_tabs, audio.AudioDevice = NoAudio {}, portraits.Viewport = NoViewport {}

test "Undo takes back one edit at a time, on whichever can it was" {
  tab = open_tab("/")
  tab.type("Weight", "50")
  tab.type("Leak", "70")
  tab.click("Work on Zorp")
  tab.click("Undo")
  expect on_bench(tab) == TestCan { ..buttercup, weight: 50 }
  tab.click("Undo")
  expect on_bench(tab) == buttercup and tab.is_disabled("Undo")
}

test "one burst of typing is undone in one step" {
  tab = open_tab("/")
  for name in ["M", "Ma", "Mabel"] { tab.type("Name", name) }
  expect tab.texts(css("#spot-1 .name-plate")) == ["Mabel"]
  tab.click("Undo")
  expect tab.value("Name") == "Buttercup"
}

test "a slide is one step of Undo, whenever and however another can is played meanwhile" {
  set_time_limit(3m)

  // On a shorter screen, the test itself would scroll the slider away to reach the shelf.
  (tab, stage) = (open_with_notice_gone(Screen { ..upright_phone, height: 1200 }), css(".stage"))
  for how in ["held from before", "tapped", "tipped"] {
    tab.tap("Work on Buttercup")
    if how == "held from before" { tab.finger_down(stage, 0.0, -140.0, finger: 2) }
    tab.finger_down("Reed", 250.0, 12.0)
    tab.finger_move("Reed", 150.0, 12.0)
    expect on_bench(tab) != buttercup
    if how != "held from before" { tab.finger_down(stage, 0.0, -140.0, finger: 2) }
    if how != "tapped" { tab.finger_move(stage, 100.0, -140.0, finger: 2) }
    tab.finger_up(finger: 2)
    tab.finger_move("Reed", 0.0, 12.0)
    tab.finger_up()
    expect on_bench(tab) == TestCan { ..buttercup, reed: 4 }
    tab.click("Undo")
    expect on_bench(tab) == buttercup and tab.is_disabled("Undo")
  }
}

test "the rest of a slide can be undone after an Undo in the middle of it" {
  set_time_limit(2m)
  tab = open_with_notice_gone(upright_phone)
  tab.finger_down("Reed", 250.0, 12.0)
  tab.finger_move("Reed", 150.0, 12.0)
  tab.press_in("Undo", "enter")
  tab.finger_move("Reed", 0.0, 12.0)
  tab.finger_up()
  expect on_bench(tab).reed == 4
  tab.click("Undo")
  expect on_bench(tab) == buttercup
}

test "a surprise introduces itself, and Undo gets back the can from before" {
  tab = open_tab("/")
  for _ in 0..2 {
    tab.click("Surprise me")
    wait(500ms)
    expect tab.count(css("#spot-1 .sounding")) == 1 and tab.value("Name") != "Buttercup"
  }

  for _ in 0..2 { tab.click("Undo") }
  expect on_bench(tab) == buttercup
}

test "a can from the barn is undone apart from the edit after it, and only if it changed anything" {
  tab = open_tab("/")
  tab.click("Save")
  tab.click("Put Buttercup on the shelf")
  expect tab.is_disabled("Undo")
  tab.click("Work on Zorp")
  tab.click("Put Buttercup on the shelf")
  tab.type("Leak", "70")
  tab.click("Undo")
  expect on_bench(tab) == buttercup
  tab.click("Undo")
  expect tab.value("Name") == "Zorp"
}

test "Undo leaves the barn alone" {
  tab = open_tab("/")
  tab.click("Surprise me")
  tab.click("Undo")
  expect on_bench(tab) == buttercup and in_barn(tab) == [buttercup.as_listed()]
  tab.click("Surprise me")
  expect in_barn(tab) == [buttercup.as_listed()]
}

test "a change in another tab empties Undo, and the rest of an edit can still be undone" {
  (tab, other) = (open_tab("/"), open_tab("/"))
  tab.type("Name", "Ma")
  expect tab.is_enabled("Undo")
  other.click("Work on Dolly")
  other.type("Name", "Shaun")
  wait(100ms)
  expect tab.is_disabled("Undo")
  tab.type("Name", "Mabel")
  tab.click("Undo")
  expect tab.texts(css(".name-plate"))[..2] == ["Ma", "Shaun"]
}

// Each notch of a slider is a step of its own from the keyboard, and a held key makes 30 a second.
test "Undo still reaches a replaced can after more than a thousand small changes" {
  set_time_limit(6m)
  tab = open_tab("/")
  tab.set_frame_rate(1)
  tab.type("Name", "Mabel")
  tab.click("Surprise me")
  tab.type("Weight", "200")
  tab.type("Leak", "99")
  for _ in 0..501 {
    tab.press("right")
    tab.press("left")
  }

  while tab.is_enabled("Undo") and tab.value("Name") != "Mabel" { tab.click("Undo") }
  expect tab.value("Name") == "Mabel"
}
