import test_tabs { BrowserTab, css, open_tab, wait }
import ./helpers {
  NoAudio, NoViewport, is_upright_and_silent, readout, record_a_tap, record_duet, titles,
}
import ./state/audio
import ./views/portraits

with test_tabs, audio.AudioDevice = NoAudio {}, portraits.Viewport = NoViewport {}

// Listens for this many tenths of a second, and tells who called, and from which tenth to which.
fn calls(tab: BrowserTab, tenths: Int) -> List<(Text, Int, Int)> {
  var heard = List<(Text, Int, Int)>()
  for now in 1..=tenths {
    wait(100ms)
    for name in tab.texts(css(".cubby:has(.sounding) .name-plate")) {
      if heard.find_where(it => it.0 == name and it.2 == now - 1) is some(at) {
        heard[at].2 = now
      } else {
        heard.push((name, now, now))
      }
    }
  }

  heard
}

fn caption(tab: BrowserTab) -> List<Text> { tab.texts(css("figcaption small")) }

// By the workbench's trial, Buttercup calls from 0.22 s to 1.94 s after her flip, and Dolly from
// 0.18 s to 1.39 s after hers.
const duet: List<(Text, Int, Int)> = [("Buttercup", 3, 19), ("Dolly", 27, 38)]

test "a tune plays after a reload, and then all six cans are upright and silent" {
  tab = open_tab("/")
  record_duet(tab)
  tab.reload()
  wait(100ms)
  tab.click("Play Tune 1")
  expect calls(tab, 44) == duet
  expect readout(tab) == ["Tune 1", "4.4 of 4.5 s"] and not is_upright_and_silent(tab)
  expect caption(tab) == ["1.7 s, up to 132 Hz (C3)"]
  tab.click("Work on Dolly")
  expect caption(tab) == ["1.2 s, up to 331 Hz (E4)"]
  wait(200ms)
  expect is_upright_and_silent(tab) and tab.is_disabled("Stop")
}

test "a tune plays its own cans, and leaves the player's as they were" {
  tab = open_tab("/")
  record_duet(tab)
  tab.click("Work on Buttercup")
  tab.type("Weight", "20")
  tab.click("Play Tune 1")
  for key in ["3", "t", "s", "r"] { tab.press(key) }
  tab.click("Flip Clover")
  tab.press_in("Flip Clover", "right")
  expect calls(tab, 44) == duet and tab.value("Weight") == "120" and tab.value("Tilt") == "0"
  expect tab.count(css(`.turning[transform="rotate(0.0)"]`)) == 4
  wait(200ms)
  expect tab.value("Weight") == "20"
  tab.click("Play Tune 1")
  wait(2s)
  tab.reload()
  wait(100ms)
  expect tab.value("Weight") == "20" and tab.is_visible("The cans that you save will live here.")
}

test "a change to a can is part of the tune, is looped, and can still be undone" {
  tab = open_tab("/")
  tab.click("Record")
  tab.click("Flip Buttercup")
  wait(3s)
  tab.type("Reed", "24")
  tab.click("Flip Buttercup")
  wait(3s)
  tab.click("Stop")
  expect titles(tab) == ["Tune 1"] and tab.value("Reed") == "24"
  tab.click("Loop")
  tab.click("Play Tune 1")
  for (pause, hertz) in [(1s, 132), (3s, 186), (3s, 132)] {
    wait(pause)
    expect tab.count(css("#spot-1 .sounding")) == 1 and caption(tab)[0].contains("up to {hertz} Hz")
  }

  tab.click("Stop")
  expect is_upright_and_silent(tab) and tab.value("Reed") == "24"
  tab.click("Undo")
  expect tab.value("Reed") == "32" and tab.is_disabled("Undo")
}

test "a tune holds the changes made by a replacement, another tab and Undo" {
  (tab, other) = (open_tab("/"), open_tab("/"))
  other.click("Work on Dolly")
  tab.click("Record")
  tab.click("Tidy up")
  var seen = List<List<Text>>()
  for step in ["Surprise me", "Undo", "other tab"] {
    if step == "other tab" { other.type("Name", "Shaun") } else { tab.click(step) }
    wait(1s)
    seen.push(tab.texts(css(".name-plate")))
  }

  tab.click("Stop")
  tab.type("Name", "Mine")
  expect titles(tab) == ["Tune 1"] and Set.of(seen).size == 3
  tab.click("Play Tune 1")
  for names in seen {
    wait(500ms)
    expect tab.texts(css(".name-plate")) == names
    wait(500ms)
  }
}

test "the controls that move or change a can are off while a tune plays, but Sound isn't" {
  tab = open_tab("/")
  tab.type("Leak", "11")
  tab.click("Save")
  record_a_tap(tab)
  controls = [
    "Record",
    "Turn over",
    "Stampede",
    "Rock",
    "Tidy up",
    "Tilt",
    "Name",
    "Undo",
    "Flip",
    "Shake",
    "Roll",
    "Weight",
    "Leak",
    "Reed",
    "oval, oh",
    "Surprise me",
    "Put Buttercup on the shelf",
    "Use its cans, from Tune 1",
  ]
  tab.click("Play Tune 1")
  for control in controls { expect tab.is_disabled(control) }
  tab.click("Sound")
  expect tab.attribute("Sound", "aria-pressed") == "false"
  wait(1100ms)
  for control in controls { expect tab.is_enabled(control) }
  tab.click("Record")
  expect tab.is_disabled("Play Tune 1")
}

test "playing another tune stops this one" {
  tab = open_tab("/")
  record_a_tap(tab)
  record_duet(tab)
  tab.click("Play Tune 2")
  wait(3s)
  tab.click("Play Tune 1")
  expect readout(tab) == ["Tune 1", "0.0 of 1.0 s"]
  expect calls(tab, 20) == [("Buttercup", 3, 9)]
}

test "a tune that the browser won't store still plays" {
  tab = open_tab("/")
  tab.set_storage_full(true)
  record_duet(tab)
  tab.click("Play Tune 1")
  expect calls(tab, 50) == duet
}
