// The button beside Stop.
import test_tabs { css, open_tab, wait }
import ./helpers {
  NoAudio, NoViewport, dolly_flips_in, is_upright_and_silent, copy_tune_link, readout, record_a_tap,
  record_late_lamb, titles,
}
import ./state/audio
import ./views/portraits

with test_tabs, audio.AudioDevice = NoAudio {}, portraits.Viewport = NoViewport {}

test "Play is unavailable with no tunes, and while recording" {
  tab = open_tab("/")
  wait(100ms)
  expect tab.is_disabled("Play")
  for _ in 0..2 {
    for control in ["Record", "Tidy up"] {
      tab.click(control)
      wait(200ms)
      expect tab.is_disabled("Play")
    }

    tab.click("Stop")
    wait(100ms)
    expect tab.is_enabled("Play")
  }

  for title in ["Tune 1", "Tune 2"] { tab.click("Remove {title}") }
  expect tab.is_disabled("Play")
}

test "Play plays the tune at the top of the list, and reads Pause until it ends" {
  tab = open_tab("/")
  record_a_tap(tab)
  record_late_lamb(tab)
  tab.click("Play")
  expect tab.is_focused("Pause") and readout(tab) == ["Tune 2", "0.0 of 6.0 s"]
  expect dolly_flips_in(tab, 4s)
  wait(1880ms)
  expect tab.texts(css("#play")) == ["Pause"]
  wait(120ms)
  expect tab.is_focused("Play") and tab.is_disabled("Stop")
}

test "a paused tune waits, and carries on from where it was" {
  tab = open_tab("/")
  record_late_lamb(tab)
  tab.click("Play")
  wait(1s)
  tab.click("Pause")
  wait(10s)
  expect readout(tab) == ["Tune 1", "1.0 of 6.0 s"] and is_upright_and_silent(tab)
  tab.click("Play")
  expect dolly_flips_in(tab, 3s)
}

test "a tune that's paused in mid-call stays so, whatever else is done in this tab or another" {
  (tab, other) = (open_tab("/"), open_tab("/"))
  record_late_lamb(tab)
  tab.click("Play")
  wait(4500ms)
  tab.click("Pause")
  weight = tab.attribute(css("#spot-2 .weight"), "transform")
  expect weight != "translate(0 61.0)" and tab.count(css(".frozen")) == 1
  for key in ["2", "t", "s", "r"] { tab.press(key) }
  for control in ["Flip Dolly", "Loop", "Sound", "Remove Tune 1"] { tab.click(control) }
  other.type("Name", "Bess")
  record_a_tap(other)
  tab.hide()
  wait(1m)
  tab.show()
  wait(1s)
  expect readout(tab) == ["Tune 1", "4.5 of 6.0 s"]
  expect tab.attribute(css("#spot-2 .weight"), "transform") == weight
  expect tab.texts(css("#spot-1 .name-plate")) == ["Buttercup"]
  for control in ["Record", "Turn over", "Weight"] { expect tab.is_disabled(control) }
  tab.click("Play")
  wait(200ms)
  expect readout(tab) == ["Tune 1", "4.7 of 6.0 s"] and tab.count(css(".frozen")) == 0
}

test "Stop ends a paused tune, and the next one isn't paused" {
  tab = open_tab("/")
  record_late_lamb(tab)
  tab.click("Play")
  wait(4500ms)
  tab.click("Pause")
  tab.click("Stop")
  expect is_upright_and_silent(tab) and tab.is_enabled("Record")
  tab.click("Play")
  expect dolly_flips_in(tab, 4s)
}

test "a link's offer stays aside while its tune is paused" {
  tab = open_tab("/")
  record_late_lamb(tab)
  friend = open_tab(copy_tune_link(tab, "Tune 1"), browser: "friend")
  friend.click("Play it")
  wait(1s)
  friend.click("Pause")
  wait(7s)
  expect friend.count(css("dialog")) == 0 and readout(friend) == ["Tune 1", "1.0 of 6.0 s"]
  expect friend.is_enabled("Play")
  friend.click("Stop")
  expect friend.is_visible("Play it") and titles(friend).is_empty()
}

test "Play carries on with the paused tune, and a tune's own Play starts it afresh" {
  tab = open_tab("/")
  for _ in 0..2 { record_late_lamb(tab) }
  tab.click("Play Tune 1")
  wait(2s)
  tab.click("Pause")
  tab.click("Play")
  wait(1s)
  tab.click("Pause")
  expect readout(tab) == ["Tune 1", "3.0 of 6.0 s"]
  title = each("Tune 2", "Tune 1")
  tab.click("Play {title}")
  expect readout(tab) == [title, "0.0 of 6.0 s"] and tab.is_visible("Pause")
  expect dolly_flips_in(tab, 4s)
}
