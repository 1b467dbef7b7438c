import test_tabs { BrowserTab, css, open_tab, wait }
import ./helpers {
  NoAudio, NoViewport, complaints, name_field, readout, record_a_tap, record_duet, titles,
}
import ./state/audio
import ./views/portraits

with test_tabs, audio.AudioDevice = NoAudio {}, portraits.Viewport = NoViewport {}

test "a tune runs from the first move to Stop, and is listed after a reload" {
  tab = open_tab("/")
  wait(100ms)
  expect tab.is_visible("The tunes that you record will be here.") and tab.is_disabled("Stop")
  record_duet(tab)
  tab.reload()
  expect titles(tab) == ["Tune 1"] and tab.texts(css(".length")) == ["4.5 s"]
  expect tab.texts(css(".cast small")) == ["Buttercup, Dolly, Zorp, Bramble, Ambassador, Clover"]
}

test "the seconds used leave out the wait for a move, and time in a hidden tab" {
  tab = open_tab("/")
  tab.click("Record")
  wait(1s)
  expect readout(tab) == ["Make a move", "0.0 of 60.0 s"] and tab.is_disabled("Record")
  tab.press("1")
  for _ in 0..3 {
    wait(1s)
    tab.hide()
    wait(1m)
    tab.show()
  }

  wait(1s)
  expect readout(tab) == ["Recording", "4.0 of 60.0 s"]
}

test "Record levels the shelf at once and in silence, and with no move nothing is kept" {
  tab = open_tab("/")
  tab.type("Tilt", "60")
  tab.click("Flip Dolly")
  wait(800ms)
  expect tab.count(css(".sounding")) == 1
  tab.click("Record")
  for _ in 0..5 {
    expect tab.attribute(css(".shelf"), "transform") == "scale(1.000) rotate(0.0)"
    expect tab.count(css(`.turning[transform="rotate(0.0)"]`)) == 6
    expect tab.attribute(css("#spot-2 .weight"), "transform") == "translate(0 61.0)"
    expect tab.count(css(".sounding, .bubble")) == 0
    wait(200ms)
  }

  tab.type("Weight", "77")
  wait(200ms)
  tab.click("Stop")
  expect titles(tab).is_empty() and tab.is_enabled("Record")
}

test "recording ends by itself after 60 seconds" {
  set_time_limit(2m)
  tab = open_tab("/")
  tab.set_frame_rate(10)
  tab.click("Record")
  tab.click("Rock")
  wait(59s)
  expect titles(tab).is_empty()
  wait(2s)
  expect titles(tab) == ["Tune 1"] and tab.texts(css(".length")) == ["60.0 s"]
  expect tab.is_disabled("Stop") and tab.is_enabled("Record")
}

test "two tabs that record the same thing at once keep both tunes" {
  tabs = [open_tab("/"), open_tab("/")]
  for control in ["Record", "Flip Dolly", "Stop"] {
    for tab in tabs { tab.click(control) }
  }

  for tab in tabs { expect titles(tab).size == 2 }
  tabs[0].reload()
  expect titles(tabs[0]).size == 2
}

test "a tune that can't be read is reported, and the rest are listed" {
  tab = open_tab("/")
  record_a_tap(tab)
  tab.store_file("tunes/torn", `{"track":{"serial":1,"name":"Torn","tu`.bytes)
  tab.reload()
  expect titles(tab) == ["Tune 1"]
  expect tab.texts(css(".tunes hgroup small")) == ["1 tune couldn't be read."]
}

test "a tune that the browser won't store is said not to be kept, and spoils no other" {
  tab = open_tab("/")
  tab.set_storage_full(true)
  record_a_tap(tab)
  tab.set_storage_full(false)
  record_a_tap(tab)
  expect titles(tab) == ["Tune 2", "Tune 1"]
  expect tab.count(css("[data-kind=error]")) == 1
  expect tab.has_text(css("[data-kind=error]"), "Tune 1 couldn't be kept.")
  expect tab.count(css(".refused")) == 1 and tab.count(css(".tunes li:last-child .refused")) == 1
  tab.reload()
  expect titles(tab) == ["Tune 2"]
}

test "a new tune takes the lowest free number, and goes on top" {
  tab = open_tab("/")
  for _ in 0..3 { record_a_tap(tab) }
  tab.click("Remove Tune 2")
  record_a_tap(tab)
  expect titles(tab) == ["Tune 2", "Tune 3", "Tune 1"]
  tab.type(name_field(3), "Reveille")
  record_a_tap(tab)
  tab.reload()
  expect titles(tab) == ["Tune 1", "Tune 2", "Tune 3", "Reveille"]
}

test "a tune is renamed like a can, even while it plays or if it wasn't stored" {
  tab = open_tab("/")
  is_full = each(false, true)
  tab.set_storage_full(is_full)
  record_a_tap(tab)
  tab.click("Play Tune 1")
  tab.type(name_field(1), "Rhapsody in 123 Moos")
  expect titles(tab) == ["Rhapsody in 123 "] and readout(tab)[0] == "Rhapsody in 123"
  tab.type(name_field(1), " ")
  expect tab.is_visible("Play Nameless")
  tab.reload()
  expect titles(tab) == if is_full { [] } else { [" "] }
}

test "a removed tune can be brought back to its place, and otherwise stays gone" {
  tab = open_tab("/")
  for _ in 0..3 { record_a_tap(tab) }
  tab.click("Remove Tune 2")
  expect titles(tab) == ["Tune 3", "Tune 1"]
  tab.click("Bring back")
  tab.click("Remove Tune 3")
  expect titles(tab) == ["Tune 2", "Tune 1"]
  tab.reload()
  expect titles(tab) == ["Tune 2", "Tune 1"]
}

test "a tune that the browser won't bring back is listed, and said not to be kept" {
  tab = open_tab("/")
  record_a_tap(tab)
  tab.click("Remove Tune 1")
  wait(100ms)
  tab.set_storage_full(true)
  tab.click("Bring back")
  expect titles(tab) == ["Tune 1"]
  expect tab.texts(css(".refused")) == ["Not kept, so it goes when you reload."]
  expect complaints(tab)
    == ["Tune 1 couldn't be kept. You can play it and send it until you reload."]
  tab.reload()
  expect titles(tab).is_empty() and tab.is_visible("The tunes that you record will be here.")
}

test "the words beside Loop name the newest tune, or say how to make one" {
  tab = open_tab("/")
  expect readout(tab) == ["Record, then play the cans."]
  for _ in 0..2 { record_a_tap(tab) }
  expect readout(tab) == ["Your newest tune is Tune 2."]
  tab.type(name_field(1), "Reveille")
  expect readout(tab) == ["Your newest tune is Reveille."]
  tab.click("Remove Reveille")
  expect readout(tab) == ["Your newest tune is Tune 1."]
}

test "two tabs that rename, remove and record at once keep each other's work" {
  (first, second) = (open_tab("/"), open_tab("/"))
  for _ in 0..2 { record_a_tap(first) }
  second.click("Record")
  second.click("Stampede")
  first.type(name_field(1), "Mine")
  second.click("Remove Tune 1")
  second.click("Stop")
  first.reload()
  for tab in [first, second] { expect titles(tab) == ["Tune 1", "Mine"] }
}

test "Record and Stop hand each other the focus, and a held key presses just one of them" {
  tab = open_tab("/")
  tab.focus("Record")
  for next in ["Stop", "Record"] {
    tab.key_down("enter")
    tab.key_repeat("enter")
    tab.key_up("enter")
    expect tab.is_focused(next) and tab.is_enabled(next)
    tab.press("2")
  }

  expect titles(tab) == ["Tune 1"]
}
