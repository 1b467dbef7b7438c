import test_tabs { BrowserTab, css, open_tab, wait }
import ./helpers { NoAudio }
import ./state/speaker

with test_tabs, speaker.AudioDevice = NoAudio {}

fn build_mabel(tab: BrowserTab) {
  tab.type("Name", "Mabel")
  tab.type("Weight", "173")
  tab.type("Leak", "61")
  tab.type("Reed", "27")
  tab.click("slit, ee")
}

fn has_mabel_on_bench(tab: BrowserTab) -> Bool {
  tab.value("Name") == "Mabel"
    and tab.texts(css(".reading")) == ["173 g", "61%", "27 mm"]
    and tab.is_checked("slit, ee")
}

test "the shelf is as it was left after a reload" {
  tab = open_tab("/")
  build_mabel(tab)
  tab.reload()
  expect has_mabel_on_bench(tab)
}

test "Undo takes back one edit at a time, on whichever can it was" {
  tab = open_tab("/")
  tab.type("Weight", "50")
  tab.type("Leak", "70")
  tab.click("Work on Zorp")
  tab.click("Undo")
  expect tab.value("Name") == "Buttercup"
  expect tab.texts(css(".reading")) == ["50 g", "10%", "32 mm"]
  tab.click("Undo")
  expect tab.texts(css(".reading")) == ["120 g", "10%", "32 mm"] and tab.is_disabled("Undo")
}

test "two tabs that change different cans keep both changes" {
  (first, second) = (open_tab("/"), open_tab("/"))
  second.click("Work on Dolly")
  first.type("Name", "Mabel")
  second.type("Name", "Shaun")
  wait(100ms)
  expect first.texts(css(".name-plate"))[..2] == ["Mabel", "Shaun"]
  expect first.is_disabled("Undo")
}

test "a damaged shelf gives way to the first herd" {
  tab = open_tab("/")
  tab.store(:local, "shelf", each("moo", `{"designs":[]}`))
  tab.reload()
  expect tab.value("Name") == "Buttercup" and tab.count(css(".cubby")) == 6
}
