import browser
import test_tabs { BrowserTab, css, open_blank_tab, wait }
import ./state/speaker { AudioDevice }
import ./views/portraits { Viewport }

// With this, a page test needs no real browser. test/listen.mjs checks the sound itself.
pub data NoAudio {}

pub NoAudio is AudioDevice {
  fn open(self) -> AudioContext? { none }
}

// Nor does one with rows in its lists, with this. test/long_lists.mjs checks the real thing.
pub data NoViewport {}

pub NoViewport is Viewport {
  fn can_be_watched(self) -> Bool { false }
}

pub data Screen { width: Int, height: Int, is_phone: Bool = false }

pub const desktop = Screen { width: 1280, height: 800 }
pub const upright_phone = Screen { width: 390, height: 844, is_phone: true }
pub const sideways_phone = Screen { width: 844, height: 390, is_phone: true }

pub fn open_on(screen: Screen, frame_rate: Int = 10) -> BrowserTab {
  tab = open_blank_tab()
  if screen.is_phone { tab.add_touch_screen() }
  tab.resize(screen.width, screen.height)
  tab.visit("/")
  tab.set_frame_rate(frame_rate)
  tab
}

// The first press brings a notice that there's no sound, which could be in the way of the next.
pub fn open_with_notice_gone(screen: Screen) -> BrowserTab {
  tab = open_on(screen)
  tab.press("x")
  tab.click("Dismiss")
  tab
}

pub fn name_field(row: Int) -> Text { css(".tunes li:nth-child({row}) input") }

pub fn titles(tab: BrowserTab) -> List<Text> {
  wait(100ms)
  List.filled_by(tab.count(css(".tunes li")), at => tab.value(name_field(at + 1)))
}

// Buttercup, and then Dolly 2.5 seconds later, in a tune of 4.5 seconds.
pub fn record_duet(tab: BrowserTab) {
  tab.click("Record")
  wait(3s)
  tab.click("Flip Buttercup")
  wait(2500ms)
  tab.click("Flip Dolly")
  wait(2s)
  tab.click("Stop")
  wait(100ms)
}

// The first can is flipped, in a tune of one second.
pub fn record_a_tap(tab: BrowserTab) {
  tab.click("Record")
  tab.click(css("#spot-1 .mount"))
  wait(1s)
  tab.click("Stop")
  wait(100ms)
}

// Dolly is flipped after 4 seconds, in a tune of 6.
pub fn record_late_lamb(tab: BrowserTab) {
  tab.click("Record")
  tab.click("Tidy up")
  wait(4s)
  tab.click("Flip Dolly")
  wait(2s)
  tab.click("Stop")
  wait(100ms)
}

// Waits until just after that, to see that she hadn't moved just before.
pub fn dolly_flips_in(tab: BrowserTab, time: Duration) -> Bool {
  wait(time - 60ms)
  was_still = is_upright_and_silent(tab)
  wait(120ms)
  was_still and tab.attribute(css("#spot-2 .turning"), "transform") != "rotate(0.0)"
}

pub fn link_to(tab: BrowserTab, title: Str) -> Text {
  tab.click("Copy link to {title}")
  (site, some(tune)) = (tab.copied() else "").cut('#') else panic("no tune was copied")
  expect site.ends_with("/") and site.size < 100
  "/#{tune}"
}

pub fn readout(tab: BrowserTab) -> List<Text> { tab.texts(css(".readout > :not(.bar)")) }

pub fn is_upright_and_silent(tab: BrowserTab) -> Bool {
  tab.count(css(`.turning[transform="rotate(0.0)"]`)) == 6
    and tab.attribute(css(".shelf"), "transform") == "scale(1.000) rotate(0.0)"
    and tab.count(css(".sounding, .bubble")) == 0
}

pub fn complaints(tab: BrowserTab) -> List<Text> { tab.texts(css("[data-kind=error] > span")) }
