import browser
import test_tabs { BrowserTab, css, open_blank_tab, wait }
import ./state/audio { AudioDevice }
import ./views/portraits { Viewport }

// With this, a page test needs no real browser. test/listen.mjs checks the sound itself.
pub data NoAudio {}

pub NoAudio is AudioDevice {
  fn open(self) -> AudioContext? { none }
}

// Nor does one with rows in its lists, with this. test/long_lists.mjs checks the real thing.
pub data NoViewport {}

pub NoViewport is Viewport {
  fn can_be_watched(self) -> Bool { false }
}

pub data Screen { width: Int, height: Int, is_phone: Bool = false }

pub const desktop = Screen { width: 1280, height: 800 }
pub const upright_phone = Screen { width: 390, height: 844, is_phone: true }
pub const sideways_phone = Screen { width: 844, height: 390, is_phone: true }

pub fn open_on(screen: Screen, frame_rate: Int = 10) -> BrowserTab {
  tab = open_blank_tab()
  if screen.is_phone { tab.add_touch_screen() }
  tab.resize(screen.width, screen.height)
  tab.visit("/")
  tab.set_frame_rate(frame_rate)
  tab
}

// The first press brings a notice that there's no sound, which could be in the way of the next.
pub fn open_with_notice_gone(screen: Screen) -> BrowserTab {
  tab = open_on(screen)
  tab.press("x")
  tab.click("Dismiss")
  tab
}

// A can as the page shows it. `opening` is its button's label. These helpers write out a can's
// summary and JSON by hand, so that they check the page's.
pub data TestCan { name: Text, weight: Int, leak: Int, reed: Int, opening: Text }

pub const buttercup = TestCan {
  name: "Buttercup",
  weight: 120,
  leak: 10,
  reed: 32,
  opening: "round, oo",
}

pub const dolly = TestCan { name: "Dolly", weight: 130, leak: 45, reed: 14, opening: "slot, eh" }
pub const mabel = TestCan { name: "Mabel", weight: 173, leak: 61, reed: 27, opening: "slit, ee" }

pub fn on_bench(tab: BrowserTab) -> TestCan {
  [weight, leak, reed] = tab.texts(css(".reading")) else panic("a can has three readings")
  TestCan {
    name: tab.value("Name"),
    weight: number_in(weight, " g"),
    leak: number_in(leak, "%"),
    reed: number_in(reed, " mm"),
    opening: tab.attribute(css(".openings :checked"), "aria-label") else panic("none is fitted"),
  }
}

fn number_in(reading: Str, unit: Str) -> Int {
  number = reading.strip_suffix(unit)?.to_int() else panic("a reading is a number and its unit")
  expect reading == "{number}{unit}"
  number
}

pub fn build(tab: BrowserTab, can: TestCan) {
  tab.type("Name", can.name)
  tab.type("Weight", "{can.weight}")
  tab.type("Leak", "{can.leak}")
  tab.type("Reed", "{can.reed}")
  tab.click(can.opening)
}

// Each row of the barn, in the form that `as_listed` gives.
pub fn in_barn(tab: BrowserTab) -> List<Text> {
  wait(100ms)
  (names, parts) = (tab.texts(css(".stall b")), tab.texts(css(".stall small")))
  List.filled_by(names.size, at => "{names[at]}: {parts[at]}")
}

pub fn TestCan.as_listed(self) -> Text {
  vowel = @opening.cut(' ').1 else panic("an opening has a vowel")
  "{@name}: {@weight} g, {@leak}% leak, {@reed} mm reed, “{vowel}”"
}

expect buttercup.as_listed() == "Buttercup: 120 g, 10% leak, 32 mm reed, “oo”"

// This is what barns and links already hold, so it mustn't change.
pub fn TestCan.as_json(self) -> Text {
  shape = @opening.cut(',').0
  parts = "\{\"weight\":{@weight},\"leak\":{@leak},\"reed\":{@reed},\"opening\":\"{shape}\"}"
  "\{\"name\":\"{@name}\",\"parts\":{parts}}"
}

expect mabel.as_json()
  == `{"name":"Mabel","parts":{"weight":173,"leak":61,"reed":27,"opening":"slit"}}`

pub fn link_to_can(can: TestCan) -> Text { "/?can={can.as_json().percent_encode()}" }

// The page's own link to the can on the workbench.
pub fn copy_can_link(tab: BrowserTab) -> Text {
  tab.click("Copy link")
  (_, some(query)) = (tab.copied() else "").cut('?') else panic("no can was copied")
  "/?{query}"
}

pub fn copy_tune_link(tab: BrowserTab, title: Str) -> Text {
  tab.click("Copy link to {title}")
  (site, some(tune)) = (tab.copied() else "").cut('#') else panic("no tune was copied")
  expect site.ends_with("/") and site.size < 100
  "/#{tune}"
}

pub fn name_field(row: Int) -> Text { css(".tunes li:nth-child({row}) input") }

pub fn titles(tab: BrowserTab) -> List<Text> {
  wait(100ms)
  List.filled_by(tab.count(css(".tunes li")), at => tab.value(name_field(at + 1)))
}

// Buttercup, and then Dolly 2.5 seconds later, in a tune of 4.5 seconds.
pub fn record_duet(tab: BrowserTab) {
  tab.click("Record")
  wait(3s)
  tab.click("Flip Buttercup")
  wait(2500ms)
  tab.click("Flip Dolly")
  wait(2s)
  tab.click("Stop")
  wait(100ms)
}

// The first can is flipped, in a tune of one second.
pub fn record_a_tap(tab: BrowserTab) {
  tab.click("Record")
  tab.click(css("#spot-1 .mount"))
  wait(1s)
  tab.click("Stop")
  wait(100ms)
}

// Dolly is flipped after 4 seconds, in a tune of 6.
pub fn record_late_lamb(tab: BrowserTab) {
  tab.click("Record")
  tab.click("Tidy up")
  wait(4s)
  tab.click("Flip Dolly")
  wait(2s)
  tab.click("Stop")
  wait(100ms)
}

// Waits until just after that, to see that she hadn't moved just before.
pub fn dolly_flips_in(tab: BrowserTab, time: Duration) -> Bool {
  wait(time - 60ms)
  was_still = is_upright_and_silent(tab)
  wait(120ms)
  was_still and tab.attribute(css("#spot-2 .turning"), "transform") != "rotate(0.0)"
}

pub fn readout(tab: BrowserTab) -> List<Text> { tab.texts(css(".readout > :not(.bar)")) }

pub fn is_upright_and_silent(tab: BrowserTab) -> Bool {
  tab.count(css(`.turning[transform="rotate(0.0)"]`)) == 6
    and tab.attribute(css(".shelf"), "transform") == "scale(1.000) rotate(0.0)"
    and tab.count(css(".sounding, .bubble")) == 0
}

pub fn complaints(tab: BrowserTab) -> List<Text> { tab.texts(css("[data-kind=error] > span")) }
