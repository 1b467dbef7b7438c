// What becomes of a can when another takes its place.
import test_tabs { BrowserTab, css, open_tab, wait }
import ./helpers { NoAudio }
import ./state/speaker

with test_tabs, speaker.AudioDevice = NoAudio {}

fn link_to(name: Str, weight: Int, leak: Int, reed: Int, opening: Str) -> Text {
  parts = "\{\"weight\":{weight},\"leak\":{leak},\"reed\":{reed},\"opening\":\"{opening}\"}"
  sent = "\{\"name\":\"{name}\",\"parts\":{parts}}"
  "/?can={sent.percent_encode()}"
}

fn link_to_gift() -> Text { link_to("Gift", 60, 30, 9, "oval") }

fn in_barn(tab: BrowserTab) -> List<Text> {
  wait(100ms)
  (names, parts) = (tab.texts(css(".stall b")), tab.texts(css(".stall small")))
  List.filled_by(names.size, at => "{names[at]}: {parts[at]}")
}

test "a can that makes way for a present is in the barn after a reload" {
  tab = open_tab("/")
  tab.type("Weight", "77")
  tab.visit(link_to_gift())
  tab.click("No thanks")
  expect in_barn(tab).is_empty()
  tab.visit(link_to_gift())
  tab.click("Let it in")
  tab.reload()
  expect tab.texts(css("#spot-1 .name-plate")) == ["Gift"]
  expect in_barn(tab) == ["Buttercup: 77 g, 10% leak, 32 mm reed, “oo”"]
}

fn on_bench(tab: BrowserTab) -> Text {
  [weight, leak, reed] = tab.texts(css(".reading")) else panic("a can has three readings")
  opening = tab.attribute(css(".openings :checked"), "aria-label") else panic("no opening")
  vowel = opening.cut(' ').1 else panic("no vowel")
  "{tab.value("Name")}: {weight}, {leak} leak, {reed} reed, “{vowel}”"
}

type Step = surprise | link | pick(u8) | choose(Bool) | weigh(Bool) | save | remove | undo | reload

// `kept` and `surprises` follow the ticket's words, from nothing but what the workbench shows.
test "the barn holds each can that was saved or replaced, once, and no others" (steps: [Step; 12]) {
  set_time_limit(5m)
  tab = open_tab("/")
  tab.set_frame_rate(1)
  var kept = Set<Text>(), surprises = Set<Text>()
  for step in steps {
    if step is :link { tab.visit(link_to_gift()) }
    if step is :reload { tab.reload() }
    if step is :link | :reload { surprises.clear() }
    (stalls, before) = (in_barn(tab), on_bench(tab))
    expect stalls.sorted() == kept.keys().sorted()
    match step {
      :surprise => tab.click("Surprise me")
      :link => tab.click("Let it in")
      :pick(at) if not stalls.is_empty() =>
        tab.click(css(".barn li:nth-child({Int(at) % stalls.size + 1}) .stall"))
      :choose(is_first) => tab.click(css("#spot-{if is_first { 1 } else { 2 }} .name-plate"))
      :weigh(is_light) => tab.type("Weight", if is_light { "60" } else { "120" })
      :save => {
        tab.click(if tab.is_visible("Saved") { "Saved" } else { "Save" })
        kept.add(before)
      }
      :remove if not stalls.is_empty() => {
        tab.click(css(".barn li:first-child .ghost"))
        kept.swap_remove(stalls[0])
      }
      :undo if tab.is_enabled("Undo") => tab.click("Undo")
      else => {}
    }

    is_replaced = step is :surprise | :link | :pick(_) and on_bench(tab) != before
    if is_replaced and not surprises.has(before) { kept.add(before) }
    if step is :surprise { surprises.add(on_bench(tab)) }
  }

  tab.reload()
  expect in_barn(tab).sorted() == kept.keys().sorted()
}
