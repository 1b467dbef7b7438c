// What becomes of a can when another takes its place.
import test_tabs { BrowserTab, css, open_tab, wait }
import ./helpers { NoAudio }
import ./state/speaker

with test_tabs, speaker.AudioDevice = NoAudio {}

fn link_to(name: Str, weight: Int, leak: Int, reed: Int, opening: Str) -> Text {
  parts = "\{\"weight\":{weight},\"leak\":{leak},\"reed\":{reed},\"opening\":\"{opening}\"}"
  sent = "\{\"name\":\"{name}\",\"parts\":{parts}}"
  "/?can={sent.percent_encode()}"
}

fn link_to_gift() -> Text { link_to("Gift", 60, 30, 9, "oval") }

fn in_barn(tab: BrowserTab) -> List<Text> {
  wait(100ms)
  (names, parts) = (tab.texts(css(".stall b")), tab.texts(css(".stall small")))
  List.filled_by(names.size, at => "{names[at]}: {parts[at]}")
}

test "a can that makes way for a present is in the barn after a reload" {
  tab = open_tab("/")
  tab.type("Weight", "77")
  tab.visit(link_to_gift())
  tab.click("No thanks")
  expect in_barn(tab).is_empty()
  tab.visit(link_to_gift())
  tab.click("Let it in")
  tab.reload()
  expect tab.texts(css("#spot-1 .name-plate")) == ["Gift"]
  expect in_barn(tab) == ["Buttercup: 77 g, 10% leak, 32 mm reed, “oo”"]
}
