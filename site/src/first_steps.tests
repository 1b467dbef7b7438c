// The two examples that README.md opens with, step by step.
import test_tabs { BrowserTab, css, open_tab, wait }
import ./helpers { NoAudio, NoViewport, buttercup, on_bench, titles }
import ./state/audio
import ./views/portraits

with test_tabs, audio.AudioDevice = NoAudio {}, portraits.Viewport = NoViewport {}

// Who is calling half a second from now.
fn callers(tab: BrowserTab) -> List<Text> {
  wait(500ms)
  tab.texts(css(".cubby:has(.sounding) .name-plate"))
}

test "your first moo" {
  tab = open_tab("/")
  tab.click("Flip Buttercup")
  expect callers(tab) == ["Buttercup"] and tab.has_text(css(".bubble"), "Moo")
  wait(3s)
  expect callers(tab).is_empty()
  tab.type("Reed", "14")
  tab.click("Flip Buttercup")
  expect callers(tab) == ["Buttercup"] and tab.texts(css(".species")) == ["lamb"]
  tab.click("Undo")
  expect on_bench(tab) == buttercup and tab.texts(css(".species")) == ["cow"]
}

test "your first tune" {
  tab = open_tab("/")
  tab.click("Record")
  tab.click("Flip Buttercup")
  expect callers(tab) == ["Buttercup"]
  tab.click("Flip Dolly")
  expect callers(tab) == ["Buttercup", "Dolly"]
  wait(2s)
  expect callers(tab).is_empty()
  tab.click("Stop")
  expect titles(tab) == ["Tune 1"]
  tab.click("Play")
  expect callers(tab) == ["Buttercup"]
  expect callers(tab) == ["Buttercup", "Dolly"]
}
