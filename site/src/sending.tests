// Tunes that go to a friend in a link.
import bytes
import codec
import test_tabs { BrowserTab, css, open_tab, wait }
import ./helpers {
  NoAudio, NoViewport, buttercup, copy_tune_link, link_to_can, mabel, name_field, on_bench, readout,
  record_a_tap, record_duet, titles,
}
import ./state/audio
import ./views/portraits

with test_tabs, audio.AudioDevice = NoAudio {}, portraits.Viewport = NoViewport {}

fn link_to_duet() -> Text {
  tab = open_tab("/")
  record_duet(tab)
  copy_tune_link(tab, "Tune 1")
}

fn has_kept_nothing(tab: BrowserTab) -> Bool {
  tab.reload()
  wait(100ms)
  tab.stored_keys(:local).is_empty()
    and tab.is_visible("The tunes that you record will be here.")
    and tab.is_visible("The cans that you save will live here.")
}

test "a link offers its tune, which can be played and declined without anything being kept" {
  friend = open_tab(link_to_duet(), browser: "friend")
  wait(1s)
  offer: List<Text> = ["Tune 1, 4.5 s", "Buttercup, Dolly, Zorp, Bramble, Ambassador, Clover"]
  expect friend.texts(css(".offer :is(p, small)")) == offer
  expect friend.count(css(".sounding")) == 0
  friend.click("Play it")
  wait(1s)
  expect friend.count(css("dialog")) == 0 and friend.count(css("#spot-1 .sounding")) == 1
  expect readout(friend) == ["Tune 1", "1.0 of 4.5 s"]
  if each(true, false) { friend.click("Stop") } else { wait(4s) }
  friend.click("No thanks")
  expect friend.address() == "/" and friend.is_disabled("Undo") and has_kept_nothing(friend)
}

test "Escape turns away a link's can or its tune, and nothing is kept" {
  links = [link_to_can(mabel), link_to_duet()]
  friend = open_tab("/", browser: "friend")
  for link in links {
    friend.visit(link)
    expect friend.is_visible("No thanks")
    friend.press("escape")
    expect friend.count(css("dialog")) == 0 and friend.address() == "/"
    expect on_bench(friend) == buttercup and has_kept_nothing(friend)
  }
}

test "keeping a tune twice gives one copy, even if it has been renamed" {
  link = link_to_duet()
  friend = open_tab(link, browser: "friend")
  friend.click("Keep it")
  expect titles(friend) == ["Tune 1"] and friend.address() == "/"
  friend.type(name_field(1), "Gift")
  friend.visit(link)
  friend.click("Keep it")
  expect titles(friend) == ["Gift"] and friend.has_text(css(".toast"), "You already have Gift.")
}

test "two tabs that keep a tune at once leave one copy" {
  link = link_to_duet()
  tabs = [open_tab(link, browser: "friend"), open_tab(link, browser: "friend")]
  for tab in tabs { tab.click("Keep it") }
  for tab in tabs { expect titles(tab) == ["Tune 1"] }
}

test "a friend can use a tune's cans, and undo that in one step" {
  tab = open_tab("/")
  tab.type("Name", "Bess")
  tab.click("Work on Zorp")
  tab.type("Name", "Zed")
  record_a_tap(tab)
  friend = open_tab(copy_tune_link(tab, "Tune 1"), browser: "friend")
  friend.click("Keep it")
  wait(100ms)
  friend.click("Use its cans, from Tune 1")
  wait(100ms)
  expect friend.texts(css(".name-plate")).join(" ") == "Bess Dolly Zed Bramble Ambassador Clover"
  expect friend.texts(css(".stall b")) == ["Buttercup", "Zorp"]
  friend.click("Undo")
  expect friend.texts(css(".name-plate"))[..3] == ["Buttercup", "Dolly", "Zorp"]
  expect friend.texts(css(".stall b")) == ["Buttercup", "Zorp"] and friend.is_disabled("Undo")
}

// Puts another number in the place of one that the link holds just once.
fn forged(link: Str, was: Int, now: Int) -> Text {
  held = codec.from_base64(link["/#tune=".size..]) else panic("the link isn't base64")
  (before, after) = (bytes.encode(was), bytes.encode(now))
  expect held.replace(before, []).size == held.size - before.size
  "/#tune={codec.base64_url(held.replace(before, after))}"
}

test "a link that's cut short, or has a tune of 61 seconds or a can of 500 g, is refused" {
  tab = open_tab("/")
  tab.type("Weight", "199")
  tab.click("Record")
  tab.click("Rock")
  wait(2s)
  ticks = (tab.attribute(css("progress"), "value") else "").to_int() else panic("no progress")
  tab.click("Stop")
  wait(100ms)
  link = copy_tune_link(tab, "Tune 1")
  friend = open_tab(forged(forged(link, ticks, 60 * 250), 199, 200), browser: "friend")
  expect friend.has_text(css(".offer"), "Tune 1, 60.0 s")
  spoiled = [link[..link.size - 10], "/#tun", forged(link, ticks, 61 * 250), forged(link, 199, 500)]
  for address in spoiled {
    friend.visit(address)
    expect friend.has_text(css(".offer"), "This link's tune can't be read.")
    friend.click("Go to the shelf")
    expect friend.is_disabled("Stop") and has_kept_nothing(friend)
  }
}

test "a tune that the browser won't store still gives a link that works" {
  tab = open_tab("/")
  tab.set_storage_full(true)
  record_a_tap(tab)
  friend = open_tab(copy_tune_link(tab, "Tune 1"), browser: "friend")
  friend.set_storage_full(true)
  friend.click("Keep it")
  expect titles(friend) == ["Tune 1"] and friend.count(css("[data-kind=success]")) == 0
  expect friend.has_text(css("[data-kind=error]"), "Tune 1 couldn't be kept.")
  friend.click("Play Tune 1")
  wait(500ms)
  expect friend.count(css("#spot-1 .sounding")) == 1
}

// Waits, and notes how the cans were drawn at each tick of the tune that was seen.
fn watch(tab: BrowserTab, edit seen: Map<Text, List<Text?>>, looks: Int, pause: Duration) {
  for _ in 0..looks {
    wait(pause)
    if tab.count(css("progress")) == 0 { return }
    tick = tab.attribute(css("progress"), "value") else panic("no progress")
    seen[tick] = List.filled_by(6, at => tab.attribute(css("#spot-{at + 1} .weight"), "transform"))
  }
}

test "every weight is where it was, from a link and at a quarter of the frame rate" {
  set_time_limit(5m)
  (tab, stage) = (open_tab("/"), css(".stage"))
  var recorded = Map<Text, List<Text?>>(), played = Map<Text, List<Text?>>()
  tab.set_frame_rate(60)
  tab.click("Record")
  tab.finger_down(stage, -250.0, -140.0)
  tab.finger_down(stage, 0.0, -140.0, finger: 2)
  for step in 1..=3 {
    tab.finger_move(stage, -250.0 - 41.3 * F64(step), -140.0 + 17.7 * F64(step))
    tab.finger_move(stage, 43.9 * F64(step), -170.0, finger: 2)
    watch(tab, edit recorded, 8, 16ms)
  }

  tab.finger_up()

  // This is a flick, since the can is still turning fast when it's let go.
  tab.finger_move(stage, 400.0, -170.0, finger: 2)
  wait(32ms)
  tab.finger_up(finger: 2)
  for control in ["Shake", "Stampede", "woodwork", "Turn over"] {
    if control == "woodwork" {
      tab.finger_down(stage, -120.0, 0.0)
      tab.finger_move(stage, -120.0, -77.7)
      tab.finger_up()
      expect tab.value("Tilt") == "33"
    } else {
      tab.click(control)
    }

    watch(tab, edit recorded, 45, 16ms)
  }

  tab.click("Stop")
  wait(100ms)
  link = copy_tune_link(tab, "Tune 1")
  tab.close()
  friend = open_tab(link, browser: "friend")
  friend.set_frame_rate(15)
  friend.click("Play it")
  watch(friend, edit played, 100, 66ms)
  both = played.keys().filter(tick => recorded.has(tick))
  expect Set.of(both.map(tick => played[tick])).size >= 10
  for tick in both { expect (tick, played[tick]) == (tick, recorded[tick]) }
  expect has_kept_nothing(friend)
}
