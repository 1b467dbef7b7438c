import test_tabs { BrowserTab, css, open_tab, wait }
import ./helpers { NoAudio, NoViewport, complaints }
import ./state/speaker
import ./views/portraits

with test_tabs, speaker.AudioDevice = NoAudio {}, portraits.Viewport = NoViewport {}

fn build_mabel(tab: BrowserTab) {
  tab.type("Name", "Mabel")
  tab.type("Weight", "173")
  tab.type("Leak", "61")
  tab.type("Reed", "27")
  tab.click("slit, ee")
}

fn has_mabel_on_bench(tab: BrowserTab) -> Bool {
  tab.value("Name") == "Mabel"
    and tab.texts(css(".reading")) == ["173 g", "61%", "27 mm"]
    and tab.is_checked("slit, ee")
}

test "the shelf is as it was left after a reload" {
  tab = open_tab("/")
  build_mabel(tab)
  tab.reload()
  expect has_mabel_on_bench(tab)
}

test "Undo takes back one edit at a time, on whichever can it was" {
  tab = open_tab("/")
  tab.type("Weight", "50")
  tab.type("Leak", "70")
  tab.click("Work on Zorp")
  tab.click("Undo")
  expect tab.value("Name") == "Buttercup"
  expect tab.texts(css(".reading")) == ["50 g", "10%", "32 mm"]
  tab.click("Undo")
  expect tab.texts(css(".reading")) == ["120 g", "10%", "32 mm"] and tab.is_disabled("Undo")
}

test "two tabs that change different cans keep both changes" {
  (first, second) = (open_tab("/"), open_tab("/"))
  second.click("Work on Dolly")
  first.type("Name", "Mabel")
  second.type("Name", "Shaun")
  wait(100ms)
  expect first.texts(css(".name-plate"))[..2] == ["Mabel", "Shaun"]
  expect first.is_disabled("Undo")
}

test "a damaged shelf gives way to the first herd" {
  tab = open_tab("/")
  tab.store(:local, "shelf", each("moo", `{"designs":[]}`))
  tab.reload()
  expect tab.value("Name") == "Buttercup" and tab.count(css(".cubby")) == 6
}

test "a saved can comes back with exactly the same parts, whatever became of the original" {
  tab = open_tab("/")
  build_mabel(tab)
  tab.click("Save")
  tab.type("Reed", "5")
  expect tab.is_visible("Save")
  wait(100ms)
  tab.reload()
  expect tab.texts(css(".stall small")) == ["173 g, 61% leak, 27 mm reed, “ee”"]
  tab.click("Work on Zorp")
  tab.click("Put Mabel on the shelf")
  expect has_mabel_on_bench(tab) and tab.is_visible("Saved")
  expect tab.texts(css("#spot-3 .name-plate")) == ["Mabel"]
  tab.click("Undo")
  expect tab.value("Name") == "Zorp"
}

test "saving twice keeps one copy, but a changed can never overwrites its namesake" {
  tab = open_tab("/")
  tab.click("Save")
  tab.click("Saved")
  expect tab.count(css(".stall")) == 1
  tab.type("Leak", "11")
  tab.click("Save")
  tab.click("Work on Ambassador")
  tab.click("Save")
  expect tab.texts(css(".stall b")) == ["Ambassador", "Buttercup", "Buttercup"]
}

test "a can that's removed from the barn can be brought back" {
  tab = open_tab("/")
  tab.click("Save")
  tab.click("Remove Buttercup")
  expect tab.is_visible("The cans that you save will live here.")
  tab.click("Bring back")
  expect tab.texts(css(".stall small")) == ["120 g, 10% leak, 32 mm reed, “oo”"]
}

test "a can that's saved again and then brought back is in the barn once" {
  tab = open_tab("/")
  for control in ["Save", "Remove Buttercup", "Save", "Bring back"] {
    tab.click(control)
    wait(100ms)
  }

  expect tab.texts(css(".stall b")) == ["Buttercup"]
  tab.reload()
  wait(100ms)
  expect tab.texts(css(".stall b")) == ["Buttercup"]
}

test "two tabs that save at once keep both cans" {
  (first, second) = (open_tab("/"), open_tab("/"))
  second.click("Work on Dolly")
  first.click("Save")
  second.click("Save")
  wait(200ms)
  expect first.texts(css(".stall b")) == ["Buttercup", "Dolly"]
}

test "a can isn't called saved when the browser has no room, and can be saved later" {
  tab = open_tab("/")
  tab.set_storage_full(true)
  tab.click("Save")
  wait(100ms)
  expect not tab.is_visible("Saved")
  tab.set_storage_full(false)
  tab.click("Save")
  wait(100ms)
  tab.reload()
  expect tab.is_visible("Saved") and tab.count(css(".stall")) == 1
}

test "a can that the browser won't save isn't listed, and a notice says so until it's dismissed" {
  tab = open_tab("/")
  tab.set_frame_rate(1)
  tab.set_storage_full(true)
  tab.click("Save")
  wait(1m)
  expect tab.count(css(".stall")) == 0 and tab.is_visible("Save")
  expect complaints(tab) == ["Buttercup couldn't be kept."]
  tab.set_storage_full(false)
  tab.click(each("Save", "Try again"))
  wait(100ms)
  expect tab.is_visible("Saved") and tab.texts(css(".stall b")) == ["Buttercup"]
  tab.reload()
  expect tab.is_visible("Saved") and tab.texts(css(".stall b")) == ["Buttercup"]
}

test "Try again saves the can that was refused, and not the one that it has since become" {
  tab = open_tab("/")
  tab.set_storage_full(true)
  tab.click("Save")
  tab.type("Weight", "77")
  expect complaints(tab) == ["Buttercup couldn't be kept."]
  tab.set_storage_full(false)
  tab.click("Try again")
  wait(100ms)
  refused: List<Text> = ["Buttercup", "120 g, 10% leak, 32 mm reed, “oo”"]
  expect complaints(tab).is_empty() and tab.texts(css(".stall :is(b, small)")) == refused
  expect tab.value("Weight") == "77"
  tab.reload()
  wait(100ms)
  expect tab.texts(css(".stall :is(b, small)")) == refused
}

test "a can that the browser won't bring back isn't listed, and can be tried again until it is" {
  tab = open_tab("/")
  tab.set_frame_rate(1)
  tab.click("Save")
  tab.click("Surprise me")
  tab.click("Remove Buttercup")
  wait(100ms)
  tab.set_storage_full(true)
  for button in ["Bring back", "Try again"] {
    tab.click(button)
    wait(1m)
    expect tab.count(css(".stall")) == 0 and complaints(tab) == ["Buttercup couldn't be kept."]
  }

  tab.set_storage_full(false)
  tab.click("Try again")
  wait(100ms)
  expect tab.count(css(".stall")) == 1 and complaints(tab).is_empty()
  tab.reload()
  expect tab.texts(css(".stall :is(b, small)"))
    == ["Buttercup", "120 g, 10% leak, 32 mm reed, “oo”"]
}

test "parts can still be changed when the browser has no room" {
  tab = open_tab("/")
  tab.set_storage_full(true)
  build_mabel(tab)
  expect has_mabel_on_bench(tab)
}

fn link_to_mabel() -> Text {
  tab = open_tab("/")
  build_mabel(tab)
  tab.click("Copy link")
  (_, query) = (tab.copied() else "").cut('?')
  "/?{query else ""}"
}

test "a link carries a can to a friend's shelf" {
  friend = open_tab(link_to_mabel(), browser: "friend")
  expect friend.texts(css(".delivery small")) == ["173 g, 61% leak, 27 mm reed, “ee”"]
  friend.click("Let it in")
  expect has_mabel_on_bench(friend) and friend.address() == "/"
}

test "a can that's turned away changes nothing" {
  friend = open_tab(link_to_mabel(), browser: "friend")
  friend.click("No thanks")
  expect friend.value("Name") == "Buttercup" and friend.count(css("dialog")) == 0
}

test "a link that's cut short, or has an impossible part, is refused" {
  link = link_to_mabel()
  friend = open_tab(if each(true, false) { link[..30] } else { link.replace("173", "999") })
  expect friend.has_text(css(".delivery"), "damaged on the way")
  friend.click("Go to the shelf")
  expect friend.count(css("dialog")) == 0
}

// Each opening, both ends of each part, and names that a link or JSON could mangle.
data Oddity { name: Str, weight: Int, leak: Int, reed: Int, opening: Str }

const oddities = [
  Oddity { name: "Salt & Pepper #1", weight: 20, leak: 0, reed: 4, opening: "round, oo" },
  Oddity { name: "1+1=2? 100%25", weight: 200, leak: 100, reed: 40, opening: "oval, oh" },
  Oddity { name: `"Moo" \ <b>`, weight: 21, leak: 99, reed: 5, opening: "wide, ah" },
  Oddity { name: " Zoë 🐄 牛 ", weight: 199, leak: 1, reed: 39, opening: "slot, eh" },
  Oddity { name: "", weight: 77, leak: 50, reed: 20, opening: "slit, ee" },
]

fn is_on_bench(tab: BrowserTab, can: Oddity) -> Bool {
  tab.value("Name") == can.name
    and tab.texts(css(".reading")) == ["{can.weight} g", "{can.leak}%", "{can.reed} mm"]
    and tab.is_checked(can.opening)
}

test "an odd can comes back the same from the shelf, the barn and a link" {
  set_time_limit(2m)
  can = oddities[each(0..oddities.size)]
  tab = open_tab("/")
  tab.type("Name", can.name)
  tab.type("Weight", "{can.weight}")
  tab.type("Leak", "{can.leak}")
  tab.type("Reed", "{can.reed}")
  tab.click(can.opening)
  tab.click("Save")
  tab.click("Copy link")
  expect tab.has_text(css(".toast"), "Copied a link")
  (_, query) = (tab.copied() else "").cut('?')
  wait(100ms)
  tab.reload()
  expect is_on_bench(tab, can)
  tab.click("Work on Clover")
  tab.click(css(".stall"))
  expect is_on_bench(tab, can)
  friend = open_tab("/?{query else ""}", browser: "friend")
  friend.click("Let it in")
  expect is_on_bench(friend, can)
}

test "the links that people have already sent still open" {
  sent = `{"name":"Mabel","parts":{"weight":173,"leak":61,"reed":27,"opening":"slit"}}`
  friend = open_tab("/?can={sent.percent_encode()}")
  friend.click("Let it in")
  expect has_mabel_on_bench(friend)
}

test "a can that differs in any one thing is saved beside the first" {
  tab = open_tab("/")
  tab.click("Save")
  match each("Name", "Weight", "Leak", "Reed", "Opening") {
    "Opening" => tab.click("oval, oh")
    field => tab.type(field, "33")
  }

  tab.click("Save")
  wait(100ms)
  tab.reload()
  expect tab.count(css(".stall")) == 2
}

test "the barn sorts by name, and removes and brings back just the cans that are picked" {
  tab = open_tab("/")
  tab.type("Name", "daisy")
  for name in ["daisy", "Zorp", "Clover"] {
    tab.click("Work on {name}")
    tab.click("Save")
  }

  expect tab.texts(css(".stall b")) == ["Clover", "daisy", "Zorp"]
  tab.click("Remove Zorp")
  tab.click("Remove daisy")
  expect tab.texts(css(".stall b")) == ["Clover"]
  expect tab.has_text(css(".toast:nth-child(2)"), "Zorp has left the barn.")
  tab.click(css(".toast:nth-child(2) button", text: "Bring back"))
  wait(100ms)
  tab.reload()
  expect tab.texts(css(".stall b")) == ["Clover", "Zorp"]
}

test "a change in another tab empties Undo, and the rest of an edit can still be undone" {
  (tab, other) = (open_tab("/"), open_tab("/"))
  tab.type("Name", "Ma")
  expect tab.is_enabled("Undo")
  other.click("Work on Dolly")
  other.type("Name", "Shaun")
  wait(100ms)
  expect tab.is_disabled("Undo")
  tab.type("Name", "Mabel")
  tab.click("Undo")
  expect tab.texts(css(".name-plate"))[..2] == ["Ma", "Shaun"]
}

test "a can from the barn is undone apart from the edit after it, and only if it changed anything" {
  tab = open_tab("/")
  tab.click("Save")
  tab.click("Put Buttercup on the shelf")
  expect tab.is_disabled("Undo")
  tab.click("Work on Zorp")
  tab.click("Put Buttercup on the shelf")
  tab.type("Leak", "70")
  tab.click("Undo")
  expect tab.value("Name") == "Buttercup" and tab.texts(css(".reading"))[1] == "10%"
  tab.click("Undo")
  expect tab.value("Name") == "Zorp"
}

test "a name is cut off at 16 letters, and what's left is kept" {
  tab = open_tab("/")
  tab.type("Name", "Buttercup the Magnificent")
  expect tab.value("Name") == "Buttercup the Ma"
  tab.reload()
  expect tab.value("Name") == "Buttercup the Ma"
}

test "the barn sorts names with accents, or in other alphabets, as a reader would" {
  tab = open_tab("/")
  for name in ["Яша", "Zorp", "анна", "Émile", "Eve"] {
    tab.type("Name", name)
    tab.click("Save")
  }

  expect tab.texts(css(".stall b")) == ["Émile", "Eve", "Zorp", "анна", "Яша"]
}

test "a barn whose can is damaged doesn't pass for an empty one" {
  tab = open_tab("/")
  tab.store_file("barn/mabel", "moo".bytes)
  tab.reload()
  wait(100ms)
  expect tab.texts(css(".barn hgroup small")) == ["1 saved can couldn't be read."]
}

test "every record in the barn is either listed or counted as unreadable" {
  set_time_limit(2m)
  sound = `{"name":"Mabel","parts":{"weight":173,"leak":61,"reed":27,"opening":"slit"}}`
  spoiled = ["", sound[..30], sound.replace("173", "999"), sound.replace("slit", "star")]
  (listed, lost) = (each(0, 1), each(0, 1, 4))
  tab = open_tab("/")
  for at in 0..listed { tab.store_file("barn/sound-{at}", sound.bytes) }
  for at in 0..lost { tab.store_file("barn/spoiled-{at}", spoiled[at].bytes) }
  tab.reload()
  wait(100ms)
  notes = tab.texts(css(".barn hgroup small"))
  expect tab.count(css(".stall")) == listed
  expect notes.has("The cans that you save will live here.") == (listed + lost == 0)
  expect notes.filter_map(note => note.cut(' ').0.to_int()).sum() == lost
}

// Each notch of a slider is a step of its own from the keyboard, and a held key makes 30 a second.
test "Undo still reaches a replaced can after more than a thousand small changes" {
  set_time_limit(6m)
  tab = open_tab("/")
  tab.set_frame_rate(1)
  tab.type("Name", "Mabel")
  tab.click("Surprise me")
  tab.type("Weight", "200")
  tab.type("Leak", "99")
  for _ in 0..501 {
    tab.press("right")
    tab.press("left")
  }

  while tab.is_enabled("Undo") and tab.value("Name") != "Mabel" { tab.click("Undo") }
  expect tab.value("Name") == "Mabel"
}
