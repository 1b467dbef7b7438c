import test_tabs { BrowserTab, css, open_tab, wait }
import ./helpers {
  NoAudio, NoViewport, TestCan, build, buttercup, complaints, copy_can_link, in_barn, link_to_can,
  mabel, on_bench,
}
import ./state/audio
import ./views/portraits

with test_tabs, audio.AudioDevice = NoAudio {}, portraits.Viewport = NoViewport {}

test "the shelf is as it was left after a reload" {
  tab = open_tab("/")
  build(tab, mabel)
  tab.reload()
  expect on_bench(tab) == mabel
}

test "two tabs that change different cans keep both changes" {
  (first, second) = (open_tab("/"), open_tab("/"))
  second.click("Work on Dolly")
  first.type("Name", "Mabel")
  second.type("Name", "Shaun")
  wait(100ms)
  expect first.texts(css(".name-plate"))[..2] == ["Mabel", "Shaun"]
  expect first.is_disabled("Undo")
}

test "a damaged shelf gives way to the first herd" {
  tab = open_tab("/")
  tab.store(:local, "shelf", each("moo", `{"designs":[]}`))
  tab.reload()
  expect tab.value("Name") == "Buttercup" and tab.count(css(".cubby")) == 6
}

test "a saved can comes back with exactly the same parts, whatever became of the original" {
  tab = open_tab("/")
  build(tab, mabel)
  tab.click("Save")
  tab.type("Reed", "5")
  expect tab.is_visible("Save")
  wait(100ms)
  tab.reload()
  expect tab.texts(css(".stall small")) == ["173 g, 61% leak, 27 mm reed, “ee”"]
  tab.click("Work on Zorp")
  tab.click("Put Mabel on the shelf")
  expect on_bench(tab) == mabel and tab.is_visible("Saved")
  expect tab.texts(css("#spot-3 .name-plate")) == ["Mabel"]
  tab.click("Undo")
  expect tab.value("Name") == "Zorp"
}

test "saving twice keeps one copy, but a changed can never overwrites its namesake" {
  tab = open_tab("/")
  tab.click("Save")
  tab.click("Saved")
  expect tab.count(css(".stall")) == 1
  tab.type("Leak", "11")
  tab.click("Save")
  tab.click("Work on Ambassador")
  tab.click("Save")
  expect tab.texts(css(".stall b")) == ["Ambassador", "Buttercup", "Buttercup"]
}

test "a can that's removed from the barn can be brought back" {
  tab = open_tab("/")
  tab.click("Save")
  tab.click("Remove Buttercup")
  expect tab.is_visible("The cans that you save will live here.")
  tab.click("Bring back")
  expect tab.texts(css(".stall small")) == ["120 g, 10% leak, 32 mm reed, “oo”"]
}

test "a can that's saved again and then brought back is in the barn once" {
  tab = open_tab("/")
  for control in ["Save", "Remove Buttercup", "Save", "Bring back"] {
    tab.click(control)
    wait(100ms)
  }

  expect in_barn(tab) == [buttercup.as_listed()]
  tab.reload()
  expect in_barn(tab) == [buttercup.as_listed()]
}

test "two tabs that save at once keep both cans" {
  (first, second) = (open_tab("/"), open_tab("/"))
  second.click("Work on Dolly")
  first.click("Save")
  second.click("Save")
  wait(200ms)
  expect first.texts(css(".stall b")) == ["Buttercup", "Dolly"]
}

test "a can that the browser won't save isn't listed, and a notice says so until it's dismissed" {
  tab = open_tab("/")
  tab.set_frame_rate(1)
  tab.set_storage_full(true)
  tab.click("Save")
  for pause in [100ms, 1m] {
    wait(pause)
    expect tab.count(css(".stall")) == 0 and tab.is_visible("Save") and not tab.is_visible("Saved")
  }

  expect complaints(tab) == ["Buttercup couldn't be kept."]
  tab.set_storage_full(false)
  tab.click(each("Save", "Try again"))
  wait(100ms)
  expect tab.is_visible("Saved") and tab.texts(css(".stall b")) == ["Buttercup"]
  tab.reload()
  expect tab.is_visible("Saved") and tab.texts(css(".stall b")) == ["Buttercup"]
}

test "Try again saves the can that was refused, and not the one that it has since become" {
  tab = open_tab("/")
  tab.set_storage_full(true)
  tab.click("Save")
  tab.type("Weight", "77")
  expect complaints(tab) == ["Buttercup couldn't be kept."]
  tab.set_storage_full(false)
  tab.click("Try again")
  expect in_barn(tab) == [buttercup.as_listed()] and complaints(tab).is_empty()
  expect on_bench(tab) == TestCan { ..buttercup, weight: 77 }
  tab.reload()
  expect in_barn(tab) == [buttercup.as_listed()]
}

test "a can that the browser won't bring back isn't listed, and can be tried again until it is" {
  tab = open_tab("/")
  tab.set_frame_rate(1)
  tab.click("Save")
  tab.click("Surprise me")
  tab.click("Remove Buttercup")
  wait(100ms)
  tab.set_storage_full(true)
  for button in ["Bring back", "Try again"] {
    tab.click(button)
    wait(1m)
    expect tab.count(css(".stall")) == 0 and complaints(tab) == ["Buttercup couldn't be kept."]
  }

  tab.set_storage_full(false)
  tab.click("Try again")
  wait(100ms)
  expect tab.count(css(".stall")) == 1 and complaints(tab).is_empty()
  tab.reload()
  expect tab.texts(css(".stall :is(b, small)"))
    == ["Buttercup", "120 g, 10% leak, 32 mm reed, “oo”"]
}

test "parts can still be changed when the browser has no room" {
  tab = open_tab("/")
  tab.set_storage_full(true)
  build(tab, mabel)
  expect on_bench(tab) == mabel
}

fn copied_link_to_mabel() -> Text {
  tab = open_tab("/")
  build(tab, mabel)
  copy_can_link(tab)
}

test "a link carries a can to a friend's shelf" {
  friend = open_tab(copied_link_to_mabel(), browser: "friend")
  expect friend.texts(css(".offer small")) == ["173 g, 61% leak, 27 mm reed, “ee”"]
  friend.click("Let it in")
  expect on_bench(friend) == mabel and friend.address() == "/"
}

test "a can that's turned away changes nothing" {
  friend = open_tab(copied_link_to_mabel(), browser: "friend")
  friend.click("No thanks")
  expect friend.value("Name") == "Buttercup" and friend.count(css("dialog")) == 0
}

test "a link that's cut short, or has an impossible part, is refused" {
  link = copied_link_to_mabel()
  friend = open_tab(if each(true, false) { link[..30] } else { link.replace("173", "999") })
  expect friend.has_text(css(".offer"), "damaged on the way")
  friend.click("Go to the shelf")
  expect friend.count(css("dialog")) == 0
}

// Each opening, both ends of each part, and names that a link or JSON could mangle.
const oddities: List<TestCan> = [
  TestCan { name: "Salt & Pepper #1", weight: 20, leak: 0, reed: 4, opening: "round, oo" },
  TestCan { name: "1+1=2? 100%25", weight: 200, leak: 100, reed: 40, opening: "oval, oh" },
  TestCan { name: `"Moo" \ <b>`, weight: 21, leak: 99, reed: 5, opening: "wide, ah" },
  TestCan { name: " Zoë 🐄 牛 ", weight: 199, leak: 1, reed: 39, opening: "slot, eh" },
  TestCan { name: "", weight: 77, leak: 50, reed: 20, opening: "slit, ee" },
]

test "an odd can comes back the same from the shelf, the barn and a link" {
  set_time_limit(2m)
  can = oddities[each(0..oddities.size)]
  tab = open_tab("/")
  build(tab, can)
  tab.click("Save")
  link = copy_can_link(tab)
  expect tab.has_text(css(".toast"), "Copied a link")
  wait(100ms)
  tab.reload()
  expect on_bench(tab) == can
  tab.click("Work on Clover")
  tab.click(css(".stall"))
  expect on_bench(tab) == can
  friend = open_tab(link, browser: "friend")
  friend.click("Let it in")
  expect on_bench(friend) == can
}

test "the links that people have already sent still open" {
  friend = open_tab(link_to_can(mabel))
  friend.click("Let it in")
  expect on_bench(friend) == mabel
}

test "a can that differs in any one thing is saved beside the first" {
  tab = open_tab("/")
  tab.click("Save")
  match each("Name", "Weight", "Leak", "Reed", "Opening") {
    "Opening" => tab.click("oval, oh")
    field => tab.type(field, "33")
  }

  tab.click("Save")
  wait(100ms)
  tab.reload()
  expect tab.count(css(".stall")) == 2
}

test "the barn sorts by name, and removes and brings back just the cans that are picked" {
  tab = open_tab("/")
  tab.type("Name", "daisy")
  for name in ["daisy", "Zorp", "Clover"] {
    tab.click("Work on {name}")
    tab.click("Save")
  }

  expect tab.texts(css(".stall b")) == ["Clover", "daisy", "Zorp"]
  tab.click("Remove Zorp")
  tab.click("Remove daisy")
  expect tab.texts(css(".stall b")) == ["Clover"]
  expect tab.has_text(css(".toast:nth-child(2)"), "Zorp has left the barn.")
  tab.click(css(".toast:nth-child(2) button", text: "Bring back"))
  wait(100ms)
  tab.reload()
  expect tab.texts(css(".stall b")) == ["Clover", "Zorp"]
}

test "a name is cut off at 16 letters, and what's left is kept" {
  tab = open_tab("/")
  tab.type("Name", "Buttercup the Magnificent")
  expect tab.value("Name") == "Buttercup the Ma"
  tab.reload()
  expect tab.value("Name") == "Buttercup the Ma"
}

test "the barn sorts names with accents, or in other alphabets, as a reader would" {
  tab = open_tab("/")
  for name in ["Яша", "Zorp", "анна", "Émile", "Eve"] {
    tab.type("Name", name)
    tab.click("Save")
  }

  expect tab.texts(css(".stall b")) == ["Émile", "Eve", "Zorp", "анна", "Яша"]
}

test "a barn whose can is damaged doesn't pass for an empty one" {
  tab = open_tab("/")
  tab.store_file("barn/mabel", "moo".bytes)
  tab.reload()
  wait(100ms)
  expect tab.texts(css(".barn hgroup small")) == ["1 saved can couldn't be read."]
}

test "every record in the barn is either listed or counted as unreadable" {
  set_time_limit(2m)
  sound = mabel.as_json()
  spoiled = ["", sound[..30], sound.replace("173", "999"), sound.replace("slit", "star")]
  (listed, lost) = (each(0, 1), each(0, 1, 4))
  tab = open_tab("/")
  for at in 0..listed { tab.store_file("barn/sound-{at}", sound.bytes) }
  for at in 0..lost { tab.store_file("barn/spoiled-{at}", spoiled[at].bytes) }
  tab.reload()
  wait(100ms)
  notes = tab.texts(css(".barn hgroup small"))
  expect tab.count(css(".stall")) == listed
  expect notes.has("The cans that you save will live here.") == (listed + lost == 0)
  expect notes.filter_map(note => note.cut(' ').0.to_int()).sum() == lost
}
