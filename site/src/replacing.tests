// What becomes of a can when another takes its place.
import random
import sim { always }
import test_tabs { BrowserTab, css, open_tab, wait }
import ./helpers {
  NoAudio, NoViewport, TestCan, buttercup, in_barn, link_to_can, on_bench, record_a_tap,
}
import ./state/audio
import ./views/portraits

with test_tabs, audio.AudioDevice = NoAudio {}, portraits.Viewport = NoViewport {}

const gift = TestCan { name: "Gift", weight: 60, leak: 30, reed: 9, opening: "oval, oh" }
const buttercup_lost = "Buttercup couldn't be kept, but Undo brings it back until you reload."

test "a can that makes way for a present is in the barn after a reload" {
  tab = open_tab("/")
  tab.type("Weight", "77")
  tab.visit(link_to_can(gift))
  expect tab.is_visible("Buttercup will go to the barn.")
  tab.click("No thanks")
  expect in_barn(tab).is_empty()
  tab.visit(link_to_can(gift))
  tab.click("Let it in")
  tab.reload()
  expect tab.texts(css("#spot-1 .name-plate")) == ["Gift"]
  expect in_barn(tab) == ["Buttercup: 77 g, 10% leak, 32 mm reed, “oo”"]
}

// What the toasts say about cans, which leaves out the one about there being no sound.
fn news(tab: BrowserTab) -> List<Text> {
  wait(100ms)
  tab.texts(css(`.toast:not([data-kind="warning"])`)).map(it => it.replace(" ×", ""))
}

test "a surprise is let go, unless it has been changed or the page has been reloaded" {
  tab = open_tab("/")
  for _ in 0..5 { tab.click("Surprise me") }
  expect in_barn(tab) == [buttercup.as_listed()] and news(tab) == ["Buttercup is in the barn."]
  tab.type("Name", "Keeper")
  keeper = on_bench(tab)
  tab.click("Surprise me")
  expect in_barn(tab) == [buttercup, keeper].map(it => it.as_listed())
  sixth = on_bench(tab)
  tab.reload()
  tab.click("Surprise me")
  expect in_barn(tab).sorted() == [buttercup, keeper, sixth].map(it => it.as_listed()).sorted()
}

test "a surprise that Undo has put back as it was made is still let go" {
  tab = open_tab("/")
  tab.click("Surprise me")
  if each(true, false) { tab.click("Surprise me") } else { tab.type("Name", "Keeper") }
  tab.click("Undo")
  tab.click("Surprise me")
  expect in_barn(tab) == [buttercup.as_listed()]
}

test "a surprise from another tab is kept like any other can" {
  (tab, other) = (open_tab("/"), open_tab("/"))
  other.click("Surprise me")
  wait(100ms)
  theirs = on_bench(tab)
  tab.click("Put Buttercup on the shelf")
  expect theirs != buttercup and in_barn(tab).has(theirs.as_listed())
}

test "cans that trade places with the barn's are each kept once" {
  tab = open_tab("/")
  first_six = tab.texts(css(".name-plate"))
  both: List<Text> = [
    "Dolly: 130 g, 45% leak, 14 mm reed, “eh”",
    "Zorp: 50 g, 20% leak, 6 mm reed, “ee”",
  ]
  tab.click("Work on Dolly")
  tab.click("Save")
  tab.click("Work on Zorp")
  tab.click("Put Dolly on the shelf")
  expect in_barn(tab) == both
  tab.click("Put Zorp on the shelf")
  expect in_barn(tab) == both and tab.texts(css(".name-plate")) == first_six
}

test "a can's exact twin sends nothing to the barn, and its offer doesn't say that it will" {
  tab = open_tab(link_to_can(buttercup))
  expect tab.texts(css(".offer p")) == ["Buttercup would like Buttercup’s place on your shelf."]
  tab.click("Let it in")
  expect in_barn(tab).is_empty() and news(tab).is_empty()
}

test "a can that the browser won't store is still replaced, and is never said to be in the barn" {
  tab = open_tab("/")
  tab.set_storage_full(true)
  always(
    () => tab.count(css(".stall")) == 0,
    () => {
      tab.click("Surprise me")
      expect news(tab) == [buttercup_lost] and tab.value("Name") != "Buttercup"
    },
  )

  tab.click("Undo")
  expect on_bench(tab) == buttercup
}

test "what's said of a replaced can doesn't go by an earlier save that failed" {
  tab = open_tab("/")
  tab.click("Save")
  tab.set_storage_full(true)
  tab.click("Work on Dolly")
  tab.click("Save")

  // Buttercup needs no room, since she's there already.
  for (name, is_full) in [("Buttercup", true), ("Zorp", false)] {
    tab.set_storage_full(is_full)
    tab.click("Work on {name}")
    tab.click("Surprise me")
  }

  expect news(tab).sorted()
    == ["Buttercup is in the barn.", "Dolly couldn't be kept. Try again", "Zorp is in the barn."]
  tab.reload()
  expect in_barn(tab).has(buttercup.as_listed()) and tab.is_visible("Put Zorp on the shelf")
}

test "a can that was saved under a random id gets no second copy" {
  tab = open_tab("/")
  tab.store_file("barn/0b1d7c52-6f0e-4c1a-9d35-2a8e5f4b7c90", buttercup.as_json().bytes)
  tab.visit(link_to_can(gift))
  tab.click("Let it in")
  tab.reload()
  expect in_barn(tab) == [buttercup.as_listed()]
}

test "a replaced can with an odd name comes back exactly" {
  name = each("a/b/../c", `"Moo" \ 100%2F`, " Zoë 🐄 牛 ", "🐄".repeat(8)[..], "")
  tab = open_tab("/")
  tab.type("Name", name)
  replaced = on_bench(tab)
  tab.click("Surprise me")
  tab.reload()
  expect in_barn(tab).size == 1
  tab.click(css(".stall"))
  expect on_bench(tab) == replaced
}

test "two tabs that replace cans at once keep each of them, once" {
  (first, second) = (open_tab("/"), open_tab("/"))
  second.click("Work on Dolly")
  first.click("Surprise me")
  second.click("Surprise me")
  wait(200ms)
  for tab in [first, second] { expect tab.texts(css(".stall b")) == ["Buttercup", "Dolly"] }
}

test "a tab that missed a change to the shelf keeps the can as it was changed" {
  tab = open_tab("/")
  tab.type("Weight", "77")
  shelf = tab.stored(:local, "shelf") else panic("the shelf wasn't saved")
  tab.store(:local, "shelf", shelf.replace("Buttercup", "Mabel"), is_heard: false)
  tab.click("Surprise me")
  expect in_barn(tab) == ["Mabel: 77 g, 10% leak, 32 mm reed, “oo”"]
  tab.click("Undo")
  expect tab.value("Name") == "Mabel"
}

test "changes that the shelf had no room to save still go to the barn with their can" {
  tab = open_tab("/")
  tab.type("Weight", "77")
  tab.set_storage_full(true)
  tab.type("Name", "Mabel")
  tab.set_storage_full(false)
  tab.click("Surprise me")
  expect in_barn(tab) == ["Mabel: 77 g, 10% leak, 32 mm reed, “oo”"]
}

const use_its_cans = "Use its cans, from Tune 1"

// Records a tune with the first six cans, and then gives the first few of them these names.
fn open_with_renamed(names: [Str]) -> BrowserTab {
  tab = open_tab("/")
  record_a_tap(tab)
  for at, name in names {
    tab.click(css("#spot-{at + 1} .name-plate"))
    tab.type("Name", name)
  }

  tab
}

fn first_three(tab: BrowserTab) -> Text { tab.texts(css(".name-plate"))[..3].join(" ") }

test "a tune's cans send just those that they replace to the barn, with one notice and one Undo" {
  tab = open_with_renamed(["Bess", "Dolly", "Zed"])
  for _ in 0..2 { tab.click(use_its_cans) }
  expect news(tab) == ["Bess and Zed are in the barn."]
    and first_three(tab) == "Buttercup Dolly Zorp"
  tab.click("Undo")
  tab.reload()
  expect first_three(tab) == "Bess Dolly Zed" and in_barn(tab).size == 2
}

test "a tune's cans let a surprise go, and send one copy of a can that was on the shelf twice" {
  tab = open_with_renamed(["Bess"])
  tab.click("Save")
  for (name, replacement) in [("Dolly", "Put Bess on the shelf"), ("Zorp", "Surprise me")] {
    tab.click("Work on {name}")
    tab.click(replacement)
  }

  wait(10s)
  tab.click(use_its_cans)
  expect news(tab) == ["Bess is in the barn."] and first_three(tab) == "Buttercup Dolly Zorp"
  expect tab.texts(css(".stall b")) == ["Bess", "Dolly", "Zorp"]
}

test "one notice tells which of the cans that a tune's replaced couldn't be kept" {
  tab = open_with_renamed(["Bess", "Shaun", "Zed"])
  tab.click("Save")
  wait(100ms)
  tab.set_storage_full(true)
  tab.click(use_its_cans)
  expect news(tab) == [
    "Bess and Shaun couldn't be kept, but Undo brings them back until you reload. Zed is in the barn.",
  ]
  tab.click("Undo")
  expect first_three(tab) == "Bess Shaun Zed"
}

type Step = surprise | link | pick | choose | weigh | save | remove | undo | reload

// `kept` is a plain model of the barn, made from nothing but what the workbench shows. It gets each
// can that's saved, and each that a different one replaces, unless that can is one of the
// `surprises` made since the page was loaded.
test "the barn holds each can that was saved or replaced, once, and no others" {
  set_time_limit(5m)
  var dice = random.new(each(0..4))
  tab = open_tab("/")
  tab.set_frame_rate(1)
  var kept = Set<Text>(), surprises = Set<Text>()
  for _ in 0..40 {
    step = Step.all[dice.below(Step.all.size)]
    if step is :link { tab.visit(link_to_can(gift)) }
    if step is :reload { tab.reload() }
    if step is :link | :reload { surprises.clear() }
    (stalls, before) = (in_barn(tab), on_bench(tab).as_listed())
    expect stalls.sorted() == kept.keys().sorted()
    match step {
      :surprise => tab.click("Surprise me")
      :link => tab.click("Let it in")
      :pick if not stalls.is_empty() =>
        tab.click(css(".barn li:nth-child({dice.between(1, stalls.size)}) .stall"))
      :choose => tab.click(css("#spot-{dice.between(1, 2)} .name-plate"))
      :weigh => tab.type("Weight", "{60 * dice.between(1, 2)}")
      :save => {
        tab.click(if tab.is_visible("Saved") { "Saved" } else { "Save" })
        kept.add(before)
      }
      :remove if not stalls.is_empty() => {
        tab.click(css(".barn li:first-child .ghost"))
        kept.swap_remove(stalls[0])
      }
      :undo if tab.is_enabled("Undo") => tab.click("Undo")
      else => {}
    }

    is_replaced = step is :surprise | :link | :pick and on_bench(tab).as_listed() != before
    if is_replaced and not surprises.has(before) { kept.add(before) }
    if step is :surprise { surprises.add(on_bench(tab).as_listed()) }
  }

  tab.reload()
  expect in_barn(tab).sorted() == kept.keys().sorted()
}

type Chore = save | surprise | weigh | remove | press_notice | fill_or_free_storage

test "whenever the browser refuses to store, each can that the barn lists is there after a reload" {
  set_time_limit(5m)
  var dice = random.new(each(0..4))
  (tab, witness) = (open_tab("/"), open_tab("/"))
  for one in [tab, witness] { one.set_frame_rate(1) }
  var is_full = false
  for _ in 0..40 {
    save = if tab.is_visible("Saved") { "Saved" } else { "Save" }
    match Chore.all[dice.below(Chore.all.size)] {
      :save => tab.click(save)
      :surprise => tab.click("Surprise me")
      :weigh => tab.type("Weight", "{60 * dice.between(1, 3)}")
      :remove => if tab.count(css(".stall")) > 0 { tab.click(css(".barn li:first-child .ghost")) }
      :press_notice => {
        tab.press("f8")
        if tab.count(css(".toast :focus")) > 0 { tab.press("enter") }
      }
      :fill_or_free_storage => {
        is_full = not is_full
        tab.set_storage_full(is_full)
      }
    }

    listed = in_barn(tab)
    witness.reload()
    stored = in_barn(witness)
    expect listed.filter(it => not stored.has(it)) == []
    expect tab.is_visible("Saved") == listed.has(on_bench(tab).as_listed())
  }
}
