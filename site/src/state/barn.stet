// The cans that have been saved or replaced. A can is listed only once the browser has stored it.
import json
import locale
import router
import storage
import widgets/toasts
import ../rules/design { Design, first_herd }
import ./storing

pub data Stall { key id: Text, can: Design }

const folder = "barn"
live records = storage.records<Design>(folder)

pub live stalls = in_order(@records.all.map((id, can) => Stall { id, can }))
pub live standing = storing.standing_of(@records, not @stalls.is_empty())

pub fn holds(can: Design) -> Bool { listed_id(can) is not none }

pub action save(can: Design) {
  overlap if running

  // Until the barn has been read, there's no telling whether it has this can.
  await until not @records.is_loading
  if not await store(can) { offer_another_try(can) }
}

// A can that has left the barn may be nowhere else, so the notice holds on to it.
action offer_another_try(can: Design) {
  overlap if running

  notice = "{can.title()} couldn't be kept."
  if await toasts.show_with_button(notice, "Try again", kind: :error, duration: 0s) { save(can) }
}

// Keeps the cans that have lost their places on the shelf, and says how that went in one notice.
pub action take_in(cans: List<Design>) {
  overlap if running

  // The page says that the cans are in the barn if all were stored, and otherwise that some
  // weren't.
  claim before toasts.show(_, kind) {
    store.calls.size == cans.size and (kind == :success) == (not store returned false)
  }

  claim toasts.show.calls.size <= 1

  // Until the barn has been read, there's no telling whether it has these cans.
  await until not @records.is_loading
  var kept = List<Design>(), lost = List<Design>()
  for at, can in cans {
    invariant store.calls.size == at and lost.is_empty() == (not store returned false)

    if await store(can) { kept.push(can) } else { lost.push(can) }
  }

  if lost.is_empty() {
    toasts.show(good_news(kept), kind: :success)
  } else {
    toasts.show("{bad_news(lost)} {good_news(kept)}".trim(), kind: :error, duration: 0s)
  }
}

fn good_news(kept: [Design]) -> Text {
  if kept.is_empty() { return "" }
  "{roll_call(kept)} {if kept.size == 1 { "is" } else { "are" }} in the barn."
}

fn bad_news(lost: [Design]) -> Text {
  "{roll_call(lost)} couldn't be kept, but Undo brings {if lost.size == 1 { "it" } else { "them" }} back until you reload."
}

fn roll_call(cans: [Design]) -> Text {
  titles = cans.map(it => it.title())
  if titles.size <= 1 { return titles.join("") }
  "{titles[..titles.size - 1].join(", ")} and {titles[titles.size - 1]}"
}

expect bad_news(first_herd[..1])
  == "Buttercup couldn't be kept, but Undo brings it back until you reload."

expect good_news(first_herd[..3]) == "Buttercup, Dolly and Zorp are in the barn."

task ask_before_losing_a_can {
  run while save.running or take_in.running

  await router.ask_before_leaving("A can is still on its way to the barn. Leave anyway?")
}

// Returns whether the can is on disk, and lists it only then. So nothing else may add a can to
// `@records`.
fn store(can: Design) -> Bool {
  claim if result {
    Storage.get_file returned :found(_) or Storage.set_file returned true
  }

  id = listed_id(can) else new_id(can)
  if holds(can) and await storing.has_file(folder, id) { return true }
  if not await storing.write_file(folder, id, can) { return false }
  @records.set(id, can)
  true
}

pub action remove(stall: Stall) {
  overlap if running

  @records.remove(stall.id)
  if await toasts.show_with_button("{stall.can.title()} has left the barn.", "Bring back") {
    save(stall.can)
  }
}

// A can that an older page saved has a random id.
fn listed_id(can: Design) -> Text? { @stalls.first_where(it => it.can == can)?.id }

// It's made from the can itself, so two saves of one can at once leave one copy.
fn new_id(can: Design) -> Text { json.encode(can).percent_encode() }

// Namesakes go by their ids, so that they keep their places from one visit to the next.
fn in_order(unsorted: [Stall]) -> List<Stall> {
  var sorted = unsorted.sorted_by(it => it.id)
  locale.sort_by(edit sorted, it => it.can.title())
  sorted
}
