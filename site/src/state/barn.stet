// The cans that have been saved or replaced. Each is a record of its own, so that two tabs can't
// overwrite each other's, and one that's damaged doesn't take the rest with it.
import browser
import json
import locale
import router
import storage
import widgets/toasts
import ../rules/design { Design }

pub data Stall { key id: Text, can: Design }

live records = storage.records<Design>("barn")

pub live stalls = in_order(@records.all.map((id, can) => Stall { id, can }))

pub live is_unavailable = @records.is_unavailable
pub live unreadable_count = @records.unreadable.size

pub live is_known_empty =
  @stalls.is_empty() and @unreadable_count == 0 and not (@records.is_loading or @is_unavailable)

// A can that the browser has refused to store doesn't count.
pub fn holds(can: Design) -> Bool { not @records.has_failed and id_of(can) is not none }

pub fn save(can: Design) { @records.set(id_for(can), can) }

// Keeps a can that has lost its place on the shelf, and says how that went.
pub action take_in(can: Design) {
  overlap if running

  // The page says that the can is in the barn if it was stored, and otherwise that it wasn't kept.
  claim before toasts.show(_, kind) { (kind == :success) == (store(can) returned true) }

  // Until the barn has been read, there's no telling whether it has this can.
  await until not @records.is_loading
  if await store(can) {
    toasts.show("{can.title()} is in the barn.", kind: :success)
  } else {
    toasts.show(
      "{can.title()} couldn't be kept, but Undo brings it back.",
      kind: :error,
      duration: 0s,
    )
  }
}

task ask_before_losing_a_can {
  run while take_in.running

  await router.ask_before_leaving("A can is still on its way to the barn. Leave anyway?")
}

// Returns whether the can is on disk. It writes the record's file itself, because `@records` lists
// a can before it's stored, and doesn't say which of its saves has failed.
fn store(can: Design) -> Bool {
  claim if result {
    Storage.get_file returned :found(_) or Storage.set_file returned true
  }

  id = id_for(can)
  file = "barn/{id}"
  if id_of(can) is not none and await Storage.get_file(file) is :found(_) { return true }
  if not await Storage.set_file(file, File([json.encode(can)], "can.json")) { return false }

  // `@records` only hears of the files that other tabs write.
  @records.set(id, can)
  true
}

pub action remove(stall: Stall) {
  overlap if running

  @records.remove(stall.id)
  if await toasts.show_with_button("{stall.can.title()} has left the barn.", "Bring back") {
    save(stall.can)
  }
}

fn id_of(can: Design) -> Text? { @stalls.first_where(it => it.can == can)?.id }

// A new id is made from the can itself, so two saves of one can at once leave one copy.
fn id_for(can: Design) -> Text { id_of(can) else json.encode(can).percent_encode() }

// Namesakes go by their ids, so that they keep their places from one visit to the next.
fn in_order(unsorted: [Stall]) -> List<Stall> {
  var sorted = unsorted.sorted_by(it => it.id)
  locale.sort_by(edit sorted, it => it.can.title())
  sorted
}
