// The cans that have been saved. Each is a record of its own, so that two tabs can't overwrite each
// other's, and one that's damaged doesn't take the rest with it.
import locale
import page
import storage
import widgets/toasts
import ../rules/design { Design }

pub data Stall { key id: Text, can: Design }

live records = storage.records<Design>("barn")

pub live stalls = in_order(@records.all.map((id, can) => Stall { id, can }))

pub live is_unavailable = @records.is_unavailable
pub live unreadable_count = @records.unreadable.size

pub live is_known_empty =
  @stalls.is_empty() and @unreadable_count == 0 and not (@records.is_loading or @is_unavailable)

// A can that the browser has refused to store doesn't count.
pub fn holds(can: Design) -> Bool { not @records.has_failed and id_of(can) is not none }

pub fn save(can: Design) { @records.set(id_of(can) else page.uuid(), can) }

pub action remove(stall: Stall) {
  overlap if running

  @records.remove(stall.id)
  if await toasts.show_with_button("{stall.can.title()} has left the barn.", "Bring back") {
    save(stall.can)
  }
}

fn id_of(can: Design) -> Text? { @stalls.first_where(it => it.can == can)?.id }

// Namesakes go by their ids, so that they keep their places from one visit to the next.
fn in_order(unsorted: [Stall]) -> List<Stall> {
  var sorted = unsorted.sorted_by(it => it.id)
  locale.sort_by(edit sorted, it => it.can.title())
  sorted
}
