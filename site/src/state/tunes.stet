// The list of tunes. Each is a record of its own, as the barn's cans are, and for the same reasons.
import browser
import json { Json }
import router
import storage
import widgets/toasts
import ../rules/design { Name }
import ../rules/track { Track, free_name }
import ../rules/tune { Tune }

// The higher its rank, the later a tune joined the list.
data Kept { track: Track, rank: Int }
Kept is Json

pub data Row { key id: Text, track: Track, is_refused: Bool }

live records = storage.records<Kept>("tunes")

// The tunes that the browser hasn't stored yet, and those of them that it has refused.
var unstored = Map<Text, Kept>()
var refused = Set<Text>()

live all = Map.of(
  @records.all.map((id, kept) => (id, kept)) + @unstored.map((id, kept) => (id, kept)),
  entry => entry,
)

pub live rows = @all.keys()
  .sorted_by(id => (-@all[id].rank, id[..]))
  .map(id => Row { id, track: @all[id].track, is_refused: @refused.has(id) })

pub live is_unavailable = @records.is_unavailable
pub live unreadable_count = @records.unreadable.size

pub live is_known_empty =
  @all.is_empty() and @unreadable_count == 0 and not (@records.is_loading or @is_unavailable)

pub action keep_recording(tune: Tune) {
  overlap if running

  // Until the list has been read, there's no telling which names are taken.
  await until not @records.is_loading
  name = free_name(@rows.map(it => it.track.title()))
  await store(on_top(Track { serial: u32(Random.below(1 << 32)), name, tune }))
}

pub action keep_gift(track: Track) {
  overlap if running

  await until not @records.is_loading
  id = track.id()
  if @records.all.get(id) is some(kept) {
    toasts.show("You already have {kept.track.title()}.")
  } else if await store(copy @unstored.get(id) else on_top(track)) {
    toasts.show("{track.title()} is in your tunes.", kind: :success)
  }
}

pub fn title_of(id: Str) -> Text? { @all.get(id).map(it => it.track.title()) }

pub fn rename(id: Str, name: Name) {
  if edit @unstored.get(id) is some(kept) {
    kept.track.name = name
  } else {
    @records.change(id, kept => kept.track.name = name)
  }
}

pub action remove(id: Text) {
  overlap if running

  kept = copy @all.get(id) else return
  @unstored.swap_remove(id)
  if @records.all.has(id) { @records.remove(id) }
  if await toasts.show_with_button("{kept.track.title()} has been removed.", "Bring back") {
    if not @all.has(id) { await store(kept) }
  }
}

// It goes by the list as well as the clock, which may have been put back.
fn on_top(track: Track) -> Kept {
  highest = @all.map((_, kept) => kept.rank).max() else 0
  Kept { track, rank: max(Clock.now().ms(), highest + 1) }
}

// Lists the tune at once, and returns whether it got to the disk. Like `barn.store`, it writes the
// record's file itself, because `@records` doesn't say which of its saves has failed.
fn store(kept: Kept) -> ignorable Bool {
  claim if result { Storage.set_file returned true }
  claim if not result { toasts.show(kind: :error) called }

  id = kept.track.id()
  file = "tunes/{id}"
  @unstored[id] = kept
  @refused.swap_remove(id)
  if not await Storage.set_file(file, File([json.encode(kept)], "tune.json")) {
    @refused.add(id)
    toasts.show(
      "{kept.track.title()} couldn't be kept. You can play it and send it until you reload.",
      kind: :error,
      duration: 0s,
    )

    return false
  }

  // It may have been renamed or removed while it was being written.
  if @unstored.swap_remove(id) is some(latest) {
    @records.set(id, latest)
  } else if not @records.all.has(id) {
    _ = await Storage.set_file(file, none)
  }

  true
}

task ask_before_losing_a_tune {
  run while keep_recording.running
    or keep_gift.running
    or @unstored.any((id, _) => not @refused.has(id))

  await router.ask_before_leaving("A tune is still being stored. Leave anyway?")
}
