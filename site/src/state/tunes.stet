// The list of tunes. A tune is listed at once, and stays until a reload even if the browser won't
// store it, so that it can still be played and sent.
import json { Json }
import router
import storage
import widgets/toasts
import ../rules/design { Name }
import ../rules/track { Track, free_name }
import ../rules/tune { Tune }
import ./storing

// The higher its rank, the later a tune joined the list.
data Kept { track: Track, rank: Int }
Kept is Json

pub data Row { key id: Text, track: Track, is_refused: Bool }

const folder = "tunes"
live records = storage.records<Kept>(folder)

// The tunes that the browser hasn't stored yet, and those of them that it has refused.
var unstored = Map<Text, Kept>()
var refused = Set<Text>()

live all = Map.of(
  @records.all.map((id, kept) => (id, kept)) + @unstored.map((id, kept) => (id, kept)),
  entry => entry,
)

pub live rows = @all.keys()
  .sorted_by(id => (-@all[id].rank, id[..]))
  .map(id => Row { id, track: @all[id].track, is_refused: @refused.has(id) })

pub live standing = storing.standing_of(@records, not @all.is_empty())

pub action keep_recording(tune: Tune) {
  overlap if running

  // Until the list has been read, there's no telling which names are taken.
  await until not @records.is_loading
  name = free_name(@rows.map(it => it.track.title()))
  await store(on_top(Track { serial: u32(Random.below(1 << 32)), name, tune }))
}

pub action keep_offered(track: Track) {
  overlap if running

  await until not @records.is_loading
  id = track.id()
  if @records.all.get(id) is some(kept) {
    toasts.show("You already have {kept.track.title()}.")
  } else if await store(copy @unstored.get(id) else on_top(track)) {
    toasts.show("{track.title()} is in your tunes.", kind: :success)
  }
}

pub fn title_of(id: Str) -> Text? { @all.get(id).map(it => it.track.title()) }

pub fn rename(id: Str, name: Name) {
  if edit @unstored.get(id) is some(kept) {
    kept.track.name = name
  } else {
    @records.change(id, kept => kept.track.name = name)
  }
}

pub action remove(id: Text) {
  overlap if running

  kept = copy @all.get(id) else return
  @unstored.swap_remove(id)
  if @records.all.has(id) { @records.remove(id) }
  if await toasts.show_with_button("{kept.track.title()} has been removed.", "Bring back") {
    if not @all.has(id) { await store(kept) }
  }
}

// It goes by the list as well as the clock, which may have been put back.
fn on_top(track: Track) -> Kept {
  highest = @all.map((_, kept) => kept.rank).max() else 0
  Kept { track, rank: max(Clock.now().ms(), highest + 1) }
}

// Returns whether the tune got to the disk. It's listed either way.
fn store(kept: Kept) -> ignorable Bool {
  claim if result { Storage.set_file returned true }
  claim if not result { toasts.show(kind: :error) called }

  id = kept.track.id()
  list_as_unstored(id, kept)
  is_stored = await storing.write_file(folder, id, kept)
  if is_stored { await list_as_stored(id) } else { mark_as_refused(id, kept.track.title()) }
  is_stored
}

fn list_as_unstored(id: Text, kept: Kept) {
  @unstored[id] = kept
  @refused.swap_remove(id)
}

// The tune may have been renamed or removed while its file was being written.
fn list_as_stored(id: Text) {
  if @unstored.swap_remove(id) is some(latest) {
    @records.set(id, latest)
  } else if not @records.all.has(id) {
    await storing.erase_file(folder, id)
  }
}

fn mark_as_refused(id: Text, title: Str) {
  @refused.add(id)
  notice = "{title} couldn't be kept. You can play it and send it until you reload."
  toasts.show(notice, kind: :error, duration: 0s)
}

task ask_before_losing_a_tune {
  run while keep_recording.running
    or keep_offered.running
    or @unstored.any((id, _) => not @refused.has(id))

  await router.ask_before_leaving("A tune is still being stored. Leave anyway?")
}
