// Which cans are on the shelf, and which of them is on the workbench. The browser keeps the shelf.
import json { Json }
import storage
import extra/undo
import ../rules/design { Design, Name, first_herd }
import ../rules/parts { Parts }
import ../rules/scene { Herd }
import ../rules/shelf { Spot, can_count }
import ./barn
import ./hands
import ./play

data Lineup { designs: List<Design> } where designs.size == can_count
Lineup is Json

data Placed { spot: Spot, can: Design }

// No step is forgotten, since it may hold the only copy of a can.
var history = undo.History<List<Placed>>.new(max_steps: Size.largest())

// The many changes of one slide, or of one burst of typing, are undone together.
var is_mid_edit = false

// What Surprise me has made since the page was loaded. These would only fill the barn.
var surprises = Set<Design>()

live lineup =
  storage.slot("shelf", Lineup { designs: first_herd }, on.outside_change: forget_history())

pub var chosen_spot: Spot = 0
pub live designs = @lineup.value.designs
pub live chosen = @designs[@chosen_spot]
pub live can_undo = @history.can_undo()

pub fn choose(spot: Spot) {
  // A slider that's being dragged would go on to change the other can, in a second step of Undo.
  if hands.is_sliding { return }
  finish_edit()
  @chosen_spot = spot
}

pub fn rename(name: Name) { alter_chosen(Design { ..@chosen, name }) }
pub fn refit(parts: Parts) { alter_chosen(Design { ..@chosen, parts }) }
pub fn finish_edit() { @is_mid_edit = false }

// The player's cans are off the shelf while a tune's are on it.
fn is_locked() -> Bool { play.is_playing }

pub fn note_surprise(can: Design) { @surprises.add(can) }

// Whether the can that's here would go to the barn, if this one took its place.
pub fn sends_to_barn(spot: Spot, newcomer: Design) -> Bool {
  newcomer != @designs[spot] and not @surprises.has(@designs[spot])
}

pub fn swap_in(can: Design) { swap([Placed { spot: @chosen_spot, can }]) }

pub fn swap_in_all(cans: Herd) {
  swap(List.filled_by(can_count, spot => Placed { spot, can: cans[spot] }))
}

fn swap(newcomers: [Placed]) {
  if is_locked() { return }

  // Another tab may have changed these cans, without this one having heard yet.
  @lineup.read_again()
  leaving = newcomers.filter(it => sends_to_barn(it.spot, it.can)).map(it => @designs[it.spot])
  if not leaving.is_empty() { barn.take_in(Set.of(leaving).keys()) }
  finish_edit()
  alter(newcomers)
  finish_edit()
}

pub fn undo_edit() {
  var step = List<Placed>()
  if is_locked() or not @history.undo(edit step) { return }
  finish_edit()
  choose(step[0].spot)
  store(step)
}

fn alter_chosen(can: Design) { alter([Placed { spot: @chosen_spot, can }]) }

fn alter(wanted: [Placed]) {
  changes = wanted.filter(it => it.can != @designs[it.spot])
  if is_locked() or changes.is_empty() { return }
  if not @is_mid_edit {
    @history.record(changes.map(it => Placed { ..it, can: @designs[it.spot] }))
  }

  @is_mid_edit = true
  store(changes)
}

fn store(changes: [Placed]) {
  @lineup.change(it => {
    for placed in changes { it.designs[placed.spot] = placed.can }
  })
}

// Otherwise Undo could erase what another tab has done.
fn forget_history() {
  @history.clear()
  finish_edit()
}
