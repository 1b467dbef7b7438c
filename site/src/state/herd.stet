// Which cans are on the shelf, and which of them is on the workbench. The browser keeps the shelf.
import json { Json }
import storage
import extra/undo
import ../rules/design { Design, Name, first_herd }
import ../rules/parts { Parts }
import ../rules/shelf { Spot, can_count }
import ./barn
import ./hands
import ./play

data Lineup { designs: List<Design> } where designs.size == can_count
Lineup is Json

data Placed { spot: Spot, can: Design }

// No step is forgotten, since it may hold the only copy of a can.
var history = undo.History<Placed>.new(max_steps: Size.largest())

// The many changes of one slide, or of one burst of typing, are undone together.
var is_mid_edit = false

// What Surprise me has made since the page was loaded. These would only fill the barn.
var surprises = Set<Design>()

live lineup =
  storage.slot("shelf", Lineup { designs: first_herd }, on.outside_change: forget_history())

pub var chosen_spot: Spot = 0
pub live designs = @lineup.value.designs
pub live chosen = @designs[@chosen_spot]
pub live can_undo = @history.can_undo()

pub fn choose(spot: Spot) {
  finish_edit()

  // A slider that's being dragged would go on to change the other can.
  if not hands.is_sliding { @chosen_spot = spot }
}

pub fn rename(name: Name) { alter(Design { ..@chosen, name }) }
pub fn refit(parts: Parts) { alter(Design { ..@chosen, parts }) }
pub fn finish_edit() { @is_mid_edit = false }

pub fn note_surprise(can: Design) { @surprises.add(can) }

// Whether the chosen can would go to the barn, if this one took its place.
pub fn sends_to_barn(newcomer: Design) -> Bool {
  newcomer != @chosen and not @surprises.has(@chosen)
}

pub fn swap_in(can: Design) {
  if play.is_playing { return }

  // Another tab may have changed the chosen can, without this one having heard yet.
  @lineup.read_again()
  if sends_to_barn(can) { barn.take_in(@chosen) }
  finish_edit()
  alter(can)
  finish_edit()
}

pub fn undo_edit() {
  var placed = Placed { spot: @chosen_spot, can: @chosen }
  if play.is_playing or not @history.undo(edit placed) { return }
  choose(placed.spot)
  store(placed.spot, placed.can)
}

fn alter(altered: Design) {
  if play.is_playing or altered == @chosen { return }
  if not @is_mid_edit { @history.record(Placed { spot: @chosen_spot, can: @chosen }) }
  @is_mid_edit = true
  store(@chosen_spot, altered)
}

fn store(spot: Spot, can: Design) { @lineup.change(it => it.designs[spot] = can) }

// Otherwise Undo could erase what another tab has done.
fn forget_history() {
  @history.clear()
  finish_edit()
}
