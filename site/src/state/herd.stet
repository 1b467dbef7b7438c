// Which cans are on the shelf, and which of them is on the workbench. The browser keeps the shelf.
import json { Json }
import storage
import ../rules/design { Design, Name, first_herd }
import ../rules/parts { Parts }
import ../rules/scene { Herd }
import ../rules/shelf { Spot, can_count }
import ../rules/steps { Placed, Steps }
import ./barn
import ./hands
import ./play

data Lineup { designs: List<Design> } where designs.size == can_count
Lineup is Json

var history = Steps()

// What Surprise me has made since the page was loaded. These would only fill the barn.
var surprises = Set<Design>()

// A change in another tab empties Undo, which could otherwise erase that tab's work.
live lineup =
  storage.slot("shelf", Lineup { designs: first_herd }, on.outside_change: @history = Steps())

pub var chosen_spot: Spot = 0
pub live designs = @lineup.value.designs
pub live chosen = @designs[@chosen_spot]
pub live can_undo = @history.can_undo()

pub fn choose(spot: Spot) {
  // A slider that's being dragged would go on to change the other can, in a second step of Undo.
  if hands.is_on_part_slider { return }

  // An edit's step holds just the can that it began on.
  @history.end_edit()
  @chosen_spot = spot
}

pub fn rename(name: Name) { alter_chosen(Design { ..@chosen, name }) }
pub fn refit(parts: Parts) { alter_chosen(Design { ..@chosen, parts }) }

// For when a slider is let go or a field is left, so that the next change is a new step of Undo.
pub fn end_edit() { @history.end_edit() }

fn alter_chosen(can: Design) {
  if is_locked() or can == @chosen { return }
  @history.add_change(Placed { spot: @chosen_spot, can: @chosen })
  store([Placed { spot: @chosen_spot, can }])
}

// The player's cans are off the shelf while a tune's are on it.
fn is_locked() -> Bool { play.is_playing }

pub fn note_surprise(can: Design) { @surprises.add(can) }

// Whether the can that's here would go to the barn, if this one took its place.
pub fn sends_to_barn(spot: Spot, newcomer: Design) -> Bool {
  newcomer != @designs[spot] and not @surprises.has(@designs[spot])
}

pub fn swap_in(can: Design) { swap([Placed { spot: @chosen_spot, can }]) }

pub fn swap_in_all(cans: Herd) {
  swap(List.filled_by(can_count, spot => Placed { spot, can: cans[spot] }))
}

fn swap(newcomers: [Placed]) {
  if is_locked() { return }

  // Another tab may have changed these cans, without this one having heard yet.
  @lineup.read_again()
  leaving = newcomers.filter(it => sends_to_barn(it.spot, it.can)).map(it => @designs[it.spot])
  if not leaving.is_empty() { barn.take_in(Set.of(leaving).keys()) }
  changes = newcomers.filter(it => it.can != @designs[it.spot])
  @history.add_swap(changes.map(it => Placed { ..it, can: @designs[it.spot] }))
  if not changes.is_empty() { store(changes) }
}

pub fn undo() {
  if is_locked() { return }
  step = @history.take_last() else return
  choose(step[0].spot)
  store(step)
}

fn store(changes: [Placed]) {
  @lineup.change(it => {
    for placed in changes { it.designs[placed.spot] = placed.can }
  })
}
