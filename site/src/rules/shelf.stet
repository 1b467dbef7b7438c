// The whole shelf in motion. It hangs on a pivot, and turns half a circle each way.
import math { tau }
import ./can { Can }
import ./parts { Parts }
import ./spring { Spring }
import ./voice { Tone }

pub const can_count = 6
pub type Spot = Int where 0 <= it < can_count

// A frame that takes longer than this slows the shelf down.
pub const longest_frame_ticks = 25

const rock_degrees = 65.0
const ticks_per_rock = 1000
const stampede_gap_ticks = 110

// What the shelf is doing by itself, and for how many ticks it has been doing it.
type Routine = idle | rocking(ticks: Int) | stampeding(ticks: Int)

pub type Shelf {
  pub cans: List<Can> = List.filled(can_count, Can()),
  pub readonly tilt: Spring = Spring {},
  routine: Routine = :idle,
  // Which cans had a tone in the last frame.
  was_heard: List<Bool> = List.filled(can_count, false),
}

pub fn Shelf.new() -> Shelf { Shelf {} }

pub fn Shelf.is_at_rest(self) -> Bool {
  @routine is :idle and @tilt.is_at_rest() and @cans.all(it => it.is_at_rest())
}

pub fn Shelf.flip(edit self, spot: Spot) { @cans[spot].flip(@tilt.target) }

pub fn Shelf.is_rocking(self) -> Bool { @routine is :rocking(_) }

pub fn Shelf.tilt_to(edit self, degrees: F64) {
  @routine = :idle
  @tilt.target = degrees.clamp(-180.0, 180.0)
}

// Cans that are lying down are stood on end first, or turning over would leave them level.
pub fn Shelf.turn_over(edit self) {
  @tilt_to(if @tilt.target.abs() > 90.0 { 0.0 } else { 180.0 })
  for edit it in @cans {
    it.mount.set_at(180.0 * (it.mount.turn.target / 180.0).round())
  }
}

pub fn Shelf.tidy(edit self) {
  @tilt_to(0.0)
  for edit it in @cans { it.mount.set_at(0.0) }
}

// Lays the cans on their sides, so that the weights slide to and fro like those of a seesaw.
pub fn Shelf.rock(edit self) {
  for edit it in @cans { it.mount.set_at(90.0) }
  @routine = :rocking(0)
}

// Flips the cans one after another.
pub fn Shelf.stampede(edit self) {
  if @is_rocking() { @tilt_to(0.0) }
  @routine = :stampeding(0)
}

// Moves on by one frame, and returns what each can should sound like until the next. A can that was
// being heard and has paused is silent for this one frame, so that no gap in a stutter is lost.
pub fn Shelf.advance(edit self, herd: [Parts], ticks: Int) -> List<Tone?> {
  require ticks > 0, herd.size == @cans.size
  claim result.size == @cans.size
  claim every spot in 0..result.size {
    result[spot] is none or @cans[spot].works.flow(herd[spot]) >= herd[spot].starting_flow()
  }

  claim every spot in 0..result.size { result[spot] is none or @cans[spot].works.speed != 0 }

  for done in 0..ticks {
    invariant done == 0 or every spot in 0..@cans.size { has_enough_air(@cans[spot], herd[spot]) }

    @tick(herd)
  }

  tones = List.filled_by(@cans.size, spot => {
    has_paused = @cans[spot].call_ticks < ticks
    if @was_heard[spot] and has_paused { none } else { @cans[spot].tone }
  })

  @was_heard = tones.map(tone => tone is not none)
  tones
}

spec fn has_enough_air(one: Can, parts: Parts) -> Bool {
  one.tone is none or one.works.flow(parts) >= parts.starting_flow()
}

fn Shelf.tick(edit self, herd: [Parts]) {
  require herd.size == @cans.size
  claim @cans.size == herd.size
  claim every spot in 0..@cans.size { has_enough_air(@cans[spot], herd[spot]) }

  @follow_routine()
  @tilt.tick(7.0)
  for spot in 0..@cans.size { @cans[spot].tick(herd[spot], @tilt.value) }
}

fn Shelf.follow_routine(edit self) {
  match @routine {
    :idle => {}
    :rocking(ticks) => {
      @tilt.target = rock_degrees * (tau * F64(ticks) / F64(ticks_per_rock)).sin()
      @routine = :rocking((ticks + 1) % ticks_per_rock)
    }
    :stampeding(ticks) => {
      spot = ticks / stampede_gap_ticks
      if ticks % stampede_gap_ticks == 0 { @flip(spot) }
      @routine = if spot == can_count - 1 { :idle } else { :stampeding(ticks + 1) }
    }
  }
}
