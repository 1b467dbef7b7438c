// The whole shelf in motion. It hangs on a pivot, and turns half a circle each way.
import math { tau }
import ./can { Can, raises_weight }
import ./parts { Parts }
import ./spring { Spring }
import ./voice { tone_of }

pub const can_count = 6
pub type Spot = Int where 0 <= it < can_count

// A frame that takes longer than this slows the shelf down.
pub const longest_frame_ticks = 25

const rock_degrees = 65.0
const ticks_per_rock = 1000
const stampede_gap_ticks = 110

// What the shelf is doing by itself, and for how many ticks it has been doing it.
type Routine = idle | rocking(ticks: Int) | stampeding(ticks: Int)

pub type Shelf {
  pub readonly cans: List<Can> = List.filled(can_count, Can()),
  pub readonly tilt: Spring = Spring {},
  routine: Routine = :idle,
}
  claim @cans.size == can_count

pub fn Shelf.new() -> Shelf { Shelf {} }

pub fn Shelf.is_at_rest(self) -> Bool {
  @routine is :idle and @tilt.is_at_rest() and @cans.all(it => it.is_at_rest())
}

pub fn Shelf.flip(edit self, spot: Spot) { @cans[spot].flip(@tilt.target) }
pub fn Shelf.tip(edit self, spot: Spot, degrees: F64) { @cans[spot].mount.tip(degrees) }
pub fn Shelf.shake(edit self, spot: Spot) { @cans[spot].mount.shake() }
pub fn Shelf.roll(edit self, spot: Spot) { @cans[spot].mount.roll() }
pub fn Shelf.grab(edit self, spot: Spot) { @cans[spot].mount.grab() }
pub fn Shelf.release(edit self, spot: Spot) { @cans[spot].mount.release() }

pub fn Shelf.drag(edit self, spot: Spot, turned: F64, lifted: F64) {
  @cans[spot].mount.drag(@tilt.value, turned, lifted)
}

pub fn Shelf.is_rocking(self) -> Bool { @routine is :rocking(_) }

pub fn Shelf.tilt_to(edit self, degrees: F64) {
  @routine = :idle
  @tilt.target = degrees.clamp(-180.0, 180.0)
}

// The shelf goes to its top or its base, and each can turns as it must to give its weight a fall.
pub fn Shelf.turn_over(edit self) {
  claim @tilt.target == 0.0 or @tilt.target == 180.0
  claim if old @is_at_rest() {
    every spot in 0..can_count { raises_weight(old @cans[spot], @cans[spot], @tilt.target) }
  }

  // In the middle of a call, cans that stand on end just go over with a shelf that does too.
  carries_cans = is_on_end(@tilt.target) and not @is_at_rest()
  @tilt_to(if @tilt.target.abs() > 90.0 { 0.0 } else { 180.0 })
  for edit it in @cans {
    if carries_cans and is_on_end(it.mount.turn.target) {
      it.mount.set_at(nearest_end(it.mount.turn.target))
    } else {
      it.raise_weight(@tilt)
    }
  }
}

fn nearest_end(angle: F64) -> F64 { 180.0 * (angle / 180.0).round() }

// Angles are shown to the nearest degree, and a flip can miss its end by a rounding.
fn is_on_end(angle: F64) -> Bool { (angle - nearest_end(angle)).abs() < 0.5 }

pub fn Shelf.tidy(edit self) {
  @tilt_to(0.0)
  for edit it in @cans { it.mount.set_at(0.0) }
}

// Lays the cans on their sides, so that the weights slide to and fro like those of a seesaw.
pub fn Shelf.rock(edit self) {
  for edit it in @cans { it.mount.set_at(90.0) }
  @routine = :rocking(0)
}

// Flips the cans one after another.
pub fn Shelf.stampede(edit self) {
  if @is_rocking() { @tilt_to(0.0) }
  @routine = :stampeding(0)
}

pub spec fn is_in_tune(one: Can, parts: Parts) -> Bool {
  identical(one.tone, tone_of(parts, one.works))
}

pub fn Shelf.tick(edit self, herd: [Parts]) {
  require herd.size == can_count
  claim every spot in 0..can_count { is_in_tune(@cans[spot], herd[spot]) }
  claim every spot in 0..can_count {
    @cans[spot].call_ticks == 0 or @cans[spot].call_ticks == old @cans[spot].call_ticks + 1
  }

  @follow_routine()
  @tilt.tick(7.0)
  for spot in 0..can_count { @cans[spot].tick(herd[spot], @tilt.value) }
}

fn Shelf.follow_routine(edit self) {
  match @routine {
    :idle => {}
    :rocking(ticks) => {
      @tilt.target = rock_degrees * (tau * F64(ticks) / F64(ticks_per_rock)).sin()
      @routine = :rocking((ticks + 1) % ticks_per_rock)
    }
    :stampeding(ticks) => {
      spot = ticks / stampede_gap_ticks
      if ticks % stampede_gap_ticks == 0 { @flip(spot) }
      @routine = if spot == can_count - 1 { :idle } else { :stampeding(ticks + 1) }
    }
  }
}
