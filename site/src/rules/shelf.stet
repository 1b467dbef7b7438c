// The whole shelf in motion. It hangs on a pivot, and turns half a circle each way.
import ./can { Can }
import ./parts { Parts }
import ./spring { Spring }
import ./voice { Tone }

pub const can_count = 6
pub type Spot = Int where 0 <= it < can_count

pub type Shelf {
  pub cans: List<Can> = List.filled(can_count, Can()),
  pub readonly tilt: Spring = Spring {},
}

pub fn Shelf.new() -> Shelf { Shelf {} }

pub fn Shelf.is_at_rest(self) -> Bool { @tilt.is_at_rest() and @cans.all(it => it.is_at_rest()) }

pub fn Shelf.flip(edit self, spot: Spot) { @cans[spot].flip(@tilt.target) }

// Moves on by one frame, and returns what each can should sound like until the next. A can that
// paused at any time in the frame is silent for it, so that no gap in a stutter is lost.
pub fn Shelf.advance(edit self, herd: [Parts], ticks: Int) -> List<Tone?> {
  require ticks > 0, herd.size == @cans.size
  claim result.size == @cans.size
  claim every spot in 0..result.size {
    result[spot] is none or @cans[spot].works.flow(herd[spot]) >= herd[spot].starting_flow()
  }

  claim every spot in 0..result.size { result[spot] is none or @cans[spot].works.speed != 0 }

  var has_paused = List.filled(@cans.size, false)
  for done in 0..ticks {
    invariant herd.size == @cans.size
    invariant done == 0 or every spot in 0..@cans.size { has_enough_air(@cans[spot], herd[spot]) }

    @tick(herd)
    for spot, it in @cans {
      if it.tone is none { has_paused[spot] = true }
    }
  }

  List.filled_by(@cans.size, spot => if has_paused[spot] { none } else { @cans[spot].tone })
}

spec fn has_enough_air(one: Can, parts: Parts) -> Bool {
  one.tone is none or one.works.flow(parts) >= parts.starting_flow()
}

fn Shelf.tick(edit self, herd: [Parts]) {
  require herd.size == @cans.size
  claim @cans.size == herd.size
  claim every spot in 0..@cans.size { has_enough_air(@cans[spot], herd[spot]) }

  for spot in 0..@cans.size { @cans[spot].tick(herd[spot], @tilt.value) }
}
