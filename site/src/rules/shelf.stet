// The whole shelf in motion. It hangs on a pivot, and turns half a circle each way.
import ./can { Can }
import ./parts { Parts }
import ./spring { Spring }

pub const can_count = 6
pub type Spot = Int where 0 <= it < can_count

pub type Shelf {
  pub cans: List<Can> = List.filled(can_count, Can()),
  pub readonly tilt: Spring = Spring {},
}

pub fn Shelf.new() -> Shelf { Shelf {} }

pub fn Shelf.is_at_rest(self) -> Bool { @tilt.is_at_rest() and @cans.all(it => it.is_at_rest()) }

pub fn Shelf.flip(edit self, spot: Spot) { @cans[spot].flip(@tilt.target) }

pub fn Shelf.tick(edit self, herd: [Parts]) {
  for spot in 0..@cans.size { @cans[spot].tick(herd[spot], @tilt.value) }
}
