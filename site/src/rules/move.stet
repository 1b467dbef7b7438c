// Everything that a hand can do to the shelf.
import ./shelf { Shelf, Spot }

// Degrees and pixels go in whole hundredths, so that writing a move down has nothing to round.
// This is 100,000 of either, which is further than a drag across any screen.
const longest_reach = 10_000_000

pub type Reach = Int where -longest_reach <= it <= longest_reach
pub type Slant = Int where -18_000 <= it <= 18_000

const degrees_per_tip = 10.0

pub type Move =
  | flip(Spot)
  | tip_left(Spot)
  | tip_right(Spot)
  | shake(Spot)
  | roll(Spot)
  | grab(Spot)
  | drag(spot: Spot, turned: Reach, lifted: Reach)
  | release(Spot)
  | tilt_to(Slant)
  | turn_over
  | stampede
  | rock
  | tidy

pub fn reach_of(amount: F64) -> Reach {
  (amount * 100.0).round().to_int_clamped(-longest_reach, longest_reach)
}

pub fn slant_of(degrees: F64) -> Slant { (degrees * 100.0).round().to_int_clamped(-18_000, 18_000) }

pub fn Move.make_on(self, edit toy: Shelf) {
  match self {
    :flip(spot) => toy.flip(spot)
    :tip_left(spot) => toy.tip(spot, -degrees_per_tip)
    :tip_right(spot) => toy.tip(spot, degrees_per_tip)
    :shake(spot) => toy.shake(spot)
    :roll(spot) => toy.roll(spot)
    :grab(spot) => toy.grab(spot)
    :drag(spot, turned, lifted) => toy.drag(spot, F64(turned) / 100.0, F64(lifted) / 100.0)
    :release(spot) => toy.release(spot)
    :tilt_to(slant) => toy.tilt_to(F64(slant) / 100.0)
    :turn_over => toy.turn_over()
    :stampede => toy.stampede()
    :rock => toy.rock()
    :tidy => toy.tidy()
  }
}

expect reach_of(-12.345_1) == -1235 and slant_of(45.0) == 4500 and slant_of(181.0) == 18_000
