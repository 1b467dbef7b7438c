// Everything that can be done to the shelf and its cans.
import ./design { Design }
import ./shelf { Spot }

// Degrees and pixels go in whole hundredths, so that writing a move down has nothing to round.
// This is 100,000 of either, which is further than a drag across any screen.
const longest_reach = 10_000_000

pub type Reach = Int where -longest_reach <= it <= longest_reach
pub type Slant = Int where -18_000 <= it <= 18_000

pub type Move =
  | flip(Spot)
  | tip_left(Spot)
  | tip_right(Spot)
  | shake(Spot)
  | roll(Spot)
  | grab(Spot)
  | drag(spot: Spot, turned: Reach, lifted: Reach)
  | release(Spot)
  | tilt_to(Slant)
  | turn_over
  | stampede
  | rock
  | tidy
  | change(Spot, Design)

pub fn reach_of(amount: F64) -> Reach {
  (amount * 100.0).round().to_int_clamped(-longest_reach, longest_reach)
}

pub fn slant_of(degrees: F64) -> Slant { (degrees * 100.0).round().to_int_clamped(-18_000, 18_000) }

expect reach_of(-12.345_1) == -1235 and slant_of(45.0) == 4500 and slant_of(181.0) == 18_000
