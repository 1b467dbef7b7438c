// Each move that a player can make, for the pointers, the keys and the buttons to call.
import ../rules/move { Move, reach_of, slant_of }
import ../rules/shelf { Spot }
import ./herd
import ./play

// A can that's handled goes on the workbench.
fn handle(spot: Spot, move: Move) {
  if not play.is_playing { herd.choose(spot) }
  play.make(move)
}

pub fn flip(spot: Spot) { handle(spot, :flip(spot)) }

pub fn tip_left(spot: Spot) { handle(spot, :tip_left(spot)) }
pub fn tip_right(spot: Spot) { handle(spot, :tip_right(spot)) }
pub fn shake(spot: Spot) { play.make(:shake(spot)) }
pub fn roll(spot: Spot) { play.make(:roll(spot)) }
pub fn grab(spot: Spot) { handle(spot, :grab(spot)) }

pub fn drag(spot: Spot, turned: F64, lifted: F64) {
  play.make(:drag(spot, reach_of(turned), reach_of(lifted)))
}

pub fn release(spot: Spot) { play.make(:release(spot)) }

pub fn tilt_to(degrees: F64) { play.make(:tilt_to(slant_of(degrees))) }
pub fn turn_over() { play.make(:turn_over) }
pub fn stampede() { play.make(:stampede) }
pub fn tidy() { play.make(:tidy) }

pub fn toggle_rocking() {
  play.make(if play.toy.is_rocking() { :tidy } else { :rock })
}
