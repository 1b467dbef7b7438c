// A shelf with the cans that are on it, which is all that decides how the weights will move.
import ./design { Design }
import ./move { Move }
import ./shelf { Shelf, can_count, is_in_tune }

const degrees_per_tip = 10.0

pub type Herd = List<Design> where it.size == can_count

pub data Scene { designs: Herd, shelf: Shelf = Shelf() }

pub fn Scene.make(edit self, move: Move) {
  claim @designs
    == if move is :change(spot, can) {
      (old @designs).with_item_at(spot, can)
    } else {
      old @designs
    }

  claim if move is :change(_, _) { identical(@shelf, old @shelf) }

  match move {
    :flip(spot) => @shelf.flip(spot)
    :tip_left(spot) => @shelf.tip(spot, -degrees_per_tip)
    :tip_right(spot) => @shelf.tip(spot, degrees_per_tip)
    :shake(spot) => @shelf.shake(spot)
    :roll(spot) => @shelf.roll(spot)
    :grab(spot) => @shelf.grab(spot)
    :drag(spot, turned, lifted) => @shelf.drag(spot, F64(turned) / 100.0, F64(lifted) / 100.0)
    :release(spot) => @shelf.release(spot)
    :tilt_to(slant) => @shelf.tilt_to(F64(slant) / 100.0)
    :turn_over => @shelf.turn_over()
    :stampede => @shelf.stampede()
    :rock => @shelf.rock()
    :tidy => @shelf.tidy()
    :change(spot, can) => @designs[spot] = can
  }
}

pub fn Scene.tick(edit self) {
  claim @designs == old @designs
  claim every spot in 0..can_count { is_in_tune(@shelf.cans[spot], @designs[spot].parts) }
  claim every spot in 0..can_count {
    calling = @shelf.cans[spot].call_ticks
    calling == 0 or calling == old @shelf.cans[spot].call_ticks + 1
  }

  @shelf.tick(@designs.map(it => it.parts))
}
