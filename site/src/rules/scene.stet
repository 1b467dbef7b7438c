// A shelf with the cans that are on it, which is all that decides how the weights will move.
import ./design { Design }
import ./move { Move }
import ./shelf { Shelf, can_count }

const degrees_per_tip = 10.0

pub type Herd = List<Design> where it.size == can_count

pub data Scene { designs: Herd, shelf: Shelf = Shelf() }

pub fn Scene.make(edit self, move: Move) {
  match move {
    :flip(spot) => @shelf.flip(spot)
    :tip_left(spot) => @shelf.tip(spot, -degrees_per_tip)
    :tip_right(spot) => @shelf.tip(spot, degrees_per_tip)
    :shake(spot) => @shelf.shake(spot)
    :roll(spot) => @shelf.roll(spot)
    :grab(spot) => @shelf.grab(spot)
    :drag(spot, turned, lifted) => @shelf.drag(spot, F64(turned) / 100.0, F64(lifted) / 100.0)
    :release(spot) => @shelf.release(spot)
    :tilt_to(slant) => @shelf.tilt_to(F64(slant) / 100.0)
    :turn_over => @shelf.turn_over()
    :stampede => @shelf.stampede()
    :rock => @shelf.rock()
    :tidy => @shelf.tidy()
    :change(spot, can) => @designs[spot] = can
  }
}

pub fn Scene.tick(edit self) { @shelf.tick(@designs.map(it => it.parts)) }
