// Turns the pointers on the page into taps and drags. Each finger can hold something of its own.
import page
import ../rules/shelf { Spot }
import ./moves
import ./play

// A press that strays no more pixels than this is a tap.
pub const tap_slack = 7.0
const degrees_per_pixel = 1.3

// A browser's click comes no later than this after its pointer is lifted.
const longest_echo_ms = 500.0

// Closer than this to the pivot, a pointer's bearing swings too wildly to follow.
const pivot_pixels = 24.0

type Grip =
  | pressing(spot: Spot, x: F64, y: F64)
  | holding(spot: Spot, x: F64, y: F64)
  | tilting(bearing: F64?)
  // Any pointer that's down on Weight, Leak or Reed, whether or not it has moved.
  | on_part_slider

fn Grip.spot(self) -> Spot? {
  match self {
    :pressing(spot, _, _) | :holding(spot, _, _) => spot
    :tilting(_) | :on_part_slider => none
  }
}

var grips = Map<Int, Grip>()
pub live is_on_part_slider = @grips.any((_, grip) => grip is :on_part_slider)

// When a pointer was last lifted, in milliseconds.
var lifted_at: F64? = none

// A can goes with the first finger that's on it.
pub fn press_can(spot: Spot, event: PointerEvent) {
  is_taken = @grips.any((pointer, grip) => pointer != event.id and grip.spot() == spot)
  if event.button == 0 and not is_taken {
    @grips[event.id] = :pressing(spot, event.client_x, event.client_y)
  }
}

// A screen reader may click with no press. Any other click only echoes a tap or a drag.
pub fn click_can(spot: Spot, event: PointerEvent) {
  if @lifted_at is some(time) and event.time_stamp - time < longest_echo_ms { return }
  moves.flip(spot)
}

pub fn press_shelf(event: PointerEvent) {
  if event.button == 0 { @grips[event.id] = :tilting(bearing_of(event)) }
}

pub fn press_part_slider(event: PointerEvent) {
  if event.button == 0 { @grips[event.id] = :on_part_slider }
}

pub fn follow(event: PointerEvent) {
  grip = copy @grips.get(event.id) else return
  match grip {
    :pressing(spot, x, y) => {
      if (event.client_x - x).hypot(event.client_y - y) <= tap_slack { return }
      @grips[event.id] = :holding(spot, x, y)
      moves.grab(spot)
      follow(event)
    }
    :holding(spot, x, y) =>
      moves.drag(spot, (event.client_x - x) * degrees_per_pixel, y - event.client_y)
    :tilting(last_bearing) => {
      bearing = bearing_of(event)
      @grips[event.id] = :tilting(bearing)
      (some(from), some(to)) = (last_bearing, bearing) else return
      turned = (to - from + 180.0).floor_mod(360.0) - 180.0

      // The fingers on the woodwork share one turn between them.
      fingers = @grips.count((_, other) => other is :tilting(_))
      moves.tilt_to(play.toy.tilt.target + turned / F64(fingers))
    }
    :on_part_slider => {}
  }
}

// The pointer's direction from the shelf's pivot, which is at the center of the stage.
fn bearing_of(event: PointerEvent) -> F64? {
  stage = try page.rect(".stage")
  x = event.client_x - stage.x - stage.width / 2.0
  y = event.client_y - stage.y - stage.height / 2.0
  if x.hypot(y) < pivot_pixels { none } else { y.atan2(x).to_degrees() }
}

// A tap can't wait for its click, since a browser sends none while several fingers are down.
pub fn lift(event: PointerEvent) {
  @lifted_at = event.time_stamp
  if @grips.get(event.id) is some(:pressing(spot, _, _)) { moves.flip(spot) }
  let_go(event.id)
}

pub fn let_go(pointer: Int) {
  if @grips.swap_remove(pointer) is some(:holding(spot, _, _)) { moves.release(spot) }
}

// A button that's released in another window is never reported.
task let_go_on_leaving {
  loop {
    await Window.wait_for(["blur"])
    for pointer in @grips.keys() { let_go(pointer) }
  }
}
