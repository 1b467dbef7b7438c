// The outside of a can: the turntable that holds it to the shelf, and what a hand does with it.
// Angles are in degrees clockwise, and `tilt` is always the shelf's.
import math { tau }
import ./spring { Spring, tick_seconds }
import ./works { Pull, max_pull, ticks_per_second }

// A can slides along its own length. These are in the picture's units.
const longest_slide = 26.0
const shake_reach = 22.0
const gravity = 3000.0

const shakes_per_second = 3.0
const shake_ticks = 2 * ticks_per_second

// These are in degrees and seconds.
const push_speed = 520.0
const fastest_roll = 900.0
const slowest_roll = 150.0
const rolling_friction = 115.0

// What's being done to the can just now.
type Handling = still | held(first_angle: F64) | shaking(ticks_left: Int) | rolling(speed: F64)

pub type Mount {
  pub readonly turn: Spring = Spring {},
  pub readonly slide: Spring = Spring {},
  handling: Handling = :still,
}

pub fn Mount.new() -> Mount { Mount {} }

pub fn Mount.is_at_rest(self) -> Bool {
  @handling is :still and @turn.is_at_rest() and @slide.is_at_rest()
}

// Turns the can clockwise until it stands on its other end, whatever the tilt. One that's lying on
// its side has no other end, so it's stood with its weight at the top.
pub fn Mount.flip(edit self, tilt: F64, is_weight_near_lid: Bool) {
  facing = @turn.target + tilt
  uprightness = facing.to_radians().cos()
  ends_upright = if uprightness.abs() < 0.2 { is_weight_near_lid } else { uprightness < 0.0 }
  goal = if ends_upright { 0.0 } else { 180.0 }
  @turn_to(@turn.target + (goal - facing).floor_mod(360.0))
}

// Turns the can to this angle on the shelf, by the shorter way round, or by the turn that's nearest
// to `lean` degrees.
pub fn Mount.set_at(edit self, angle: F64, lean: F64 = 0.0) {
  claim if old @turn.value.abs() <= 1e9 and angle.abs() <= 360.0 and lean.abs() <= 180.0 {
    points_same_way(@turn.target, angle)
  }

  turns = (@turn.value + lean - angle) / 360.0
  if turns.abs() <= 1e7 and angle.abs() <= 360.0 {
    proof whole_turns_change_nothing(angle, turns)
  }

  @turn_to(angle + 360.0 * turns.round())
}

// The angles are a whole number of turns apart, to within a thousandth of a degree.
pub spec fn points_same_way(one: F64, other: F64) -> Bool {
  (one - other - 360.0 * ((one - other) / 360.0).round()).abs() < 1e-3
}

proof fn whole_turns_change_nothing(angle: F64, turns: F64) {
  require turns.abs() <= 1e7, angle.abs() <= 360.0
  claim points_same_way(angle + 360.0 * turns.round(), angle)

  measured = (angle + 360.0 * turns.round() - angle) / 360.0
  prove (measured - turns.round()).abs() <= 1e-6
  prove measured.round() == turns.round()
}

pub fn Mount.tip(edit self, degrees: F64) { @turn_to(@turn.target + degrees) }

pub fn Mount.shake(edit self) {
  if @handling is :rolling(speed) { @finish_roll(speed) }
  @handling = :shaking(shake_ticks)
}

pub fn Mount.roll(edit self) {
  @slide.target = 0.0
  @handling = :rolling(push_speed)
}

pub fn Mount.grab(edit self) {
  @turn_to(@turn.value)
  @handling = :held(@turn.value)
}

// The hand has turned and lifted the can by this much since it took hold.
pub fn Mount.drag(edit self, tilt: F64, turned: F64, lifted: F64) {
  :held(first_angle) = @handling else return
  @turn.target = first_angle + turned
  along = lifted * (@turn.target + tilt).to_radians().cos()
  @slide.target = longest_slide * (along / longest_slide).tanh()
}

// A can that's let go while it's turning fast rolls on. Otherwise it stays as it was tipped.
pub fn Mount.release(edit self) {
  if @handling is not :held(_) { return }
  @turn_to(@turn.target)
  if @turn.speed.abs() > 2.0 * slowest_roll {
    @handling = :rolling(@turn.speed.clamp(-fastest_roll, fastest_roll))
  }
}

// Returns the pull on the weight, which is gravity's share along the can, less the can's own jerk.
pub fn Mount.tick(edit self, tilt: F64) -> Pull {
  match @handling {
    :shaking(ticks_left) => @keep_shaking(ticks_left)
    :rolling(speed) => @keep_rolling(speed)
    :still | :held(_) => {}
  }

  @turn.tick(if @handling is :held(_) { 30.0 } else { 13.0 })
  jerk = @slide.tick(70.0) / gravity
  pull = -(@turn.value + tilt).to_radians().cos() - jerk
  (pull * 1000.0).round().to_int_clamped(-max_pull, max_pull)
}

fn Mount.turn_to(edit self, angle: F64) {
  @turn.target = angle
  @slide.target = 0.0
  @handling = :still
}

fn Mount.keep_shaking(edit self, ticks_left: Int) {
  if ticks_left == 0 { return @turn_to(@turn.target) }
  @slide.target = shake_reach * (F64(ticks_left) * tick_seconds * shakes_per_second * tau).sin()
  @handling = :shaking(ticks_left - 1)
}

fn Mount.keep_rolling(edit self, speed: F64) {
  if speed.abs() < slowest_roll { return @finish_roll(speed) }
  @turn.target += speed * tick_seconds
  @handling = :rolling(speed - rolling_friction.copysign(speed) * tick_seconds)
}

// A roll carries on to the next end that the can can stand on.
fn Mount.finish_roll(edit self, speed: F64) {
  half_turns = @turn.target / 180.0
  @turn_to(180.0 * (if speed > 0.0 { half_turns.ceil() } else { half_turns.floor() }))
}
