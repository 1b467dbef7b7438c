// One can in motion. Its parts are passed in at each tick, since they can be changed as it plays.
import ./mount { Mount, points_same_way }
import ./parts { Parts }
import ./speech { Speech }
import ./spring { Spring }
import ./voice { Tone, tone_of }
import ./works { Works, travel }

pub type Can {
  pub mount: Mount = Mount(),
  pub readonly works: Works = Works(),
  pub readonly tone: Tone? = none,
  // How many ticks the reed has been sounding for, without a pause.
  pub readonly call_ticks: Int = 0,
  pub readonly speech: Speech = Speech(),
}
  // Whatever is done to a can, it's silent while its weight is still.
  claim if @works.speed == 0 { @tone is none }
  claim @call_ticks >= 0 and (@call_ticks == 0) == (@tone is none)

pub fn Can.new() -> Can { Can {} }

pub fn Can.is_at_rest(self) -> Bool {
  @mount.is_at_rest() and @works.speed == 0 and @speech.is_empty()
}

pub fn Can.flip(edit self, tilt: F64) { @mount.flip(tilt, @is_weight_near_lid()) }

// The can is on its way to stand with the end that its weight was nearer to on top. One that has
// spun round millions of times is left out, since its angle is too rough.
pub spec fn raises_weight(was: Can, now: Can, tilt: F64) -> Bool {
  if was.mount.turn.value.abs() <= 1e9 {
    (if was.works.place > travel / 2 { points_same_way(now.mount.turn.target, 0.0 - tilt) })
      and (if was.works.place < travel / 2 { points_same_way(now.mount.turn.target, 180.0 - tilt) })
  }
}

pub fn Can.raise_weight(edit self, tilt: Spring) {
  claim if tilt.target.abs() <= 180.0 { raises_weight(old self, self, tilt.target) }

  facing = if @is_weight_near_lid() { 0.0 } else { 180.0 }

  // Turning against the shelf's swing keeps the can from spinning, which would break up its call.
  @mount.set_at(facing - tilt.target, lean: if tilt.target > tilt.value { -90.0 } else { 90.0 })
}

fn Can.is_weight_near_lid(self) -> Bool { @works.place > travel / 2 }

pub fn Can.tick(edit self, parts: Parts, tilt: F64) {
  claim (@tone is not none) == (@works.flow(parts) >= parts.starting_flow())
  claim if @works.place == old @works.place { @tone is none }
  claim identical(@tone, tone_of(parts, @works))
  claim @call_ticks == if @tone is none { 0 } else { old @call_ticks + 1 }

  pull = @mount.tick(tilt)
  @works.tick(parts, pull)
  @tone = tone_of(parts, @works)
  @call_ticks = if @tone is none { 0 } else { @call_ticks + 1 }
  @speech.hear(@tone, parts.opening)
}
