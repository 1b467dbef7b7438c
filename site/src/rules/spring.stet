import ./works { ticks_per_second }

pub const tick_seconds = 1.0 / F64(ticks_per_second)

// A value that follows its target smoothly, without overshooting.
pub data Spring { value: F64 = 0.0, speed: F64 = 0.0, target: F64 = 0.0 }

pub fn Spring.is_at_rest(self) -> Bool { @value == @target and @speed == 0.0 }

// Returns the acceleration. The spring gets most of the way in `4 / briskness` seconds.
pub fn Spring.tick(edit self, briskness: F64) -> ignorable F64 {
  gap = @target - @value
  if gap.abs() < 0.02 and @speed.abs() < 0.5 {
    @value = @target
    @speed = 0.0
    return 0.0
  }

  acceleration = briskness * (briskness * gap - 2.0 * @speed)
  @speed += acceleration * tick_seconds
  @value += @speed * tick_seconds
  acceleration
}
