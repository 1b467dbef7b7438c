import math { pi }

pub const sample_rate = 48_000.0

// A resonant filter, in the state-variable form, which stays stable while its frequency sweeps.
pub data Filter { band: F64 = 0.0, low: F64 = 0.0 }

// Passes what's near `hertz`. A larger `sharpness` makes the band narrower.
pub fn Filter.band_pass(edit self, input: F64, hertz: F64, sharpness: F64) -> F64 {
  @step(input, hertz, sharpness).0 / sharpness
}

pub fn Filter.low_pass(edit self, input: F64, hertz: F64) -> F64 { @step(input, hertz, 0.8).1 }

fn Filter.step(edit self, input: F64, hertz: F64, sharpness: F64) -> (F64, F64) {
  // This far below the sample rate, the angle is close enough to its tangent to stand in for it.
  gain = pi * hertz / sample_rate
  through_band = (@band + gain * (input - @low)) / (1.0 + gain * (gain + 1.0 / sharpness))
  through_low = @low + gain * through_band
  @band = 2.0 * through_band - @band
  @low = 2.0 * through_low - @low
  (through_band, through_low)
}
