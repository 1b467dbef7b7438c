// Turns a tone into samples. The reed is a buzz that's rich in harmonics, and the opening is a few
// resonances that carve a vowel out of it.
import math { tau }
import ../rules/parts { Creature }
import ../rules/voice { Tone }
import ./filter { Filter, sample_rate }

// Every reed wavers. `vibrato` and `tremolo` say how far that moves its pitch and its loudness, and
// `growl` is how much weaker each second beat is.
data Waver { hertz: F64, vibrato: F64, tremolo: F64, growl: F64 }

table waver_of(creature: Creature) -> Waver {
  :cow     => Waver { hertz: 4.5, vibrato: 0.006, tremolo: 0.08, growl: 0.22 }
  :lamb    => Waver { hertz: 9.5, vibrato: 0.035, tremolo: 0.7, growl: 0.1 }
  :visitor => Waver { hertz: 21.0, vibrato: 0.06, tremolo: 0.3, growl: 0.0 }
}

pub type Throat {
  // Tones come once a frame, so these three glide toward the latest one.
  hertz: F64 = 0.0,
  loudness: F64 = 0.0,
  openness: F64 = 0.0,
  phase: F64 = 0.0,
  is_weak_beat: Bool = false,
  waver_phase: F64 = 0.0,
  chaos: F64 = 0.3,
  body: Filter = Filter {},
  low_formant: Filter = Filter {},
  high_formant: Filter = Filter {},
  tin: Filter = Filter {},
  lips: Filter = Filter {},
}

pub fn Throat.new() -> Throat { Throat {} }

// A throat's samples are within a few units of zero. Nothing proves that its filters are stable, so
// each sample is checked against this, and one that has blown up panics before it can be heard.
pub type Sample = F64 where it.abs() <= 100.0

pub fn Throat.sample(edit self, tone: Tone) -> Sample {
  @glide_toward(tone)
  waver = waver_of(tone.creature)
  @waver_phase = (@waver_phase + waver.hertz / sample_rate).floor_mod(1.0)
  swing = (@waver_phase * tau).sin()
  buzz = @buzz(@hertz * (1.0 + waver.vibrato * swing), waver.growl)
  @shape(buzz, tone) * @loudness * (1.0 + waver.tremolo * swing * 0.8)
}

fn Throat.glide_toward(edit self, tone: Tone) {
  if @hertz == 0.0 { @hertz = tone.hertz }
  @hertz += (tone.hertz - @hertz) * 0.001
  @loudness += (0.45 + 0.55 * tone.strength - @loudness) * 0.002
  @openness += (tone.openness - @openness) * 0.001
}

// The reed's sawtooth.
fn Throat.buzz(edit self, hertz: F64, growl: F64) -> F64 {
  step = hertz * (0.994 + 0.012 * @chaos) / sample_rate
  @phase += step
  if @phase >= 1.0 {
    @phase -= 1.0

    // No two beats of a real reed are alike, so the logistic map varies their lengths.
    @chaos = 3.99 * @chaos * (1.0 - @chaos)
  }

  // The wave crosses zero halfway, so its strength can change there without a click.
  if @phase - step < 0.5 <= @phase { @is_weak_beat = not @is_weak_beat }
  wave = 2.0 * @phase - 1.0 - rounded_edge(@phase, step)
  if @is_weak_beat { wave * (1.0 - growl) } else { wave }
}

// What to take from a sawtooth beside its jump, so that high notes don't alias.
fn rounded_edge(phase: F64, step: F64) -> F64 {
  if phase < step { return -(1.0 - phase / step).powi(2) }
  if phase > 1.0 - step { return (1.0 - (1.0 - phase) / step).powi(2) }
  0.0
}

fn Throat.shape(edit self, buzz: F64, tone: Tone) -> F64 {
  // Shut lips pull each resonance down. As in a soprano, the lower one rises to meet a high note.
  low = max(tone.low_formant * (0.55 + 0.45 * @openness), @hertz * 0.9)
  high = tone.high_formant * (0.8 + 0.2 * @openness)
  hum = @body.low_pass(buzz, 220.0)
  vowel = 1.5 * @low_formant.band_pass(buzz, low, 4.0)
    - 1.5 * @high_formant.band_pass(buzz, high, 7.0)
    + 0.6 * @tin.band_pass(buzz, 2900.0, 9.0)
  @lips.low_pass(0.45 * hum - vowel, @hertz + 250.0 + 4500.0 * @openness * @openness)
}
