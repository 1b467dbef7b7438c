import ../rules/can { Can }
import ../rules/parts { Parts }

// With the lips shut, the sound is close to a pure note, whose beats are easy to count. Its
// lower resonance is then at 600 Hz too, so a waver in that pitch hardly changes the loudness.
fn humming(creature: Creature, hertz: F64 = 600.0) -> Tone {
  Tone { creature, hertz, strength: 0.5, openness: 0.0, low_formant: 1090.0, high_formant: 2500.0 }
}

// The throat's next samples, after a tenth of a second in which it glides to this tone.
fn sing(edit throat: Throat, tone: Tone, milliseconds: Int) -> List<F64> {
  for _ in 0..4800 { _ = throat.sample(tone) }
  List.filled_by(milliseconds * 48, _ => throat.sample(tone))
}

fn recording(tone: Tone, milliseconds: Int = 200) -> List<F64> {
  var throat = Throat()
  sing(edit throat, tone, milliseconds)
}

fn loudness_of(samples: [F64]) -> F64 { (samples.sum(it => it * it) / F64(samples.size)).sqrt() }

// This goes by the times at which the wave rises through zero.
fn pitch_of(samples: [F64]) -> F64 {
  var rises = List<F64>()
  for at in 1..samples.size {
    (last, next) = (samples[at - 1], samples[at])
    if last < 0.0 <= next { rises.push(F64(at) - next / (next - last)) }
  }

  48_000.0 * F64(rises.size - 1) / (rises[rises.size - 1] - rises[0])
}

// How far these readings swing about their mean at this rate, as a share of that mean.
fn swing_at(readings: [F64], readings_a_second: F64, hertz: F64) -> F64 {
  var real = 0.0, imaginary = 0.0
  for at, reading in readings {
    angle = tau * hertz * F64(at) / readings_a_second
    real += reading * angle.cos()
    imaginary += reading * angle.sin()
  }

  2.0 * real.hypot(imaginary) / readings.sum()
}

data Wobble { hertz: F64, depth: F64 }

// The strongest wobble, to the nearest half a hertz, in what `measure` finds in each 10 ms.
fn wobble(creature: Creature, measure: fn([F64]) -> F64) -> Wobble {
  readings = recording(humming(creature), milliseconds: 2000).chunks(480).map(it => measure(it))
  var strongest = Wobble { hertz: 0.0, depth: 0.0 }
  for halves in 1..=60 {
    hertz = F64(halves) / 2.0
    depth = swing_at(readings, 100.0, hertz)
    if depth > strongest.depth { strongest = Wobble { hertz, depth } }
  }

  strongest
}

test "a cow holds its note almost steady" {
  (pitch, loudness) = (wobble(:cow, pitch_of), wobble(:cow, loudness_of))
  expect pitch.hertz == 4.5 and 0.003 < pitch.depth < 0.01
  expect loudness.hertz == 4.5 and 0.03 < loudness.depth < 0.1
}

test "a lamb bleats, mostly in its loudness" {
  (pitch, loudness) = (wobble(:lamb, pitch_of), wobble(:lamb, loudness_of))
  expect pitch.hertz == 9.5 and 0.025 < pitch.depth < 0.045
  expect loudness.hertz == 9.5 and 0.45 < loudness.depth < 0.65
}

test "a visitor warbles fast, by about a semitone each way" {
  (pitch, loudness) = (wobble(:visitor, pitch_of), wobble(:visitor, loudness_of))
  expect pitch.hertz == 21.0 and 0.05 < pitch.depth < 0.07
  expect loudness.hertz == 21.0 and 0.1 < loudness.depth < 0.3
}

test "a cow growls an octave below its note, and a visitor doesn't" {
  growls = [Creature.cow, :visitor].map(creature => {
    squares = recording(humming(creature)).map(it => it * it)
    swing_at(squares, 48_000.0, 300.0)
  })

  expect growls[0] > 0.1 and growls[1] < 0.02
}

test "a throat is in tune, and follows its tone in the middle of a call" {
  var throat = Throat()
  for hertz in [600.0, 750.0, 500.0] {
    expect pitch_of(sing(edit throat, humming(:cow, hertz: hertz), 222))
      .is_near(hertz, 0.005 * hertz)
  }
}

test "more air is louder" {
  faint = recording(Tone { ..humming(:cow), strength: 0.0 })
  hearty = recording(Tone { ..humming(:cow), strength: 0.9 })
  expect 1.9 < loudness_of(hearty) / loudness_of(faint) < 2.3
}

// The differences between samples stand for the high harmonics.
fn brightness_of(samples: [F64]) -> F64 {
  steps = List.filled_by(samples.size - 1, at => samples[at + 1] - samples[at])
  loudness_of(steps) / loudness_of(samples)
}

test "parting the lips turns a hum into a vowel" {
  shut = Tone { ..humming(:cow, hertz: 120.0), low_formant: 820.0, high_formant: 1300.0 }
  open = Tone { ..shut, openness: 1.0 }
  expect brightness_of(recording(open)) > 2.0 * brightness_of(recording(shut))
}

// A sample beyond 100 would panic, and end all the sound until the page is reloaded.
test "a can that's rebuilt in mid-shake never blows up" (first: Parts, second: Parts) {
  var can = Can(), throat = Throat()
  can.flip(0.0)
  can.mount.shake()
  for tick in 0..150 {
    can.tick(if tick / 10 % 2 == 0 { first } else { second }, 0.0)
    tone = can.tone else continue
    for _ in 0..192 { expect throat.sample(tone).abs() < 5.0 }
  }
}
