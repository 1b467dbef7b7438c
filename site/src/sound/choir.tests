import math { tau }
import ../rules/design { first_herd }
import ../rules/ear { Ear }
import ../rules/parts { Opening, Parts }
import ../rules/shelf { Shelf }
import ../rules/works { Pull, Works }

fn steady(opening: Opening, hertz: F64 = 120.0) -> Tone {
  Tone {
    creature: :cow,
    hertz,
    strength: 0.5,
    openness: 1.0,
    low_formant: opening.low_formant,
    high_formant: opening.high_formant,
  }
}

fn singing(tone: Tone) -> Choir {
  var choir = Choir(1)
  choir.hear([some(tone)])
  choir
}

// The next few milliseconds, with both channels in turn.
fn listen(edit choir: Choir, milliseconds: Int) -> List<F64> {
  var block = List.filled(milliseconds * 96, F32(0.0))
  choir.fill(edit block)
  block.map(sample => F64(sample))
}

type Side = left | right

fn channel(samples: [F64], side: Side) -> List<F64> {
  List.filled_by(samples.size / 2, at => samples[2 * at + Int(side)])
}

fn recording(tone: Tone) -> List<F64> {
  var choir = singing(tone)
  channel(listen(edit choir, 200), :left)
}

fn peak(samples: [F64]) -> F64 {
  var most = 0.0
  for sample in samples { most = max(most, sample.abs()) }
  most
}

// One term of a Fourier transform.
fn energy_at(samples: [F64], hertz: F64) -> F64 {
  var real = 0.0, imaginary = 0.0
  for at, sample in samples {
    angle = tau * hertz * F64(at) / 48_000.0
    real += sample * angle.cos()
    imaginary += sample * angle.sin()
  }

  real.hypot(imaginary)
}

test "a reed is exactly silent 20 ms after it stops" {
  var choir = singing(steady(:round))
  expect peak(listen(edit choir, 100)) > 0.1
  choir.hear([none])
  expect peak(listen(edit choir, 20)) > 0.0
  expect peak(listen(edit choir, 100)) == 0.0
}

test "the sound stops if the page goes quiet" {
  var choir = singing(steady(:round))
  expect peak(listen(edit choir, 250)) > 0.1
  expect peak(listen(edit choir, 100)) == 0.0
}

test "the sound has the tone's pitch" {
  hertz = each(110.0, 300.0, 900.0)
  samples = recording(steady(:oval, hertz: hertz))
  expect energy_at(samples, hertz) > 5.0 * energy_at(samples, hertz * each(0.85, 1.15))
}

test "each vowel is strongest at its own resonance" {
  (oo, ah, ee) = (recording(steady(:round)), recording(steady(:wide)), recording(steady(:slit)))
  expect energy_at(oo, 360.0) > 2.0 * energy_at(ah, 360.0)
  expect energy_at(ah, 1320.0) > 2.0 * max(energy_at(oo, 1320.0), energy_at(ee, 1320.0))
  expect energy_at(ee, 2520.0) > 2.0 * max(energy_at(oo, 2520.0), energy_at(ah, 2520.0))
}

test "each of the five openings has a harmonic at which it outdoes all the others" {
  (own, hertz) = each(
    (Opening.round, 720.0),
    (Opening.oval, 480.0),
    (Opening.wide, 1320.0),
    (Opening.slot, 1920.0),
    (Opening.slit, 2520.0),
  )

  rivals = Opening.all.filter(it => it != own).map(it => energy_at(recording(steady(it)), hertz))
  expect rivals.all(rival => energy_at(recording(steady(own)), hertz) > 1.2 * rival)
}

test "a reed fades out with no click, and its next call starts afresh" {
  var choir = singing(steady(:round))
  opening = listen(edit choir, 100)
  choir.hear([none])
  _ = listen(edit choir, 19)
  expect 0.0 < peak(listen(edit choir, 1)) <= 0.05 * peak(opening)
  choir.hear([some(steady(:round))])
  expect listen(edit choir, 100) == opening
}

test "a call is the same however often its tone is repeated, and however its blocks are cut" {
  var whole = singing(steady(:wide)), chopped = singing(steady(:wide)), pieces = List<F64>()
  for _ in 0..25 {
    chopped.hear([some(steady(:wide))])
    pieces.append(listen(edit chopped, 4))
  }

  expect pieces == listen(edit whole, 100)
}

// How loud the first can is in the last 100 ms of this many tenths of a second.
fn solo_peak(edit choir: Choir, tenths: Int) -> F64 {
  var latest = 0.0
  for _ in 0..tenths {
    choir.hear(List.filled_by(6, at => if at == 0 { some(steady(:round)) } else { none }))
    latest = peak(listen(edit choir, 100))
  }

  latest
}

test "a loud chorus turns the volume down, and it creeps back afterward" {
  var choir = Choir(6)
  usual = solo_peak(edit choir, 2)
  choir.hear(List.filled(6, some(steady(:round))))
  expect peak(listen(edit choir, 200)).is_near(0.8, 0.001)
  expect solo_peak(edit choir, 2) < 0.7 * usual
  expect solo_peak(edit choir, 20) > 0.9 * usual
}

test "six of any can are audible together, and don't clip" (parts: Parts, pull: Pull) {
  var inside = Works(), choir = Choir(6)
  for _ in 0..30 { inside.tick(parts, pull.abs()) }
  tone = voice.tone_of(parts, inside)
  choir.hear(List.filled(6, tone))
  samples = listen(edit choir, 50)
  expect samples.all(sample => sample.abs() < 1.0)
  for side in Side.all {
    expect (peak(channel(samples, side)) > 0.05) == (tone is not none)
  }
}

test "each can is heard from its own side of the shelf" {
  spot = each(0..6)
  var choir = Choir(6)
  choir.hear(List.filled_by(6, at => if at == spot { some(steady(:round)) } else { none }))
  samples = listen(edit choir, 50)
  balance = peak(channel(samples, :right)) / peak(channel(samples, :left))
  expect balance.is_near([35.0 / 65.0, 1.0, 65.0 / 35.0][spot % 3], 0.001)
}

test "a reed that stops leaves no trace in its neighbor's call" {
  (low, high) = (steady(:round), steady(:slit, hertz: 300.0))
  var duet = Choir(2), solo = Choir(2)
  duet.hear([some(low), some(high)])
  solo.hear([some(low), none])
  expect listen(edit duet, 5) != listen(edit solo, 5)
  duet.hear([some(low), none])
  expect listen(edit duet, 20) != listen(edit solo, 20)
  after = listen(edit duet, 100)
  expect after == listen(edit solo, 100) and peak(after) > 0.1
}

// What the first can is heard to do in the next few seconds, with a frame every so many ticks.
fn perform(edit toy: Shelf, parts: Parts, seconds: Int, ticks_a_frame: Int) -> List<F64> {
  var choir = Choir(1), ear = Ear(), samples = List<F64>()
  for _ in 0..seconds * 250 / ticks_a_frame {
    for _ in 0..ticks_a_frame { toy.tick(List.filled(can_count, parts)) }
    choir.hear(ear.listen(toy, ticks_a_frame)[..1])
    samples.append(channel(listen(edit choir, 4 * ticks_a_frame), :left))
  }

  samples
}

// A click is a corner in the wave that's sharper than any of the reed's own.
fn sharpest_corner(samples: [F64]) -> F64 {
  peak(
    List.filled_by(samples.size - 2, at => samples[at] - 2.0 * samples[at + 1] + samples[at + 2])
  )
}

// How many times the sound dies away to nothing.
fn endings(samples: [F64]) -> Int {
  var count = 0
  for at in 1..samples.size {
    if samples[at] == 0.0 and samples[at - 1] != 0.0 { count += 1 }
  }

  count
}

test "a shaken lamb is heard as 14 calls with no clicks, on a fast screen too" {
  set_time_limit(2m)
  (bramble, ticks_a_frame) = (first_herd[3].parts, each(4, 2, 1))
  var flipped = Shelf(), shaken = Shelf()
  flipped.flip(0)
  shaken.shake(0)
  stutter = perform(edit shaken, bramble, 3, ticks_a_frame)
  expect sharpest_corner(stutter) <= sharpest_corner(perform(edit flipped, bramble, 1, 4))
  expect endings(stutter) == 14
}

// Up to 32 ms, which takes in every point of a fade.
type Pause = Int where 0 <= it <= 32

test "however a reed starts and stops, it never clicks" (steps: List<(Bool, Pause)>) {
  // With the lips shut the wave is smooth, so that a click stands out.
  hum = Tone { ..steady(:round), openness: 0.0 }
  var choir = singing(hum), samples = channel(listen(edit choir, 60), :left)
  usual = sharpest_corner(samples)
  for (is_sounding, milliseconds) in steps {
    choir.hear([if is_sounding { some(hum) } else { none }])
    samples.append(channel(listen(edit choir, milliseconds), :left))
  }

  expect sharpest_corner(samples) < 1.5 * usual
}

test "a tone that comes just as a voice is giving up doesn't click" {
  hum = Tone { ..steady(:round), openness: 0.0 }
  var choir = singing(hum), samples = channel(listen(edit choir, each(232, 238, 244)), :left)
  usual = sharpest_corner(samples)
  choir.hear([some(hum)])
  samples.append(channel(listen(edit choir, 40), :left))
  expect sharpest_corner(samples) < 1.5 * usual
}

test "a call that comes during a fade waits for it, and is then heard whole" {
  (low, high, pause) = (steady(:round), steady(:slit, hertz: 300.0), each(0, 4, 16))
  var both = singing(low), first = singing(low), second = singing(high)
  expect listen(edit both, 50) == listen(edit first, 50)
  both.hear([none])
  first.hear([none])
  expect listen(edit both, pause) == listen(edit first, pause)
  both.hear([some(high)])
  expect listen(edit both, 20 - pause) == listen(edit first, 20 - pause)
  expect listen(edit both, 50) == listen(edit second, 50)
}
