// What a can sounds like at one moment, worked out from its parts and its weight's motion alone.
import ./parts { Creature, Parts }
import ./works { Works, travel }

pub data Tone {
  creature: Creature,
  hertz: F64,
  // Which note of its greeting a visitor is on.
  note: Int = 0,
  // How far the airflow is beyond what the reed needs, from 0 toward 1.
  strength: F64,
  // How far the air has pushed the opening's lips apart. At 0 the can only hums.
  openness: F64,
  low_formant: F64,
  high_formant: F64,
}

// A tiny reed locks on to whichever note the chamber favors, so it hops through these ratios as the
// weight goes by. That's the visitor's greeting, and it runs backward when the weight does.
const greeting = [0.75, 1.5, 1.125, 0.667, 1.25, 1.0]

pub fn tone_of(parts: Parts, works: Works) -> Tone? {
  // A reed sounds when the airflow is strong enough to start it, and at no other time.
  claim (result is not none) == (works.flow(parts) >= parts.starting_flow())
  claim if works.speed == 0 { result is none }

  // No handling can bend a vowel far from its opening's, or make a pitch that's painful or
  // inaudible.
  claim if result is some(tone) {
    is_close(tone.low_formant, parts.opening.low_formant)
      and is_close(tone.high_formant, parts.opening.high_formant)
  }

  claim if result is some(tone) { 50.0 <= tone.hertz <= 2000.0 }

  if not works.is_sounding(parts) { return none }
  strength = 1.0 - F64(parts.starting_flow()) / F64(works.flow(parts))
  note = works.place * greeting.size / (travel + 1)
  hop = if parts.creature() == :visitor { greeting[note] } else { 1.0 }

  // The chamber between the weight and the lid rings lower as it grows.
  chamber = 0.9 + 0.2 * F64(works.place) / F64(travel)
  Tone {
    creature: parts.creature(),
    hertz: F64(natural_hertz(parts)) * (0.78 + 0.44 * strength) * hop,
    note,
    strength,
    openness: swell(parts, works) * min(0.25 + 1.8 * strength, 1.0),
    low_formant: parts.opening.low_formant * chamber,
    high_formant: parts.opening.high_formant * chamber,
  }
}

spec fn is_close(heard: F64, own: F64) -> Bool { 0.89 * own <= heard <= 1.11 * own }

// The reed's note when it gets twice the air that it needs. It goes flat with less.
fn natural_hertz(parts: Parts) -> Int { 4320 / parts.reed }

// Each call begins with the lips shut, and a long reed takes more air to part them.
fn swell(parts: Parts, works: Works) -> F64 { min(F64(works.breath) / F64(parts.reed * 6000), 1.0) }
