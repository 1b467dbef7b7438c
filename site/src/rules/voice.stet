// What a can sounds like at one moment, worked out from its parts and its weight's motion alone.
import ./parts { Creature, Parts }
import ./works { Works, travel }

pub data Tone {
  creature: Creature,
  hertz: F64,
  // Which note of its greeting a visitor is on.
  note: Int = 0,
  // How far the airflow is beyond what the reed needs, from 0 toward 1.
  strength: F64,
  // How far the air has pushed the opening's lips apart. At 0 the can only hums.
  openness: F64,
  low_formant: F64,
  high_formant: F64,
}

// A tiny reed locks on to whichever note the chamber favors, so it hops through these ratios as the
// weight goes by. That's the visitor's greeting, and it runs backward when the weight does.
const greeting = [0.75, 1.5, 1.125, 0.667, 1.25, 1.0]

pub fn tone_of(parts: Parts, works: Works) -> Tone? {
  // A reed sounds when the airflow is strong enough to start it, and at no other time.
  claim (result is not none) == (works.flow(parts) >= parts.starting_flow())
  claim if works.speed == 0 { result is none }

  // No handling can bend a vowel far from its opening's, or make a pitch that's painful or
  // inaudible.
  claim if result is some(tone) {
    is_close(tone.low_formant, parts.opening.low_formant)
      and is_close(tone.high_formant, parts.opening.high_formant)
  }

  claim if result is some(tone) { 50.0 <= tone.hertz <= 2000.0 }

  // The throat is told what the can is, and is never asked for more than full strength.
  claim if result is some(tone) {
    tone.creature == parts.creature()
      and 0.0 <= tone.strength <= 1.0
      and 0.0 <= tone.openness <= 1.0
  }

  if not works.is_sounding(parts) { return none }
  strength = strength_of(parts.starting_flow(), works.flow(parts))

  // The chamber between the weight and the lid rings lower as it grows.
  chamber = 0.9 + 0.2 * F64(works.place) / F64(travel)
  Tone {
    creature: parts.creature(),
    hertz: pitch_of(natural_hertz(parts), strength, hop_of(parts, works)),
    note: note_at(works),
    strength,
    openness: swell(parts, works) * min(0.25 + 1.8 * strength, 1.0),
    low_formant: parts.opening.low_formant * chamber,
    high_formant: parts.opening.high_formant * chamber,
  }
}

spec fn is_close(heard: F64, own: F64) -> Bool { 0.89 * own <= heard <= 1.11 * own }

fn strength_of(need: Int, flow: Int) -> F64 {
  proved require 0 < need <= flow <= 40_000_000
  claim 0.0 <= result <= 1.0

  1.0 - F64(need) / F64(flow)
}

fn pitch_of(natural: Int, strength: F64, hop: F64) -> F64 {
  F64(natural) * (0.78 + 0.44 * strength) * hop
}

fn note_at(works: Works) -> Int { works.place * greeting.size / (travel + 1) }

fn hop_of(parts: Parts, works: Works) -> F64 {
  claim 0.6 <= result <= 1.5

  if parts.creature() == :visitor { greeting[note_at(works)] } else { 1.0 }
}

// The reed's note when it gets twice the air that it needs. It goes flat with less.
fn natural_hertz(parts: Parts) -> Int { 4320 / parts.reed }

// Each call begins with the lips shut, and a long reed takes more air to part them.
fn swell(parts: Parts, works: Works) -> F64 {
  claim 0.0 <= result <= 1.0

  min(F64(works.breath) / F64(parts.reed * 6000), 1.0)
}

// With the same motion and leak, a shorter reed sounds whenever a longer one does, and is higher.
// A visitor isn't compared with the others, since its greeting dips below the highest lambs.
pub proof fn shorter_reed_sings_higher(shorter: Parts, longer: Parts, works: Works) {
  require shorter.reed < longer.reed, shorter.leak == longer.leak
  claim if tone_of(longer, works) is not none { tone_of(shorter, works) is not none }
  claim if (tone_of(shorter, works), tone_of(longer, works)) is (some(high), some(low)) {
    if (high.creature == :visitor) == (low.creature == :visitor) { high.hertz > low.hertz }
  }

  if works.is_sounding(longer) {
    weak = strength_of(longer.starting_flow(), works.flow(longer))
    strong = strength_of(shorter.starting_flow(), works.flow(longer))
    prove weak <= strong
    prove natural_hertz(longer) < natural_hertz(shorter)
    pitch_rises(natural_hertz(longer), natural_hertz(shorter), weak, strong, hop_of(longer, works))
  }
}

// With the weight at the same place, more air makes the same reed sing higher.
pub proof fn more_air_sings_higher(parts: Parts, slower: Works, faster: Works) {
  require slower.place == faster.place, slower.flow(parts) < faster.flow(parts)
  claim if (tone_of(parts, slower), tone_of(parts, faster)) is (some(low), some(high)) {
    high.hertz > low.hertz
  }

  if slower.is_sounding(parts) {
    (need, natural) = (parts.starting_flow(), natural_hertz(parts))
    (less, more) = (slower.flow(parts), faster.flow(parts))
    strength_rises(need, less, more)
    (weak, strong) = (strength_of(need, less), strength_of(need, more))
    pitch_rises(natural, natural, weak, strong, hop_of(parts, slower))
  }
}

// The margin is too wide for rounding to hide.
proof fn strength_rises(need: Int, less: Int, more: Int) {
  require 9000 <= need <= less < more <= 40_000_000
  claim strength_of(need, less) + 1e-12 <= strength_of(need, more)
}

proof fn pitch_rises(low: Int, high: Int, weak: F64, strong: F64, hop: F64) {
  require 100 <= low <= high <= 1100, 0.0 <= weak <= strong <= 1.0, 0.6 <= hop <= 1.5
  require low < high or weak + 1e-12 <= strong
  claim pitch_of(low, weak, hop) < pitch_of(high, strong, hop)
}
