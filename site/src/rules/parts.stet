// The four parts that a can is built from. Each is a whole number or a choice, so that saving one
// has nothing to round.
import json { Json }

pub type Grams = Int where 20 <= it <= 200
pub type Percent = Int where 0 <= it <= 100
pub type Millimeters = Int where 4 <= it <= 40

pub data Bounds { lowest: Int, highest: Int }

// These are read off the types above when the page is built, so that each range is written once.
pub const weight_bounds = bounds_of(n => Grams.of(n) is not none)
pub const leak_bounds = bounds_of(n => Percent.of(n) is not none)
pub const reed_bounds = bounds_of(n => Millimeters.of(n) is not none)

fn bounds_of(is_allowed: fn(Int) -> Bool) -> Bounds {
  var lowest = 0
  while not is_allowed(lowest) { lowest += 1 }
  var highest = lowest
  while is_allowed(highest + 1) { highest += 1 }
  Bounds { lowest, highest }
}

// The shape of the hole that the air leaves by. Its two resonances, in hertz, are a spoken vowel's.
pub table Opening | vowel: Str | low_formant: F64 | high_formant: F64 {
  round           | "oo"       | 350.0            | 760.0
  oval            | "oh"       | 500.0            | 900.0
  wide            | "ah"       | 820.0            | 1300.0
  slot            | "eh"       | 620.0            | 1900.0
  slit            | "ee"       | 310.0            | 2500.0
}

pub data Parts { weight: Grams, leak: Percent, reed: Millimeters, opening: Opening }
pub Parts is Json

pub type Creature = cow | lamb | visitor

// The reed's length decides how it behaves, and so what the can sounds like.
pub fn Parts.creature(self) -> Creature {
  match @reed {
    4..=8 => :visitor
    9..=19 => :lamb
    else => :cow
  }
}

// The least airflow that starts the reed, in microliters a second. A longer reed needs more.
pub fn Parts.starting_flow(self) -> Int {
  claim result > 0

  (5 + @reed) * 1000
}

pub fn Parts.summary(self) -> Text {
  "{@weight} g, {@leak}% leak, {@reed} mm reed, “{@opening.vowel}”"
}
