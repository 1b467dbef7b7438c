// Flips a copy of a can out of earshot, to show what its parts will do.
import ./can { Can }
import ./design
import ./parts { Parts }
import ./works { travel }

pub data Trial {
  // The airflow at each tick, until the weight lands.
  flows: List<Int> = [],
  sounding_ticks: Int = 0,
  top_hertz: F64 = 0.0,
  spelling: Text = "",
}

pub fn try_flip(parts: Parts) -> Trial {
  var twin = Can(), found = Trial {}
  twin.flip(0.0)
  while twin.works.place < travel {
    twin.tick(parts, 0.0)
    found.flows.push(twin.works.flow(parts))
    tone = twin.tone else continue
    found.sounding_ticks += 1
    found.top_hertz = max(found.top_hertz, tone.hertz)
    found.spelling = twin.speech.spelling()
  }

  found
}

const note_names = ["C", "C♯", "D", "E♭", "E", "F", "F♯", "G", "A♭", "A", "B♭", "B"]

pub fn nearest_note(hertz: F64) -> Text {
  // A4, at 440 Hz, is 57 semitones above C0.
  semitones = (57.0 + 12.0 * (hertz / 440.0).log2()).round().to_int_clamped(0, 119)
  "{note_names[semitones % 12]}{semitones / 12}"
}

expect nearest_note(440.0) == "A4"
expect nearest_note(261.6) == "C4"
expect nearest_note(250.0) == "B3"

test "a trial is silent just when its airflow never reaches the reed's need" (parts: Parts) {
  found = try_flip(parts)
  expect found.spelling.is_empty() == found.flows.all(flow => flow < parts.starting_flow())
}

test "the first herd is in tune" {
  notes = design.first_herd.map(it => nearest_note(try_flip(it.parts).top_hertz))

  // A visitor's top note is a fifth above its reed's own, so those two are tuned to G and E.
  expect notes == ["C3", "E4", "D6", "C4", "B5", "G3"]
}
