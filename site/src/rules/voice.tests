import ./parts { Opening }

const cow = Parts { weight: 120, leak: 10, reed: 32, opening: :round }

// The tone at each tick of one fall, leaving out the ticks that are silent.
fn tones(parts: Parts, pull: works.Pull = 1000) -> List<Tone> {
  var inside = Works(), heard = List<Tone>()
  while inside.place < travel {
    inside.tick(parts, pull)
    if tone_of(parts, inside) is some(tone) { heard.push(tone) }
  }

  heard
}

fn middle(heard: [Tone]) -> Tone { heard[heard.size / 2] }

// By hand, 68 mL/s against a need of 37 is a strength of 0.456, and 135 Hz × 0.981 is 132.4 Hz.
expect middle(tones(cow)).hertz.is_near(132.4, 0.3)

test "a shorter reed sings higher" {
  length = each(10..=40)
  longer = middle(tones(Parts { ..cow, reed: length }))
  shorter = middle(tones(Parts { ..cow, reed: length - 1 }))
  expect shorter.hertz > longer.hertz
}

test "weight and a hard pull sharpen the note, and a leak flattens it" {
  usual = middle(tones(cow)).hertz
  expect middle(tones(Parts { ..cow, weight: 180 })).hertz > usual
  expect middle(tones(cow, pull: 2000)).hertz > usual
  expect middle(tones(Parts { ..cow, leak: 60 })).hertz < usual
}

test "a moo opens from a hum, and sags at the end" {
  heard = tones(cow)
  expect heard[0].openness < 0.05 and middle(heard).openness == 1.0
  expect heard[heard.size - 1].hertz < middle(heard).hertz * 0.85
}

test "the opening sets the vowel, and the weight's place colors it" {
  opening = Opening.all[each(0..Opening.all.size)]
  heard = tones(Parts { ..cow, opening })
  expect 0.95 < middle(heard).low_formant / opening.low_formant < 1.05
  expect 0.95 < middle(heard).high_formant / opening.high_formant < 1.05
  expect heard[heard.size - 1].low_formant > heard[0].low_formant * 1.15
  expect middle(heard).hertz == middle(tones(cow)).hertz
}

test "only a tiny reed hops between notes" {
  (reed, expected_hops) = each((8, 5), (9, 0))
  heard = tones(Parts { ..cow, reed })
  var hops = 0
  for at in 10..heard.size - 1 {
    if (heard[at].hertz / heard[at - 1].hertz - 1.0).abs() > 0.1 { hops += 1 }
  }

  expect hops == expected_hops
}

test "the call on the way back opens from a hum too" {
  var inside = Works(), heard = List<Tone>()
  while inside.place < travel { inside.tick(cow, 1000) }
  while inside.place > 0 {
    inside.tick(cow, -1000)
    if tone_of(cow, inside) is some(tone) { heard.push(tone) }
  }

  expect heard[0].openness < 0.05 and middle(heard).openness == 1.0
}
