const cow = Parts { weight: 120, leak: 10, reed: 32, opening: :round }

data Fall { ticks: Int = 0, sounding_ticks: Int = 0, peak_flow: Int = 0 }

fn fall(parts: Parts, pull: Pull = 1000) -> Fall {
  var works = Works(), seen = Fall {}
  while works.place < travel {
    works.tick(parts, pull)
    seen.ticks += 1
    seen.peak_flow = max(seen.peak_flow, works.flow(parts))
    if works.is_sounding(parts) { seen.sounding_ticks += 1 }
  }

  seen
}

// By hand, the weight sinks 160 × 70 × 950 / 4400 = 2418 steps a tick. That's 90.7 mL/s, of which
// three quarters pass the reed.
expect 67_500 <= fall(cow).peak_flow <= 68_100

test "a heavier weight falls sooner and blows harder" {
  heavy = fall(Parts { ..cow, weight: 200 })
  expect heavy.ticks < fall(cow).ticks and heavy.peak_flow > fall(cow).peak_flow
}

test "a leak shortens the fall and starves the reed" {
  leaky = fall(Parts { ..cow, leak: 90 })
  expect leaky.ticks < fall(cow).ticks and leaky.peak_flow < fall(cow).peak_flow
}

test "a gentle slope lets the weight creep down in silence, unless the reed is tiny" {
  expect fall(cow, pull: 400).sounding_ticks == 0
  expect fall(Parts { ..cow, reed: 4 }, pull: 400).sounding_ticks > 0
}

test "friction holds the weight in a can that's almost level" (parts: Parts) {
  var works = Works()
  for _ in 0..100 { works.tick(parts, 50) }
  expect works.place == 0
}

test "every weight lands within seven seconds, and its reed is then silent" (parts: Parts) {
  var works = Works()
  for _ in 0..7 * ticks_per_second { works.tick(parts, 1000) }
  expect works.place == travel and not works.is_sounding(parts)
}
