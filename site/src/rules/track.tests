import ./deck { Deck }
import ./design { Design, first_herd }
import ./parts { Opening, Parts }
import ./scene { Herd }

fn hundred_taps(herd: Herd, name: Name) -> Track {
  var tune = Tune.begin(herd, :flip(0)) else panic("a flip starts a tune")
  for tap in 1..100 {
    for _ in 0..150 { tune.lengthen() }
    expect tune.add(:flip(tap % 6))
  }

  Track { serial: u32.max_value(), name, tune }
}

test "100 taps leave a link 200 characters for its site, even with the longest names and parts" {
  name: Name = "🐄".repeat(16)
  can = Design { name, parts: Parts { weight: 200, leak: 100, reed: 40, opening: :round } }
  expect hundred_taps(List.filled(6, can), name).code().size < 1800
}

test "a code that's cut short anywhere, or runs on, is refused" {
  sent = hundred_taps(first_herd, "Tune 1")
  code = sent.code()
  expect from_code(code) == sent and from_code("{code}AAAA") is none
  for size in 0..code.size { expect from_code(code[..size]) is none }
}

// These are written just as a track is, but have none of its rules.
data LooseParts { weight: Int = 120, leak: Int = 10, reed: Int = 32, opening: Opening = :round }
data LooseCan { name: Text = "Buttercup", parts: LooseParts = LooseParts {} }

type LooseMove =
  | flip(Int)
  | grab(Int)
  | drag(Int, Int, Int)
  | release(Int)
  | tilt_to(Int)
  | change(Int, LooseCan)
  | juggle

data LooseCue { tick: Int = 0, move: LooseMove = :flip(0) }

data LooseTune {
  designs: List<LooseCan> = List.filled(6, LooseCan {}),
  cues: List<LooseCue> = [LooseCue {}],
  ticks: Int = 1000,
}

data LooseTrack { serial: Int = 7, name: Text = "Forged", tune: LooseTune }
LooseTrack is Bytes

fn opens(tune: LooseTune, name: Str = "Forged") -> Bool {
  from_code(codec.base64_url(bytes.encode(LooseTrack { name, tune }))) is not none
}

fn of_moves(moves: [LooseMove]) -> LooseTune {
  LooseTune { cues: moves.map(move => LooseCue { move }) }
}

fn at_ticks(ticks: [Int], length: Int) -> LooseTune {
  LooseTune { cues: ticks.map(tick => LooseCue { tick }), ticks: length }
}

const too_heavy = LooseCan { parts: LooseParts { weight: 500 } }

test "a tune's length and its cues' times are only those that could be recorded" {
  expect opens(at_ticks([0, 0, 14_999], 15_000)) and opens(at_ticks([0], 0))
  for length in [15_001, 61 * 250, -1] { expect not opens(at_ticks([0], length)) }
  expect not opens(at_ticks([], 100)) and not opens(at_ticks([1], 100))
  expect not opens(at_ticks([0, 9, 8], 100)) and not opens(at_ticks([0, -1], 100))
  expect not opens(at_ticks([0, 101], 100)) and not opens(at_ticks([0, 15_000], 15_000))
}

test "a tune's name and cans are only those that could be made" {
  expect opens(LooseTune {}, name: "x".repeat(16)) and not opens(LooseTune {}, name: "x".repeat(17))
  for count in [0, 5, 7] {
    expect not opens(LooseTune { designs: List.filled(count, LooseCan {}) })
  }

  expect not opens(LooseTune { designs: List.filled(5, LooseCan {}) + [too_heavy] })
  expect opens(of_moves([:flip(0), :change(5, LooseCan {})]))
  expect not opens(of_moves([:flip(0), :change(5, too_heavy)]))
}

test "a tune's moves are only those that could be made" {
  expect opens(of_moves([:grab(5), :tilt_to(-18_000), :drag(5, 10_000_000, 0), :release(5)]))
  for move in [LooseMove.flip(6), :tilt_to(18_001), :drag(0, 0, 1 << 40), :drag(1, 0, 0), :juggle] {
    expect not opens(of_moves([:grab(0), move]))
  }

  expect not opens(of_moves([:grab(0), :release(0), :drag(0, 0, 0)]))
  expect not opens(of_moves([:change(0, LooseCan {}), :flip(0)]))
}

// It has every kind of move. The places were read while it was being recorded, so if this fails, a
// change to the format or the motion has spoiled the tunes that people have kept and sent.
test "a link that has already been sent still plays as it did" {
  code = [
    "g7QW3zDSbAFGUGlubmVkg65t232J56YC3zAY_ElCdXR0ZXJjdXCEIy-5aRnORvvAMK0YIBh4CkVEb2xseYQjL7lpGc5G",
    "-8DkNw4YghgtRFpvcnCEIy-5aRnORvvAeFwGGDIUR0JyYW1ibGWEIy-5aRnORvvAyToSGK8YKEpBbWJhc3NhZG9yhCMv",
    "uWkZzkb7wDCtBxhGGEZGQ2xvdmVyhCMvuWkZzkb7wLg9FhhkDxkaA64CXxjya8GxpgAAwdLnARg9wSA2Ahh6wX4PAxi3",
    "weErBBj0waUtBRkxAcPPtQUZCzUZpAkZbgHBSL4FGasBwTMtOQQNGegBwFOpGSUCwK9wGWICwPFfGZ8CwiBzAoLfMBj8",
    "R0JyYW1ibGWEIy-5aRnORvvAyToSGK8YKBmfAsB4kxncAg",
  ]

  var player = Deck(first_herd)
  player.play((try from_code(code.join(""))).tune)
  _ = player.advance(first_herd, 13 * 61)
  places = player.scene.shelf.cans.map(it => it.works.place)
  expect places == [617_857, 31_125, 38_206, 37_736, 383_595, 362_870]
}
