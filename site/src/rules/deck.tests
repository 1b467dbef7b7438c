import ./design { Design, first_herd }
import ./tune { Cue }

const bess = Design { ..first_herd[0], name: "Bess" }
const with_bess: Herd = [bess] + first_herd[1..]

fn ready() -> Deck {
  var deck = Deck(first_herd)
  deck.record(first_herd)
  deck
}

test "Record stands everything upright and still, and with no move there's no tune" {
  var deck = Deck(first_herd)
  deck.make(first_herd, :turn_over)
  _ = deck.advance(first_herd, 250)
  deck.record(first_herd)
  expect deck.scene == Scene { designs: first_herd } and deck.is_at_rest()
  expect deck.stop() is none
}

test "a tune starts at the first move, with the cans as they are then" {
  var deck = ready()
  _ = deck.advance(with_bess, 750)
  deck.make(with_bess, :flip(0))
  _ = deck.advance(with_bess, 625)
  deck.make(with_bess, :flip(1))
  _ = deck.advance(with_bess, 100)
  _ = deck.advance(first_herd, 400)
  made = try deck.stop()
  expect made.designs == with_bess and made.ticks == 1125
  expect made.cues == [
    Cue { tick: 0, move: :flip(0) },
    Cue { tick: 625, move: :flip(1) },
    Cue { tick: 725, move: :change(0, first_herd[0]) },
  ]
}

test "a finger that was already holding a can neither starts a tune nor is part of it" {
  var deck = ready()
  deck.make(first_herd, :drag(0, 500, 0))
  expect deck.mode is :ready
  for move in [Move.shake(1), :drag(0, 900, 0), :release(0)] { deck.make(first_herd, move) }
  expect (try deck.stop()).cues == [Cue { tick: 0, move: :shake(1) }]
}

test "a tune ends at exactly 60 seconds, wherever the frames fall" {
  var deck = ready()
  deck.make(first_herd, :rock)
  ticks = each(4, 7, 25)
  for _ in 0..15_100 / ticks { _ = deck.advance(first_herd, ticks) }
  deck.make(first_herd, :tidy)
  made = try deck.stop()
  expect made.ticks == 15_000 and made.cues.size == 1
}
