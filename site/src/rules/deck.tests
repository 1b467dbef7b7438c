import ./design { Design, first_herd }
import ./shelf { Spot, longest_frame_ticks }
import ./tune { Cue }

const bess = Design { ..first_herd[0], name: "Bess" }
const with_bess: Herd = [bess] + first_herd[1..]

fn ready() -> Deck {
  var deck = Deck(first_herd)
  deck.record(first_herd)
  deck
}

test "Record stands everything upright and still, and with no move there's no tune" {
  var deck = Deck(first_herd)
  deck.make(first_herd, :turn_over)
  _ = deck.advance(first_herd, 250)
  deck.record(first_herd)
  expect deck.scene == Scene { designs: first_herd } and deck.is_at_rest()
  expect deck.stop(first_herd) is none
}

test "a tune starts at the first move, with the cans as they are then" {
  var deck = ready()
  _ = deck.advance(with_bess, 750)
  deck.make(with_bess, :flip(0))
  _ = deck.advance(with_bess, 625)
  deck.make(with_bess, :flip(1))
  _ = deck.advance(with_bess, 100)
  _ = deck.advance(first_herd, 400)
  made = try deck.stop(first_herd)
  expect made.designs == with_bess and made.ticks == 1125
  expect made.cues == [
    Cue { tick: 0, move: :flip(0) },
    Cue { tick: 625, move: :flip(1) },
    Cue { tick: 725, move: :change(0, first_herd[0]) },
  ]
}

test "a finger that was already holding a can neither starts a tune nor is part of it" {
  var deck = ready()
  deck.make(first_herd, :drag(0, 500, 0))
  expect deck.mode is :ready
  for move in [Move.shake(1), :drag(0, 900, 0), :release(0)] { deck.make(first_herd, move) }
  expect (try deck.stop(first_herd)).cues == [Cue { tick: 0, move: :shake(1) }]
}

test "a tune ends at exactly 60 seconds, wherever the frames fall" {
  var deck = ready()
  deck.make(first_herd, :rock)
  ticks = each(4, 7, 25)
  for _ in 0..15_100 / ticks { _ = deck.advance(first_herd, ticks) }
  deck.make(first_herd, :tidy)
  made = try deck.stop(first_herd)
  expect made.ticks == 15_000 and made.cues.size == 1
}

type FrameTicks = Int where 1 <= it <= longest_frame_ticks

// Drawn moves would seldom drag a can that's held, or by a distance that leaves it a fall.
type Gesture = one(Move) | swing(spot: Spot, turned: i16, lifted: i16, lets_go: Bool)

fn perform(edit deck: Deck, edit herd: Herd, gesture: Gesture) {
  match gesture {
    :one(:change(spot, can)) => herd[spot] = can
    :one(move) => deck.make(herd, move)
    :swing(spot, turned, lifted, lets_go) => {
      deck.make(herd, :grab(spot))
      deck.make(herd, :drag(spot, Int(turned), Int(lifted)))
      if lets_go {
        _ = deck.advance(herd, 5)
        deck.make(herd, :release(spot))
      }
    }
  }
}

fn check_replay(steps: [(Gesture, FrameTicks)], frames: [FrameTicks; 3], meddling: Move) {
  var deck = ready(), herd: Herd = first_herd, seen = Map<Int, Scene>()
  for (gesture, ticks) in steps {
    perform(edit deck, edit herd, gesture)
    for _ in 0..3 {
      _ = deck.advance(herd, ticks)
      if deck.mode is :recording(tune) { seen[tune.ticks] = deck.scene }
    }
  }

  _ = deck.advance(herd, 1)
  made = deck.stop(herd) else return
  var player = Deck(with_bess), now = 0, frame = 0
  player.play(made)
  for ticks, scene in seen {
    while now < ticks {
      player.make(with_bess, meddling)
      step = min(frames[frame % 3], ticks - now)
      _ = player.advance(with_bess, step)
      now += step
      frame += 1
    }

    expect player.scene == scene
  }

  // A tune that ran out of time has the rest of its last frame still to go.
  for _ in now..made.ticks - 1 { _ = player.advance(with_bess, 1) }
  expect player.mode is :playing(_)
  expect player.advance(with_bess, 1).all(tone => tone is none)
  expect player.mode is :free and player.scene == Scene { designs: with_bess }
}

test "a tune is played as it was recorded, whatever the frames, the player's cans or their moves" (
  steps: List<(Gesture, FrameTicks)>,
  frames: [FrameTicks; 3],
  meddling: Move,
) {
  set_time_limit(3m)
  check_replay(steps, frames, meddling)
}

test "a tune that ran out of time is played as it was recorded" {
  turns: List<(Gesture, FrameTicks)> = List.filled(199, (Gesture.one(:turn_over), 25))
  check_replay(turns + [(Gesture.one(:flip(0)), 25)], [1, 1, 1], :turn_over)
}

fn one_flip(ticks: Int) -> Tune {
  var deck = ready()
  deck.make(first_herd, :flip(0))
  for _ in 0..ticks { _ = deck.advance(first_herd, 1) }
  deck.stop(first_herd) else panic("a flip is a move")
}

// It's long enough to have several bookmarks.
fn tune_of(gestures: [Gesture; 4], gap: u8) -> Tune {
  var deck = ready(), herd: Herd = first_herd
  deck.make(herd, :stampede)
  for gesture in gestures {
    _ = deck.advance(herd, 125 + Int(gap))
    perform(edit deck, edit herd, gesture)
  }

  _ = deck.advance(herd, 125)
  deck.stop(herd) else panic("a stampede is a move")
}

// The plain way to get to a time, which uses none of the deck's code.
fn from_the_start(played: Tune, ticks: Int) -> Scene {
  var scene = Scene { designs: played.designs }
  for now in 0..ticks {
    for cue in played.cues {
      if cue.tick == now { scene.make(cue.move) }
    }

    scene.tick()
  }

  scene
}

test "going to any times, in any order, gives what playing from the start would" (
  gestures: [Gesture; 4],
  gap: u8,
  jumps: [(u16, Bool); 4],
) {
  set_time_limit(3m)
  played = tune_of(gestures, gap)
  var deck = Deck(with_bess)
  deck.play(played)
  for (drawn, looks_ahead) in jumps {
    if looks_ahead and deck.can_look_ahead() { deck.look_ahead() }
    ticks = Int(drawn) * 37 % (played.ticks - 10)
    deck.go_to(ticks)
    expect deck.scene == from_the_start(played, ticks)
    _ = deck.advance(with_bess, 10)
    expect deck.scene == from_the_start(played, ticks + 10)
  }

  expect deck.mode is :playing(playback) and playback.tune == played
}

test "a move or a change that falls right on a bookmark is made once" {
  played = tune_of([:one(:flip(1)), :one(:change(0, bess)), :one(:tip_left(2)), :one(:rock)], 125)
  var deck = Deck(first_herd)
  deck.play(played)
  for ticks in [1125, 751, 750, 749, 501, 500, 250, 251, 0, 1] {
    deck.go_to(ticks)
    expect deck.scene == from_the_start(played, ticks)
  }
}

test "looking ahead comes to an end, and doesn't move the tune" {
  (length, looks) = each((0, 0), (249, 0), (250, 1), (1100, 4))
  var deck = Deck(first_herd)
  deck.play(one_flip(length))
  for _ in 0..looks {
    expect deck.can_look_ahead()
    deck.look_ahead()
  }

  expect not deck.can_look_ahead() and deck.scene == Scene { designs: first_herd }
  expect deck.mode is :playing(playback) and playback.ticks() == 0
}

test "a tune goes no further than its ends, and playing on from the end is running out" {
  (length, is_looping) = (each(0, 250, 333), each(false, true))
  var deck = Deck(with_bess)
  deck.is_looping = is_looping
  deck.play(one_flip(length))
  for (wanted, reached) in [(-1, 0), (length + 250, length)] {
    deck.go_to(wanted)
    expect deck.mode is :playing(playback) and playback.ticks() == reached
  }

  _ = deck.advance(with_bess, 1)
  expect (deck.mode is :playing(playback) and playback.ticks() == 0) == is_looping
  expect deck.scene == Scene { designs: if is_looping { first_herd } else { with_bess } }
}

test "a recording can't be paused or moved about in" {
  var deck = ready()
  deck.make(first_herd, :flip(0))
  _ = deck.advance(first_herd, 100)
  before = deck
  deck.set_paused(true)
  deck.go_to(50)
  expect deck == before
}

test "a loop keeps time, even if the tune is shorter than a frame" {
  length = each(0, 1, 10, 333)
  var deck = Deck(with_bess)
  deck.is_looping = true
  deck.play(one_flip(length))
  for _ in 0..47 { _ = deck.advance(with_bess, 17) }
  var once = Deck(with_bess)
  once.play(one_flip(length))
  for _ in 0..(47 * 17) % max(length, 1) { _ = once.advance(with_bess, 1) }
  expect deck.mode is :playing(_) and deck.scene == once.scene
}

test "nothing is played while recording, and nothing is recorded while playing" {
  var recorder = ready(), player = Deck(first_herd)
  recorder.play(one_flip(10))
  player.play(one_flip(10))
  player.record(first_herd)
  expect recorder.mode is :ready and player.mode is :playing(_)
}

test "a tune's time goes on while its cans are still" {
  var deck = ready()
  deck.make(first_herd, :tidy)
  expect deck.scene.shelf.is_at_rest() and not deck.is_at_rest()
}
