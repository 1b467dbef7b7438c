import ./design { first_herd }
import ./ear { Ear }
import ./voice { Tone }
import ./works

const herd = first_herd.map(it => it.parts)

fn pass(edit toy: Shelf, ticks: Int) {
  for _ in 0..ticks { toy.tick(herd) }
}

fn frame(edit toy: Shelf, edit ear: Ear, ticks: Int) -> List<Tone?> {
  pass(edit toy, ticks)
  ear.listen(toy, ticks)
}

// Lets the shelf move, and counts the calls that the speaker would get from each can.
fn calls(edit toy: Shelf, seconds: Int, ticks_a_frame: Int = 4) -> List<Int> {
  calls_in_frames(edit toy, List.filled(seconds * 250 / ticks_a_frame, ticks_a_frame))
}

fn calls_in_frames(edit toy: Shelf, frames: [Int]) -> List<Int> {
  var counts = List.filled(can_count, 0), was_silent = List.filled(can_count, true), ear = Ear()
  for ticks in frames {
    for spot, tone in frame(edit toy, edit ear, ticks) {
      if was_silent[spot] and tone is not none { counts[spot] += 1 }
      was_silent[spot] = tone is none
    }
  }

  counts
}

test "only the can that's flipped is heard" {
  var toy = Shelf()
  toy.flip(4)
  expect calls(edit toy, 6) == [0, 0, 0, 0, 1, 0] and toy.is_at_rest()
}

test "a stutter is heard at every length of frame that the page allows" {
  ticks = each(1..=longest_frame_ticks)
  var toy = Shelf()
  for spot in 0..can_count { toy.shake(spot) }
  counts = calls(edit toy, 4, ticks_a_frame: ticks)

  // A call and its gap take a frame each, so a slow screen has no room for all 14.
  expect if ticks <= 10 {
    counts.all(count => count == 14)
  } else {
    counts.all(count => count >= 7)
  }
}

fn fewest_calls_in_a_shake(frames: [Int]) -> Int {
  var toy = Shelf()
  for spot in 0..can_count { toy.shake(spot) }
  calls_in_frames(edit toy, frames).min() else panic("the shelf has cans")
}

// A real screen's frame isn't a whole number of ticks, so the page carries what's left to the next.
// `carried` is how much of a tick it starts with, in parts of `rate`.
fn three_seconds_at(rate: Int, carried: Int) -> List<Int> {
  List.filled_by(3 * rate, at => (carried + 250 * (at + 1)) / rate - (carried + 250 * at) / rate)
}

test "a shake gives 14 calls on a steady screen of 25 frames a second, and at least 6 down to 10" {
  set_time_limit(2m)
  rate = each(10..=30)
  for carried in [0, rate / 2, rate - 1] {
    fewest = fewest_calls_in_a_shake(three_seconds_at(rate, carried))
    expect if rate >= 25 { fewest == 14 } else { fewest >= 6 }
  }
}

expect [12, 15].all(rate => fewest_calls_in_a_shake(three_seconds_at(rate, 0)) == 6)

fn in_turn(one: Int, other: Int) -> List<Int> {
  List.filled_by(1500 / (one + other), at => if at % 2 == 0 { one } else { other })
}

test "a shake gives at least 13 calls in uneven frames of up to 40 ms" {
  set_time_limit(2m)
  expect fewest_calls_in_a_shake(in_turn(each(1..=10), each(9, 10))) >= 13
}

expect fewest_calls_in_a_shake(in_turn(3, 10)) == 13

test "a flip is one unbroken call at every length of frame" {
  var toy = Shelf()
  toy.turn_over()
  expect calls(edit toy, 7, ticks_a_frame: each(1..=longest_frame_ticks)) == [1, 1, 1, 1, 1, 1]
}

test "turning the shelf over makes every can call, and so does turning it back" {
  var toy = Shelf()
  for angle in [180.0, 0.0] {
    toy.turn_over()
    expect calls(edit toy, 7) == [1, 1, 1, 1, 1, 1] and toy.tilt.value == angle
  }
}

test "a flip and a turning over both make a call, however things were left" {
  var toy = Shelf()
  toy.tilt_to(each(-90.0, 60.0, 130.0))
  _ = calls(edit toy, 12)
  toy.flip(0)
  expect calls(edit toy, 7) == [1, 0, 0, 0, 0, 0]
  toy.rock()
  _ = calls(edit toy, 4)
  toy.turn_over()
  _ = calls(edit toy, 7)
  expect toy.cans.all(it => it.works.place == 0 or it.works.place == works.travel)
  toy.turn_over()
  expect calls(edit toy, 7) == [1, 1, 1, 1, 1, 1]
}

test "a can on an upturned shelf still follows the hand that lifts it" {
  (tilt, toward_lid) = each((0.0, 1.0), (180.0, -1.0))
  var toy = Shelf()
  toy.tilt_to(tilt)
  _ = calls(edit toy, 7)
  toy.grab(2)
  toy.drag(2, 0.0, 100.0)
  _ = calls(edit toy, 1)
  expect toy.cans[2].mount.slide.value * toward_lid > 20.0
}

test "a slight slope is only enough for the lighter reeds" {
  var toy = Shelf()
  toy.tilt_to(85.0)
  expect calls(edit toy, 3) == [0, 0, 0, 0, 0, 0]

  // By hand, 115° pulls with 0.42 g. In mL/s, the cans then get 27, 23, 14, 29, 14 and 22, and they
  // need 37, 19, 11, 23, 12 and 27.
  toy.tilt_to(115.0)
  expect calls(edit toy, 12) == [0, 1, 1, 1, 1, 0]
}

test "a stampede flips each can once, in turn" {
  var toy = Shelf()
  toy.stampede()
  expect calls(edit toy, 1) == [1, 1, 0, 0, 0, 0]
  _ = calls(edit toy, 7)
  expect toy.cans.all(it => it.mount.turn.value == 180.0) and toy.is_at_rest()
}

test "rocking keeps every can calling until the shelf is tidied" {
  var toy = Shelf()
  toy.rock()
  expect calls(edit toy, 8).all(count => count >= 4)
  toy.tidy()
  _ = calls(edit toy, 7)
  expect toy.is_at_rest() and toy.cans.all(it => it.mount.turn.value == 0.0)
}

type FrameTicks = Int where 1 <= it <= longest_frame_ticks
type Nudge = nothing | flip(Spot) | shake(Spot) | roll(Spot) | turn_over | rock | stampede

fn nudge(edit toy: Shelf, how: Nudge) {
  match how {
    :nothing => {}
    :flip(spot) => toy.flip(spot)
    :shake(spot) => toy.shake(spot)
    :roll(spot) => toy.roll(spot)
    :turn_over => toy.turn_over()
    :rock => toy.rock()
    :stampede => toy.stampede()
  }
}

test "uneven frames have the motion and gaps of single ticks" (steps: List<(Nudge, FrameTicks)>) {
  var toy = Shelf(), twin = Shelf(), was_silent = List.filled(can_count, true)
  var ear = Ear(), twins_ear = Ear()
  for (how, ticks) in steps {
    nudge(edit toy, how)
    nudge(edit twin, how)
    for _ in 0..4 {
      by_tick = List.filled_by(ticks, _ => frame(edit twin, edit twins_ear, 1))
      for spot, tone in frame(edit toy, edit ear, ticks) {
        is_unbroken = by_tick.all(tones => tones[spot] is not none)
        expect tone == if is_unbroken or was_silent[spot] { by_tick[ticks - 1][spot] } else { none }
        was_silent[spot] = tone is none
      }

      expect toy.cans == twin.cans
    }
  }
}

// The page doesn't advance a shelf that's at rest, so whatever was still to happen never would.
test "a shelf at rest has nothing left to do" {
  var toy = Shelf()
  match each("flip", "stampede", "rock", "creep") {
    "flip" => toy.flip(0)
    "stampede" => toy.stampede()
    "rock" => toy.rock()
    else => toy.tilt_to(100.0)
  }

  for _ in 0..1000 {
    (was_at_rest, before) = (toy.is_at_rest(), copy toy)
    pass(edit toy, 4)
    expect not was_at_rest or toy == before
  }
}

test "turning over from the shelf's side gives a call, after it has been upside down" {
  var toy = Shelf()
  for tilt in [180.0, 90.0] {
    toy.tilt_to(tilt)
    _ = calls(edit toy, 7)
  }

  expect toy.is_at_rest()
  toy.turn_over()
  expect calls(edit toy, 7) == [1, 1, 1, 1, 1, 1]
}

// At 95°, the weights are still creeping after 5 seconds, and have all landed after 2 minutes.
test "turning over from just past the shelf's side gives a call" {
  var toy = Shelf()
  toy.tilt_to(each(91.0, 95.0))
  _ = calls(edit toy, each(5, 120))
  toy.turn_over()
  expect calls(edit toy, 7) == [1, 1, 1, 1, 1, 1]
}

test "turning over gives a call from a can that's tipped further than the shelf" {
  var toy = Shelf()
  toy.tilt_to(60.0)
  toy.tip(0, 60.0)
  _ = calls(edit toy, 12)
  expect toy.is_at_rest()
  toy.turn_over()
  expect calls(edit toy, 7) == [1, 1, 1, 1, 1, 1]
}

type Degrees = Int where -180 <= it <= 180

// Each step tilts the shelf and tips every can, and may be cut short with the weights on their way.
test "however it was left, turning over drops each weight to its farther end, with a call" (
  steps: List<(Degrees, [Degrees; can_count], u8)>,
) {
  var toy = Shelf()
  for (tilt, tips, frames) in steps {
    toy.tilt_to(F64(tilt))
    for spot, degrees in tips { toy.tip(spot, F64(degrees)) }
    for _ in 0..frames { pass(edit toy, 2) }
  }

  _ = calls(edit toy, 7)
  starts = toy.cans.map(it => it.works.place)
  toy.turn_over()
  expect calls(edit toy, 7).all(count => count >= 1)
  expect toy.is_at_rest() and (toy.tilt.value == 0.0 or toy.tilt.value == 180.0)
  for spot, one in toy.cans {
    expect (one.works.place - starts[spot]).abs() >= works.travel / 2
    facing = (one.mount.turn.value + toy.tilt.value).floor_mod(360.0)
    expect (facing, one.works.place) == (0.0, 0)
      or (facing, one.works.place) == (180.0, works.travel)
  }
}

// A can that's tipped and then flipped can miss its end by a rounding.
test "cans that stand on end go over with the shelf, even in the middle of a call" (
  steps: List<(Spot?, Degrees, u8)>,
) {
  var toy = Shelf()
  toy.tilt_to(each(0.0, 180.0, -180.0))
  for (flipped, tip, frames) in steps {
    if flipped is some(spot) {
      toy.tip(spot, F64(tip) * 1.3)
      toy.flip(spot)
      _ = calls(edit toy, 1)
    }

    for _ in 0..frames { pass(edit toy, 6) }
    before = copy toy
    toy.turn_over()
    expect toy.tilt.target == 180.0 - before.tilt.target.abs()
    for spot, one in toy.cans {
      expect one.mount.turn.target == before.cans[spot].mount.turn.target.round()
    }
  }
}
