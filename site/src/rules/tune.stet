// A tune is the six cans that it starts with, and each move with the tick at which it was made. The
// motion isn't written down, since the same moves always give the same motion.
import bytes { Bytes }
import json { Json }
import ./move { Move }
import ./scene { Herd, Scene }
import ./shelf { Spot }
import ./works { ticks_per_second }

pub const longest_tune_ticks = 60 * ticks_per_second

// The move is made once this many ticks have passed.
pub data Cue { tick: Int, move: Move }

// These claims are also tested on each tune that's read from a link or from storage.
pub type Tune { pub readonly designs: Herd, pub readonly cues: List<Cue>, pub readonly ticks: Int }
  claim 0 <= @ticks <= longest_tune_ticks
  claim @cues.size > 0 and @cues[@cues.size - 1].tick <= @ticks
  claim every at in 0..@cues.size { can_follow(@cues[..at], @cues[at]) }

pub Tune is Json, Bytes

// Returns none if this isn't a move that starts a tune.
pub fn Tune.begin(designs: Herd, move: Move) -> Tune? {
  claim (result is none) == (move is :change(_, _) | :drag(_, _, _) | :release(_))

  first = Cue { tick: 0, move }
  if can_follow([], first) { Tune { designs, cues: [first], ticks: 0 } } else { none }
}

pub fn Tune.is_full(self) -> Bool { @ticks == longest_tune_ticks }

// Returns false for the moves of a finger that took hold before the tune began, which do nothing.
pub fn Tune.add(edit self, move: Move) -> Bool {
  require not @is_full()
  claim result or move is :drag(_, _, _) | :release(_)

  // What has been written down stays as it is.
  claim @designs == old @designs and @ticks == old @ticks
  claim @cues == if result { old @cues + [Cue { tick: @ticks, move }] } else { old @cues }

  cue = Cue { tick: @ticks, move }
  if not can_follow(@cues, cue) { return false }
  @cues.push(cue)
  true
}

pub fn Tune.lengthen(edit self) {
  require not @is_full()
  claim @designs == old @designs and @cues == old @cues and @ticks == old @ticks + 1

  @ticks += 1
}

fn can_follow(earlier: [Cue], cue: Cue) -> Bool {
  is_in_time = if earlier.last() is some(last) {
    0 <= last.tick <= cue.tick < longest_tune_ticks
  } else {
    cue.tick == 0
  }

  is_in_time and match cue.move {
    :drag(spot, _, _) | :release(spot) => is_in_hand(earlier, spot)
    :change(_, _) => not earlier.is_empty()
    else => true
  }
}

fn is_in_hand(cues: [Cue], spot: Spot) -> Bool {
  for cue in reverse cues {
    match cue.move {
      :grab(held) | :drag(held, _, _) if held == spot => return true
      :release(held) if held == spot => return false
      else => {}
    }
  }

  false
}

// What these cues make of these cans, once this many ticks have passed. No frame comes into it.
pub spec fn scene_after(designs: Herd, cues: [Cue], ticks: Int) -> Scene? {
  decreases cues.size + max(ticks, 0)

  if cues.last() is some(cue) and cue.tick >= ticks {
    moved(try scene_after(designs, cues[..cues.size - 1], ticks), cue.move)
  } else if ticks > 0 {
    ticked(try scene_after(designs, cues, ticks - 1))
  } else {
    Scene { designs }
  }
}

// To a proof, these two are none if the call doesn't return.
fn moved(take before: Scene, move: Move) -> Scene? {
  before.make(move)
  before
}

fn ticked(take before: Scene) -> Scene? {
  before.tick()
  before
}
