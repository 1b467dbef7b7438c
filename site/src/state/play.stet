// The moving shelf, and the clock that drives it.
import ../rules/design { Design }
import ../rules/shelf { Shelf, Spot, can_count, longest_frame_ticks }
import ../rules/spring { tick_seconds }
import ../rules/stray
import ../rules/voice { tone_of }
import ./herd
import ./speaker

pub var toy = Shelf()

task keep_time {
  var last_frame = await Window.next_frame(), unspent = 0.0
  loop {
    now = await Window.next_frame()

    // A hidden tab gets no frames, and carries on from where it was.
    unspent += min((now - last_frame) / 1000.0, F64(longest_frame_ticks) * tick_seconds)
    last_frame = now
    ticks = (unspent / tick_seconds).floor()
    unspent -= ticks * tick_seconds
    advance(ticks.to_int_clamped())
  }
}

fn advance(ticks: Int) {
  // A shelf that's in motion moves on by the time that has passed.
  claim Shelf.advance.calls.size == if ticks > 0 and not old @toy.is_at_rest() { 1 } else { 0 }
  claim before Shelf.advance(_, _, count) { count == ticks }

  // Every frame's tones go to the speaker, even when they're all silent, and no others do.
  claim after Shelf.advance returned tones { speaker.send(tones) called }
  claim before speaker.send(sent) { last Shelf.advance returned tones and identical(sent, tones) }

  // Each is the tone for the parts and the motion that its can shows.
  claim before speaker.send(sent) {
    every spot in 0..can_count {
      shown = tone_of((old herd.designs)[spot].parts, @toy.cans[spot].works)
      sent[spot] is none or identical(sent[spot], shown)
    }
  }

  if ticks <= 0 or @toy.is_at_rest() { return }
  tones = @toy.advance(herd.designs.map(it => it.parts), ticks)
  speaker.send(tones)
}

pub fn flip(spot: Spot) {
  herd.choose(spot)
  @toy.flip(spot)
}

// Puts a can in the chosen one's place, and has it say hello.
pub fn introduce(can: Design) {
  herd.swap_in(can)
  flip(herd.chosen_spot)
}

pub fn surprise() {
  can = stray.from_seed(Random.below(1_000_000_000))
  introduce(can)
  herd.note_surprise(can)
}

pub fn tip(spot: Spot, degrees: F64) {
  herd.choose(spot)
  @toy.tip(spot, degrees)
}

pub fn shake(spot: Spot) { @toy.shake(spot) }
pub fn roll(spot: Spot) { @toy.roll(spot) }

pub fn grab(spot: Spot) {
  herd.choose(spot)
  @toy.grab(spot)
}

pub fn drag(spot: Spot, turned: F64, lifted: F64) { @toy.drag(spot, turned, lifted) }
pub fn release(spot: Spot) { @toy.release(spot) }

pub fn tilt_to(degrees: F64) { @toy.tilt_to(degrees) }
pub fn turn_over() { @toy.turn_over() }
pub fn stampede() { @toy.stampede() }
pub fn tidy() { @toy.tidy() }

pub fn toggle_rocking() {
  if @toy.is_rocking() { @toy.tidy() } else { @toy.rock() }
}
