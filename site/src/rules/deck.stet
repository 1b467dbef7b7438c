// The shelf as the page plays it, a frame at a time, with the tune that it's recording or playing.
import ./ear { Ear }
import ./move { Move }
import ./scene { Herd, Scene }
import ./shelf { Shelf, can_count, is_in_tune }
import ./tune { Tune, scene_after }
import ./voice { Tone, tone_of }

pub type Mode =
  | free
  // Record has been pressed, and there hasn't been a move yet.
  | ready
  | recording(Tune)
  // The tune has run out of time, and is waiting to be taken.
  | recorded(Tune)

pub type Deck { pub readonly scene: Scene, pub readonly mode: Mode = :free, ear: Ear = Ear() }
  // While a tune is being recorded, the cans do just what's been written down.
  claim if @mode is :recording(tune) {
    not tune.is_full() and identical(some(@scene), scene_after(tune.designs, tune.cues, tune.ticks))
  }

pub fn Deck.new(herd: Herd) -> Deck { Deck { scene: Scene { designs: herd } } }

// A tune's time goes on while its cans are still.
pub fn Deck.is_at_rest(self) -> Bool { @mode is :free | :ready and @scene.shelf.is_at_rest() }

pub fn Deck.record(edit self, herd: Herd) {
  if @mode is :free { self = Deck { scene: Scene { designs: herd }, mode: :ready } }
}

// Returns the tune that was being recorded, if there was a move.
pub fn Deck.stop(edit self) -> Tune? {
  match replace(edit @mode, :free) {
    :recording(tune) | :recorded(tune) => tune
    :free | :ready => none
  }
}

// `herd` is always the player's own cans, as they are now.
pub fn Deck.make(edit self, herd: Herd, move: Move) {
  match edit @mode {
    :free | :recorded(_) => {}
    :ready => {
      if Tune.begin(herd, move) is some(tune) {
        @scene = Scene { designs: herd }
        @mode = :recording(tune)
      }
    }
    :recording(tune) => if not tune.add(move) { return }
  }

  @scene.make(move)
}

// Moves on by one frame, and returns what each can should sound like until the next.
pub fn Deck.advance(edit self, herd: Herd, ticks: Int) -> List<Tone?> {
  require ticks > 0
  claim result.size == can_count
  claim @scene.designs == herd

  // A tone that's given out is the one for that can's own parts and motion.
  claim every spot in 0..can_count {
    own = tone_of(@scene.designs[spot].parts, @scene.shelf.cans[spot].works)
    result[spot] is none or identical(result[spot], own)
  }

  // There's a tone whenever a can has enough air, except in the one frame that marks a gap.
  claim every spot in 0..can_count {
    (one, parts) = (@scene.shelf.cans[spot], @scene.designs[spot].parts)
    has_air = one.works.flow(parts) >= parts.starting_flow()
    marks_gap = old @ear.was_heard[spot] and one.call_ticks < ticks
    (result[spot] is not none) == (has_air and not marks_gap)
  }

  claim every spot in 0..can_count { @ear.was_heard[spot] == (result[spot] is not none) }

  // Two calls never run together: a can that's heard in two frames sounded at every tick between.
  claim every spot in 0..can_count {
    if old @ear.was_heard[spot] and result[spot] is not none {
      @scene.shelf.cans[spot].call_ticks == old @scene.shelf.cans[spot].call_ticks + ticks
    }
  }

  // A still weight is silent, so no voice is left on when the page stops advancing a resting shelf.
  claim every spot in 0..can_count {
    result[spot] is none or @scene.shelf.cans[spot].works.speed != 0
  }

  claim if @scene.shelf.is_at_rest() {
    every tone in result { tone is none }
  }

  // A weight only feels its parts at a tick, so this is soon enough to hear of a change, whatever
  // made it.
  for spot in 0..can_count {
    if herd[spot] != @scene.designs[spot] { @make(herd, :change(spot, herd[spot])) }
  }

  for done in 0..ticks {
    invariant done == 0 or every spot in 0..can_count {
      is_in_tune(@scene.shelf.cans[spot], @scene.designs[spot].parts)
    }

    invariant every spot in 0..can_count {
      calling = @scene.shelf.cans[spot].call_ticks
      calling < done or calling == old @scene.shelf.cans[spot].call_ticks + done
    }

    @tick()
  }

  @ear.listen(@scene.shelf, ticks)
}

fn Deck.tick(edit self) {
  @scene.tick()
  if edit @mode is :recording(tune) {
    tune.lengthen()
    if tune.is_full() { @mode = :recorded(tune) }
  }
}
