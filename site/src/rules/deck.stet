// The shelf as the page plays it, a frame at a time.
import ./ear { Ear }
import ./move { Move }
import ./parts { Parts }
import ./shelf { Shelf, can_count, is_in_tune }
import ./voice { Tone, tone_of }

pub type Deck { pub readonly shelf: Shelf = Shelf(), ear: Ear = Ear() }

pub fn Deck.new() -> Deck { Deck {} }

pub fn Deck.make(edit self, move: Move) { move.make_on(edit @shelf) }

// Moves on by one frame, and returns what each can should sound like until the next.
pub fn Deck.advance(edit self, herd: [Parts], ticks: Int) -> List<Tone?> {
  require ticks > 0, herd.size == can_count
  claim result.size == can_count

  // A tone that's given out is the one for that can's own parts and motion.
  claim every spot in 0..can_count {
    result[spot] is none or identical(result[spot], tone_of(herd[spot], @shelf.cans[spot].works))
  }

  // There's a tone whenever a can has enough air, except in the one frame that marks a gap.
  claim every spot in 0..can_count {
    has_air = @shelf.cans[spot].works.flow(herd[spot]) >= herd[spot].starting_flow()
    marks_gap = old @ear.was_heard[spot] and @shelf.cans[spot].call_ticks < ticks
    (result[spot] is not none) == (has_air and not marks_gap)
  }

  claim every spot in 0..can_count { @ear.was_heard[spot] == (result[spot] is not none) }

  // Two calls never run together: a can that's heard in two frames sounded at every tick between.
  claim every spot in 0..can_count {
    if old @ear.was_heard[spot] and result[spot] is not none {
      @shelf.cans[spot].call_ticks == old @shelf.cans[spot].call_ticks + ticks
    }
  }

  // A still weight is silent, so no voice is left on when the page stops advancing a resting shelf.
  claim every spot in 0..can_count { result[spot] is none or @shelf.cans[spot].works.speed != 0 }
  claim if @shelf.is_at_rest() {
    every tone in result { tone is none }
  }

  for done in 0..ticks {
    invariant done == 0 or every spot in 0..can_count { is_in_tune(@shelf.cans[spot], herd[spot]) }
    invariant every spot in 0..can_count {
      @shelf.cans[spot].call_ticks < done
        or @shelf.cans[spot].call_ticks == old @shelf.cans[spot].call_ticks + done
    }

    @shelf.tick(herd)
  }

  @ear.listen(@shelf, ticks)
}
