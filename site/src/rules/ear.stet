// Takes the shelf's tones once a frame. It's kept apart from the shelf, so that how the weights
// move can't depend on where the frames fall.
import ./shelf { Shelf, can_count }
import ./voice { Tone }

// Which cans had a tone in the last frame.
pub type Ear { pub readonly was_heard: List<Bool> = List.filled(can_count, false) }
  claim @was_heard.size == can_count

pub fn Ear.new() -> Ear { Ear {} }

// Returns what each can should sound like until the next frame, after one of this many ticks. A can
// that was being heard and has paused is silent for this one frame, so that no gap in a stutter is
// lost.
pub fn Ear.listen(edit self, toy: Shelf, ticks: Int) -> List<Tone?> {
  tones = List.filled_by(can_count, spot => {
    has_paused = toy.cans[spot].call_ticks < ticks
    if @was_heard[spot] and has_paused { none } else { toy.cans[spot].tone }
  })

  @was_heard = tones.map(tone => tone is not none)
  tones
}
