// A can that takes the chosen one's place, from the barn, from a link or from Surprise me.
import ../rules/design { Design }
import ../rules/stray
import ./herd
import ./moves

// The newcomer is flipped, so that it says hello.
pub fn introduce(can: Design) {
  herd.swap_in(can)
  moves.flip(herd.chosen_spot)
}

pub fn surprise() {
  can = stray.from_seed(Random.below(1_000_000_000))
  introduce(can)
  herd.note_surprise(can)
}
