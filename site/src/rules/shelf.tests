import ./design { first_herd }

const herd = first_herd.map(it => it.parts)

// Lets the shelf move, and counts the calls that the speaker would get from each can.
fn calls(edit toy: Shelf, seconds: Int, ticks_a_frame: Int = 4) -> List<Int> {
  var counts = List.filled(can_count, 0), was_silent = List.filled(can_count, true)
  for _ in 0..seconds * 250 / ticks_a_frame {
    for spot, tone in toy.advance(herd, ticks_a_frame) {
      if was_silent[spot] and tone is not none { counts[spot] += 1 }
      was_silent[spot] = tone is none
    }
  }

  counts
}

test "only the can that's flipped is heard" {
  var toy = Shelf()
  toy.flip(4)
  expect calls(edit toy, 6) == [0, 0, 0, 0, 1, 0] and toy.is_at_rest()
}

test "a stutter is heard on fast screens and slow ones" {
  spot = each(0..can_count)
  var toy = Shelf()
  toy.cans[spot].mount.shake()
  expect calls(edit toy, 4, ticks_a_frame: each(1, 4, 8))[spot] >= 10
}
