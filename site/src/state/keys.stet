// The keyboard, on which the herd can be played like an instrument.
import widgets/shortcuts { Command, Listener }
import ../rules/shelf { Spot }
import ./herd
import ./moves

type Order = flip(Spot) | shake | roll | turn_over

const commands: List<Command<Order>> = [
  Command { id: :flip(0), label: "Flip the first can", keys: "1" },
  Command { id: :flip(1), label: "Flip the second can", keys: "2" },
  Command { id: :flip(2), label: "Flip the third can", keys: "3" },
  Command { id: :flip(3), label: "Flip the fourth can", keys: "4" },
  Command { id: :flip(4), label: "Flip the fifth can", keys: "5" },
  Command { id: :flip(5), label: "Flip the sixth can", keys: "6" },
  Command { id: :shake, label: "Shake the chosen can", keys: "s" },
  Command { id: :roll, label: "Roll the chosen can", keys: "r" },
  Command { id: :turn_over, label: "Turn the shelf over", keys: "t" },
]

var listener = Listener()

pub fn press(event: KeyEvent) {
  // A key that's held down would spin its can too fast to call.
  if event.repeat { return }
  order = @listener.press(event, commands) else return
  match order {
    :flip(spot) => moves.flip(spot)
    :shake => moves.shake(herd.chosen_spot)
    :roll => moves.roll(herd.chosen_spot)
    :turn_over => moves.turn_over()
  }
}

// The keys of a can that has the focus. Only the arrows repeat.
pub fn press_on_can(spot: Spot, event: KeyEvent) {
  // With these held, an arrow is the browser's Back or Forward.
  if event.alt or event.meta { return }

  match event.key {
    "Enter" | " " => if not event.repeat { moves.flip(spot) }
    "ArrowLeft" => moves.tip_left(spot)
    "ArrowRight" => moves.tip_right(spot)
    else => return
  }

  event.prevent_default()
}
