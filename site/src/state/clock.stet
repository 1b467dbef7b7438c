// Turns the browser's frames into the shelf's ticks.
import ../rules/shelf { longest_frame_ticks }
import ../rules/spring { tick_seconds }
import ./play

var was_hidden = false

task notice_hiding {
  loop {
    await Window.wait_for(["visibilitychange"])
    if not Window.is_visible() { @was_hidden = true }
  }
}

pub task keep_time {
  var last_frame = await Window.next_frame(), unspent = 0.0
  loop {
    now = await Window.next_frame()

    // A hidden tab gets no frames, and carries on from where it was.
    if replace(edit @was_hidden, false) { last_frame = now }
    unspent += min((now - last_frame) / 1000.0, F64(longest_frame_ticks) * tick_seconds)
    last_frame = now
    ticks = (unspent / tick_seconds).floor()
    unspent -= ticks * tick_seconds
    play.run_frame(ticks.to_int_clamped())
  }
}
