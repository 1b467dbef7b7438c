// The moving shelf, and the clock that drives it.
import ../rules/shelf { Shelf, Spot }
import ../rules/spring { tick_seconds }
import ./herd

pub var toy = Shelf()

task keep_time {
  var last_frame = await Window.next_frame(), unspent = 0.0
  loop {
    now = await Window.next_frame()

    // A hidden tab gets no frames, and carries on from where it was.
    unspent += min(now - last_frame, 100.0) / 1000.0
    last_frame = now
    ticks = (unspent / tick_seconds).floor()
    unspent -= ticks * tick_seconds
    if not @toy.is_at_rest() { advance(ticks.to_int_clamped()) }
  }
}

fn advance(ticks: Int) {
  parts = herd.designs.map(it => it.parts)
  for _ in 0..ticks { @toy.tick(parts) }
}

pub fn flip(spot: Spot) {
  herd.choose(spot)
  @toy.flip(spot)
}
