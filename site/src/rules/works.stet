// The inside of a can: a weight that slides, and the air that it pushes through the reed.
import ./parts { Parts }

pub const ticks_per_second = 250

// The weight's whole run, in steps. It's at 0 on the base, and at `travel` against the lid.
pub const travel = 1_000_000

// The air that the weight sweeps out in one whole run.
const swept_microliters = 150_000

// How hard the weight is pulled toward the lid, in thousandths of gravity.
pub const max_pull = 4000
pub type Pull = Int where -max_pull <= it <= max_pull

// The wall holds the weight against a pull that's no stronger than this.
const friction = 50

// The weight takes about this many ticks to reach a new speed.
const inertia = 8

pub type Works {
  pub readonly place: Int = 0,
  // How far the weight really moved in the last tick.
  pub readonly speed: Int = 0,
  // How far it has moved since the reed last started.
  pub readonly breath: Int = 0,
}
  // The weight never leaves the can.
  claim 0 <= @place <= travel
  claim -travel <= @speed <= travel and 0 <= @breath <= travel

pub fn Works.new() -> Works { Works {} }

// The air that's passing the reed, in microliters a second. The rest goes out by the leak.
pub fn Works.flow(self, parts: Parts) -> Int {
  claim result >= 0
  claim if @speed == 0 { result == 0 }

  pushed = @speed.abs() * ticks_per_second * swept_microliters / travel
  pushed * 30 / (30 + parts.leak)
}

pub fn Works.is_sounding(self, parts: Parts) -> Bool { @flow(parts) >= parts.starting_flow() }

pub fn Works.tick(edit self, parts: Parts, pull: Pull) {
  claim @speed == @place - old @place

  // However hard it's pulled, a weight that didn't move makes no sound.
  claim if @place == old @place { not @is_sounding(parts) }

  // A weight at rest only sets off the way that it's pulled.
  claim if old @speed == 0 and pull <= 0 { @place <= old @place }
  claim if old @speed == 0 and pull >= 0 { @place >= old @place }

  // A weight that has landed stops dead, and stays there until it's pulled away.
  claim if old @place == travel and old @speed >= 0 and pull >= 0 { @speed == 0 }
  claim if old @place == 0 and old @speed <= 0 and pull <= 0 { @speed == 0 }

  room = if pull > 0 { travel - @place } else { @place }
  sinking = sinking_speed(parts, pull.abs(), room)
  wanted = (@speed * (inertia - 1) + (if pull > 0 { sinking } else { -sinking })) / inertia
  reached = (@place + wanted).clamp(0, travel)
  @speed = reached - @place
  @place = reached
  @breath = if @is_sounding(parts) { min(@breath + @speed.abs(), travel) } else { 0 }
}

// The speed at which the air's resistance balances the pull, with `room` left to fall.
fn sinking_speed(parts: Parts, pull: Int, room: Int) -> Int {
  require 0 <= pull <= max_pull, 0 <= room <= travel
  claim result >= 0

  free = (parts.weight + 40) * (60 + parts.leak) * max(pull - friction, 0) / 4400

  // The bellows stiffen near the end of the run, which gives a moo its falling tail.
  cushion_percent = min(45 + room / 6000, 100)
  free * cushion_percent / 100
}

// More weight or more leak never slows the fall.
pub proof fn sinks_no_slower(less: Parts, more: Parts, pull: Int, room: Int) {
  require 0 <= pull <= max_pull, 0 <= room <= travel
  require less.weight <= more.weight, less.leak <= more.leak
  claim sinking_speed(less, pull, room) <= sinking_speed(more, pull, room)
}

// A weight that's no slower, in either direction, with a leak that's no wider, gives no less air.
pub proof fn blows_no_less(slower: Works, leakier: Parts, faster: Works, tighter: Parts) {
  require slower.speed.abs() <= faster.speed.abs(), leakier.leak >= tighter.leak
  claim slower.flow(leakier) <= faster.flow(tighter)
}
