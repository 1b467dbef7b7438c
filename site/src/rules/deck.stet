// The shelf as the page plays it, a frame at a time, with the tune that it's recording or playing.
import ./ear { Ear }
import ./move { Move }
import ./playback { Playback }
import ./scene { Herd, Scene }
import ./shelf { Shelf, can_count, is_in_tune }
import ./tune { Tune, scene_after }
import ./voice { Tone, tone_of }

pub type Mode =
  | free
  // Record has been pressed, and there hasn't been a move yet.
  | ready
  | recording(Tune)
  // The tune has run out of time, and is waiting to be taken.
  | recorded(Tune)
  | playing(Playback)

pub type Deck {
  pub readonly scene: Scene,
  pub readonly mode: Mode = :free,
  pub is_looping: Bool = false,
  ear: Ear = Ear(),
}
  // While a tune is being recorded, the cans do just what's been written down.
  claim if @mode is :recording(tune) {
    not tune.is_full() and identical(some(@scene), scene_after(tune.designs, tune.cues, tune.ticks))
  }
  // While it's being played, they do just the same.
  claim if @mode is :playing(playback) { playback.has_reached(@scene) }

pub fn Deck.new(herd: Herd) -> Deck { Deck { scene: Scene { designs: herd } } }

pub fn Deck.is_paused(self) -> Bool { @mode is :playing(playback) and playback.is_paused }
fn Deck.is_held(self) -> Bool { @mode is :playing(playback) and playback.is_held }

// Whether a tune is standing still, with its weights wherever they had got to.
pub fn Deck.is_frozen(self) -> Bool { @is_paused() or @is_held() }

// A tune's time goes on while its cans are still.
pub fn Deck.is_at_rest(self) -> Bool {
  @is_frozen() or (@mode is :free | :ready and @scene.shelf.is_at_rest())
}

pub fn Deck.record(edit self, herd: Herd) {
  claim if old @mode is :free {
    identical(@scene, Scene { designs: herd })
  } else {
    identical(self, old self)
  }

  if @mode is not :free { return }
  @scene = Scene { designs: herd }
  @mode = :ready
}

pub fn Deck.play(edit self, take tune: Tune) {
  claim if old @mode is :free | :playing(_) {
    @mode is :playing(playback)
      and playback.tune == old tune
      and playback.ticks() == 0
      and not playback.is_paused
  } else {
    identical(self, old self)
  }

  if @mode is not :free | :playing(_) { return }

  // One hand may start a tune while the other is still on the bar.
  is_held = @is_held()
  @scene = Scene { designs: tune.designs }
  @mode = :playing(Playback(tune))
  @set_held(is_held)
}

// Nothing has moved, and a tune that was playing is unchanged and at the same time.
spec fn Deck.stays_as(self, was: Deck) -> Bool {
  identical(@scene, was.scene)
    and if was.mode is :playing(before) {
      @mode is :playing(now) and identical(now.tune, before.tune) and now.ticks() == before.ticks()
    } else {
      identical(self, was)
    }
}

pub fn Deck.set_paused(edit self, is_paused: Bool) {
  claim @stays_as(old self) and @is_held() == old @is_held()
  claim if @mode is :playing(_) { @is_paused() == is_paused }

  if edit @mode is :playing(playback) { playback.is_paused = is_paused }
}

pub fn Deck.set_held(edit self, is_held: Bool) {
  claim @stays_as(old self) and @is_paused() == old @is_paused()
  claim if @mode is :playing(_) { @is_held() == is_held }

  if edit @mode is :playing(playback) { playback.is_held = is_held }
}

// Goes no further than the tune's ends.
pub fn Deck.go_to(edit self, ticks: Int) {
  claim @is_paused() == old @is_paused() and @is_held() == old @is_held()
  claim if old @mode is :playing(before) {
    @mode is :playing(now)
      and identical(now.tune, before.tune)
      and now.ticks() == min(max(ticks, 0), before.tune.ticks)
  } else {
    identical(self, old self)
  }

  if edit @mode is :playing(playback) {
    @scene = playback.go_to(ticks.clamp(0, playback.tune.ticks))
  }
}

pub fn Deck.can_look_ahead(self) -> Bool {
  @mode is :playing(playback) and playback.lacks_bookmarks()
}

// Does a little of `go_to`'s work ahead of time.
pub fn Deck.look_ahead(edit self) {
  claim @stays_as(old self) and @is_paused() == old @is_paused() and @is_held() == old @is_held()

  if edit @mode is :playing(playback) { playback.add_bookmark() }
}

// Returns the tune that was being recorded, if there was a move.
pub fn Deck.stop(edit self, herd: Herd) -> Tune? {
  claim if old @mode is :recording(tune) | :recorded(tune) {
    result == tune
  } else {
    result is none
  }

  claim if old @mode is :playing(_) { identical(@scene, Scene { designs: herd }) }

  match replace(edit @mode, :free) {
    :recording(tune) | :recorded(tune) => tune
    :free | :ready => none
    :playing(_) => {
      @scene = Scene { designs: herd }
      none
    }
  }
}

// `herd` is always the player's own cans, as they are now.
pub fn Deck.make(edit self, herd: Herd, move: Move) {
  claim if old @mode is :playing(_) { identical(self, old self) }

  match edit @mode {
    :playing(_) => return
    :free | :recorded(_) => {}
    :ready => {
      if Tune.begin(herd, move) is some(tune) {
        @scene = Scene { designs: herd }
        @mode = :recording(tune)
      }
    }
    :recording(tune) => if not tune.add(move) { return }
  }

  @scene.make(move)
}

// Moves on by one frame, and returns what each can should sound like until the next.
pub fn Deck.advance(edit self, herd: Herd, ticks: Int) -> List<Tone?> {
  require ticks > 0
  proved require not @is_frozen()
  claim result.size == can_count
  claim @mode is :playing(_) or @scene.designs == herd

  // A tone that's given out is the one for that can's own parts and motion.
  claim every spot in 0..can_count {
    own = tone_of(@scene.designs[spot].parts, @scene.shelf.cans[spot].works)
    result[spot] is none or identical(result[spot], own)
  }

  // There's a tone whenever a can has enough air, except in the one frame that marks a gap.
  claim every spot in 0..can_count {
    (one, parts) = (@scene.shelf.cans[spot], @scene.designs[spot].parts)
    has_air = one.works.flow(parts) >= parts.starting_flow()
    marks_gap = old @ear.was_heard[spot] and one.call_ticks < ticks
    (result[spot] is not none) == (has_air and not marks_gap)
  }

  claim every spot in 0..can_count { @ear.was_heard[spot] == (result[spot] is not none) }

  // Two calls never run together: a can that's heard in two frames sounded at every tick between.
  claim every spot in 0..can_count {
    if old @ear.was_heard[spot] and result[spot] is not none {
      @scene.shelf.cans[spot].call_ticks == old @scene.shelf.cans[spot].call_ticks + ticks
    }
  }

  // A still weight is silent, so no voice is left on when the page stops advancing a resting shelf.
  claim every spot in 0..can_count {
    result[spot] is none or @scene.shelf.cans[spot].works.speed != 0
  }

  claim if @scene.shelf.is_at_rest() {
    every tone in result { tone is none }
  }

  // A weight only feels its parts at a tick, so this is soon enough to hear of a change, whatever
  // made it.
  for spot in 0..can_count {
    invariant @mode is :playing(_)
      or every earlier in 0..spot { @scene.designs[earlier] == herd[earlier] }

    if herd[spot] != @scene.designs[spot] { @make(herd, :change(spot, herd[spot])) }
  }

  for done in 0..ticks {
    invariant done == 0 or every spot in 0..can_count {
      is_in_tune(@scene.shelf.cans[spot], @scene.designs[spot].parts)
    }

    invariant every spot in 0..can_count {
      calling = @scene.shelf.cans[spot].call_ticks
      calling < done or calling == old @scene.shelf.cans[spot].call_ticks + done
    }

    @tick(herd)
  }

  @ear.listen(@scene.shelf, ticks)
}

fn Deck.tick(edit self, herd: Herd) {
  claim identical(@ear, old @ear)
  claim @mode is :playing(_)
    or @scene.designs == if old @mode is :playing(_) { herd } else { old @scene.designs }
  claim every spot in 0..can_count {
    is_in_tune(@scene.shelf.cans[spot], @scene.designs[spot].parts)
  }

  claim every spot in 0..can_count {
    calling = @scene.shelf.cans[spot].call_ticks
    calling == 0 or calling == old @scene.shelf.cans[spot].call_ticks + 1
  }

  // A tune ends where its recording did, and leaves the player's own cans upright and still.
  claim if old @mode is :playing(playback) {
    runs_out = playback.ticks() + 1 >= playback.tune.ticks and not @is_looping
    if runs_out {
      @mode is :free and identical(@scene, Scene { designs: herd })
    } else {
      @mode is :playing(now) and identical(now.tune, playback.tune)
    }
  }

  match edit @mode {
    :free | :ready | :recorded(_) => @scene.tick()
    :recording(tune) => {
      @scene.tick()
      tune.lengthen()
      if tune.is_full() { @mode = :recorded(tune) }
    }
    :playing(playback) => {
      playback.tick(edit @scene)
      if not playback.is_over() { return }
      if @is_looping {
        playback.rewind()
        @scene = Scene { designs: playback.tune.designs }
      } else {
        @scene = Scene { designs: herd }
        @mode = :free
      }
    }
  }
}
