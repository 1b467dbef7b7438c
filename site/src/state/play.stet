// The moving shelf, and the tune that it's recording or playing. Only this file can change the
// deck. clock.stet gives it frames, and moves.stet gives it moves.
import ../rules/deck { Deck }
import ../rules/move { Move }
import ../rules/shelf { can_count }
import ../rules/track { Track }
import ../rules/voice { tone_of }
import ./barn
import ./herd
import ./speaker
import ./tunes

var deck = Deck(herd.designs)
pub live toy = @deck.scene.shelf

pub live is_ready = @deck.mode is :ready
pub live is_recording = @deck.mode is :ready | :recording(_) | :recorded(_)
pub live is_looping = @deck.is_looping

// A tune that's paused still counts as playing.
pub live is_playing = @deck.mode is :playing(_)
pub live is_paused = @deck.is_paused()
pub live is_frozen = @deck.is_frozen()

// The cans that are on show, which are a tune's own while it's playing.
pub live designs = if @is_playing { @deck.scene.designs } else { herd.designs }

pub data Billing { id: Text, title: Text, ticks: Int }

var last_played: Billing? = none
pub live now_playing = if @is_playing { @last_played } else { none }

pub live tune_ticks = match @deck.mode {
  :recording(tune) | :recorded(tune) => tune.ticks
  :playing(playback) => playback.ticks()
  :free | :ready => 0
}

pub fn run_frame(ticks: Int) {
  advance(ticks)
  if @deck.mode is :recorded(_) { stop() }
  if @deck.can_look_ahead() { @deck.look_ahead() }
}

fn advance(ticks: Int) {
  // Nothing that a tune does is done to the player's own cans.
  claim herd.store never called and barn.take_in never called

  // A shelf that's in motion moves on by the time that has passed.
  claim Deck.advance.calls.size == if ticks > 0 and not old @deck.is_at_rest() { 1 } else { 0 }
  claim before Deck.advance(_, _, count) { count == ticks }

  // However much time passes, a tune that's paused or held neither moves nor sounds.
  claim if old @deck.is_frozen() { identical(@deck, old @deck) and speaker.send never called }

  // Every frame's tones go to the speaker, even when they're all silent, and no others do.
  claim after Deck.advance returned tones { speaker.send(tones) called }
  claim before speaker.send(sent) { last Deck.advance returned tones and identical(sent, tones) }

  // Each is the tone for the parts and the motion that its can shows.
  claim before speaker.send(sent) {
    every spot in 0..can_count {
      shown = tone_of(@deck.scene.designs[spot].parts, @deck.scene.shelf.cans[spot].works)
      sent[spot] is none or identical(sent[spot], shown)
    }
  }

  claim before speaker.send(_) {
    @deck.mode is :playing(_) or @deck.scene.designs == old herd.designs
  }

  if ticks <= 0 or @deck.is_at_rest() { return }
  tones = @deck.advance(herd.designs, ticks)
  speaker.send(tones)
}

pub fn record() {
  claim speaker.hush called

  @deck.record(herd.designs)
  speaker.hush()
}

pub fn start(track: Track) {
  claim herd.store never called and barn.take_in never called
  claim speaker.hush called

  @deck.play(track.tune)
  @last_played = Billing { id: track.id(), title: track.title(), ticks: track.tune.ticks }
  speaker.hush()
}

pub fn pause() {
  claim speaker.hush called
  claim @deck.is_paused() == (@deck.mode is :playing(_))

  @deck.set_paused(true)
  speaker.hush()
}

pub fn carry_on() {
  claim not @deck.is_paused()

  @deck.set_paused(false)
}

pub fn hold_bar() {
  claim speaker.hush called
  claim @deck.is_frozen() == (@deck.mode is :playing(_))

  @deck.set_held(true)
  speaker.hush()
}

pub fn release_bar() {
  claim @deck.is_frozen() == old @deck.is_paused()

  @deck.set_held(false)
}

// The silence keeps a call from running into the one that's jumped to.
pub fn go_to(ticks: Int) {
  claim speaker.hush called

  @deck.go_to(ticks)
  speaker.hush()
}

pub fn toggle_loop() { @deck.is_looping = not @deck.is_looping }

pub fn stop() {
  claim herd.store never called and barn.take_in never called
  claim if old @is_playing { speaker.hush called }

  if @is_playing { speaker.hush() }
  if @deck.stop(herd.designs) is some(tune) { tunes.keep_recording(tune) }
}

// Every move goes through here, so that a tune that's being recorded gets it.
pub fn make(move: Move) { @deck.make(herd.designs, move) }
