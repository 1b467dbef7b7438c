import icons { Icon }
import widgets/toasts
import ./rules/deck { Deck }
import ./state/audio
import ./state/barn
import ./state/clock
import ./state/hands
import ./state/herd
import ./state/keys
import ./state/play
import ./state/speaker
import ./views/bench { Bench }
import ./views/offers { CanOffer, TuneOffer }
import ./views/portraits
import ./views/shelf_controls { ShelfControls }
import ./views/stage { Stage }
import ./views/stalls { Barn }
import ./views/transport { Transport }
import ./views/tune_list { TuneList }

// No handler can go around the claims of `play.advance`, to move a weight or to sound a tone.
claim never uses Deck.advance except [play.advance]
claim never uses speaker.send except [play.advance]

claim never uses speaker.hush except [
  play.record,
  play.start,
  play.pause,
  play.hold_bar,
  play.go_to,
  play.stop,
]

// Nor can one take tones that are waiting for the choir.
claim never uses speaker.take_unsent except [audio.feed_choir]

// Nor can one halt a tune without silencing it, or move a paused one except through `play.go_to`.
claim never uses Deck.set_paused except [play.pause, play.carry_on]
claim never uses Deck.set_held except [play.hold_bar, play.release_bar, play.start]
claim never uses Deck.go_to except [play.go_to]

// Only the clock makes time pass.
claim never uses play.run_frame except [clock.keep_time]

// While a tune plays, nothing here changes the player's cans or sends one to the barn.
claim before herd.store(_) { herd.is_locked returned false }
claim before barn.take_in(_) { herd.is_locked returned false }

with audio.AudioDevice = audio.WebAudio {}, portraits.Viewport = portraits.WebViewport {}

view Page() {
  // A browser only lets a touch be canceled where there's a handler for it, and a slider needs that
  // even of the touches that just miss it. So the whole page has an empty one.
  <main
    class="light"
    on.keydown={keys.press(event)}
    on.touchstart={}
    on.pointerup={hands.lift(event)}
    on.pointercancel={hands.let_go(event.id)}
  >
    <Masthead/>
    <div class="playroom">
      <Stage/>
      <ShelfControls/>
      <Transport/>
      <KeyHints/>
    </div>
    <div class="workshop">
      <Bench/>
      <TuneList/>
      <Barn/>
    </div>
    <CanOffer/>
    <TuneOffer/>
    <toasts.ToastList/>
  </main>
}

view Masthead() {
  <header>
    <hgroup>
      <h1>"A Herd of Moo Cans"</h1>
      <p>
        "Tap a can to flip it. Drag it sideways to tip it, up and down to shake it, or flick it to roll."
      </p>
    </hgroup>
    <button
      class="icon"
      aria-label="Sound"
      aria-pressed={speaker.is_on}
      on.click={speaker.toggle()}
    >
      <Icon name={if speaker.is_on { icons.volume_2 } else { icons.volume_x }}/>
    </button>
  </header>
}

view KeyHints() {
  <p class="key-hints">
    <span><kbd>"1"</kbd>" to "<kbd>"6"</kbd>" flip"</span>
    <span><kbd>"Tab"</kbd>" to a can, "<kbd>"←"</kbd>" "<kbd>"→"</kbd>" tip"</span>
    <span><kbd>"S"</kbd>" shake"</span>
    <span><kbd>"R"</kbd>" roll"</span>
    <span><kbd>"T"</kbd>" turn over"</span>
    <span>"Drag the woodwork to tilt"</span>
  </p>
}
