// Record, Stop and Play, and how far the tune has got.
import icons { Icon }
import ../rules/tune { longest_tune_ticks }
import ../state/play
import ../state/tunes
import ./duration { seconds }
import ./time_bar { TimeBar }

pub view Transport() {
  live is_busy = play.is_recording or play.is_playing

  <div class="transport" role="group" aria-label="The recorder">
    // Each of these two is disabled by being pressed, so it hands the focus to the other.
    <button
      id="record"
      disabled={@is_busy}
      on.click={
        play.record()
        Window.focus("stop")
      }
    >
      <Icon name={icons.circle}/>"Record"
    </button>
    <button
      id="stop"
      disabled={not @is_busy}
      on.click={
        play.stop()
        Window.focus("record")
      }
    >
      <Icon name={icons.square}/>"Stop"
    </button>
    <PlayOrPause/>
    <button aria-pressed={play.is_looping} on.click={play.toggle_loop()}>
      <Icon name={icons.repeat}/>"Loop"
    </button>
    <div class="readout">
      if play.now_playing is some(billing) {
        title = tunes.title_of(billing.id) else billing.title
        <Caption label={title} ticks={play.tune_ticks} length={billing.ticks}/>
        <TimeBar ticks={play.tune_ticks} length={billing.ticks}/>
      } else if play.is_recording {
        label = if play.is_ready { "Make a move" } else { "Recording" }
        <Caption label={label} ticks={play.tune_ticks} length={longest_tune_ticks}/>
        <div class="bar">
          <progress
            aria-label="Progress"
            value={play.tune_ticks}
            max={longest_tune_ticks}
          ></progress>
        </div>
      } else if tunes.rows.first() is some(newest) {
        <small>"Your newest tune is {newest.track.title()}."</small>
      } else {
        <small>"Record, then play the cans."</small>
      }
    </div>
  </div>
}

// It's one button whichever it reads, so that it keeps the focus.
view PlayOrPause() {
  live can_pause = play.is_playing and not play.is_paused

  fn press() {
    if @can_pause {
      play.pause()
    } else if play.is_paused {
      play.carry_on()
    } else if tunes.rows.first() is some(newest) {
      play.start(newest.track)
    }
  }

  <button
    id="play"
    disabled={play.is_recording or (not play.is_playing and tunes.rows.is_empty())}
    on.click={press()}
  >
    if @can_pause { <Icon name={icons.pause}/>"Pause" } else { <Icon name={icons.play}/>"Play" }
  </button>
}

view Caption(label: Str, ticks: Int, length: Int) {
  <b>{label}</b>
  <span class="number">"{seconds(ticks)} of {seconds(length)} s"</span>
}
