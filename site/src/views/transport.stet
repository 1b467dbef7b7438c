// Record and Stop, and how far the tune has got.
import icons { Icon }
import ../rules/tune { longest_tune_ticks }
import ../state/play
import ../state/tunes
import ./tune_list { seconds }

pub view Transport() {
  live is_busy = play.is_recording or play.is_playing

  <div class="transport" role="group" aria-label="The recorder">
    // Each of these two is disabled by being pressed, so it hands the focus to the other.
    <button
      id="record"
      disabled={@is_busy}
      on.click={
        play.record()
        Window.focus("stop")
      }
    >
      <Icon name={icons.circle}/>"Record"
    </button>
    <button
      id="stop"
      disabled={not @is_busy}
      on.click={
        play.stop()
        Window.focus("record")
      }
    >
      <Icon name={icons.square}/>"Stop"
    </button>
    <button aria-pressed={play.is_looping} on.click={play.toggle_loop()}>
      <Icon name={icons.repeat}/>"Loop"
    </button>
    <div class="readout">
      if play.now_playing is some(billing) {
        title = tunes.title_of(billing.id) else billing.title
        <Progress label={title} ticks={play.tune_ticks} length={billing.ticks}/>
      } else if play.is_recording {
        label = if play.is_ready { "Make a move" } else { "Recording" }
        <Progress label={label} ticks={play.tune_ticks} length={longest_tune_ticks}/>
      } else if tunes.rows.first() is some(newest) {
        <small>"Your newest tune is {newest.track.title()}."</small>
      } else {
        <small>"Record, then play the cans."</small>
      }
    </div>
  </div>
}

view Progress(label: Str, ticks: Int, length: Int) {
  <b>{label}</b>
  <span class="number">"{seconds(ticks)} of {seconds(length)} s"</span>
  <progress aria-label="Progress" value={ticks} max={length}></progress>
}
