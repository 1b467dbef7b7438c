// The controls that move every can at once.
import icons { Icon }
import ../state/moves
import ../state/play
import ./slider { Slider }

pub view ShelfControls() {
  live degrees = play.toy.tilt.target.round().to_int_clamped()

  <fieldset class="shelf-controls" disabled={play.is_playing} aria-label="The whole shelf">
    <button class="primary" on.click={moves.turn_over()}>
      <Icon name={icons.refresh_cw}/>"Turn over"
    </button>
    <button on.click={moves.stampede()}><Icon name={icons.footprints}/>"Stampede"</button>
    <button aria-pressed={play.toy.is_rocking()} on.click={moves.toggle_rocking()}>
      <Icon name={icons.rocking_chair}/>"Rock"
    </button>
    <button on.click={moves.tidy()}><Icon name={icons.layout_grid}/>"Tidy up"</button>
    <div class="tilt">
      <label for="tilt">"Tilt"</label>
      <Slider
        id="tilt"
        lowest={-180}
        highest={180}
        setting={@degrees}
        on.slide={moves.tilt_to(F64(value))}
      />
      <span class="number">"{@degrees}°"</span>
    </div>
  </fieldset>
}
