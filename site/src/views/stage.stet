// The shelf and its cans.
import ../rules/shelf { Spot, can_count }
import ../state/hands
import ../state/herd
import ../state/keys
import ../state/play
import ./bubble { Bubble }
import ./cutaway { Cutaway }

const stage_width = 860.0
const stage_height = 660.0
const shelf_width = 800.0
const shelf_height = 590.0

pub view Stage() {
  live tilt = play.toy.tilt.value

  <svg
    class="stage"
    class.frozen={play.is_frozen}
    viewBox="{-stage_width / 2.0} {-stage_height / 2.0} {stage_width} {stage_height}"
    role="group"
    aria-label="The shelf"
    on.pointermove={hands.follow(event)}
  >
    <g class="shelf" transform="scale({zoom(@tilt).to_fixed(3)}) rotate({@tilt.to_fixed(1)})">
      <Cabinet/>
      for spot in 0..can_count { <Cubby spot={spot}/> }
    </g>
    <g transform="scale({zoom(@tilt).to_fixed(3)})">
      for spot in 0..can_count { <Saying spot={spot} tilt={@tilt}/> }
    </g>
  </svg>
}

// A bubble follows its can around, but stays upright and above it.
view Saying(spot: Spot, tilt: F64) {
  live words = play.toy.cans[spot].speech.spelling()
  live is_quiet = play.toy.cans[spot].tone is none

  if @words.is_empty() { return }

  (x, y) = center_of(spot)
  (sine, cosine) = (tilt.to_radians().sin(), tilt.to_radians().cos())

  <Bubble
    words={@words}
    x={x * cosine - y * sine}
    y={x * sine + y * cosine - 134.0}
    is_fading={@is_quiet}
  />
}

// The view draws back as the shelf turns, to keep its corners in sight.
fn zoom(tilt: F64) -> F64 {
  (sine, cosine) = (tilt.to_radians().sin().abs(), tilt.to_radians().cos().abs())
  across = stage_width / (shelf_width * cosine + shelf_height * sine)
  down = stage_height / (shelf_width * sine + shelf_height * cosine)
  min(min(across, down), 1.0)
}

fn center_of(spot: Spot) -> (F64, F64) {
  (F64(spot % 3 - 1) * 252.0, F64(spot / 3) * 284.0 - 146.0)
}

// An empty on.pointermove keeps the pointer while it's down, and its moves bubble to the stage.
view Cabinet() {
  <g class="cabinet" on.pointerdown={hands.press_shelf(event)} on.pointermove={}>
    <rect
      class="frame"
      x={-shelf_width / 2.0}
      y={-shelf_height / 2.0}
      width={shelf_width}
      height={shelf_height}
      rx="26"
    />
    <path
      class="grain"
      d="M-360 -285H-90M20 -282H330M-390 -200V60M390 -90V220M-170 0H-90M80 -9H165M-175 280H-85"
    />
    for top in [-272, 12] {
      <rect class="backboard" x="-380" y={top} width="760" height="252" rx="12"/>
    }
  </g>
}

view Cubby(spot: Spot) {
  live design = play.designs[spot]
  live can = play.toy.cans[spot]
  live angle = @can.mount.turn.value

  (x, y) = center_of(spot)

  <g
    id="spot-{spot + 1}"
    class="cubby creature-{@design.parts.creature().name}"
    class.chosen={herd.chosen_spot == spot}
    transform="translate({x} {y})"
  >
    <g
      class="mount"
      role="button"
      tabindex="0"
      aria-label="Flip {@design.title()}"
      on.pointerdown={hands.press_can(spot, event)}
      on.pointermove={}
      on.click={hands.click_can(spot, event)}
      on.keydown={keys.press_on_can(spot, event)}
    >
      <circle class="turntable" r="119"/>
      <g class="turning" transform="rotate({@angle.to_fixed(1)})">
        <circle class="studs" r="108" pathLength="24"/>
        <g transform="translate(0 {(-@can.mount.slide.value).to_fixed(1)})">
          <Cutaway
            parts={@design.parts}
            place={@can.works.place}
            tone={@can.tone}
            gaze={(@angle + play.toy.tilt.value).to_radians().cos()}
          />
        </g>
      </g>
    </g>
    <g
      class="name-plate"
      role="button"
      tabindex="0"
      aria-label="Work on {@design.title()}"
      aria-pressed={herd.chosen_spot == spot}
      on.click={herd.choose(spot)}
      on.keydown.enter={herd.choose(spot)}
      on.keydown.space.prevent={herd.choose(spot)}
    >
      <rect x="-92" y="130" width="184" height="24" rx="6"/>
      <text y="148" textLength={fitted_width(@design.title())} lengthAdjust="spacingAndGlyphs">
        {@design.title()}
      </text>
    </g>
  </g>
}

// A long name is fitted to its plate.
fn fitted_width(title: Str) -> Int? {
  if title.char_count() > 10 { 11 * title.char_count() - 4 } else { none }
}
