// The workbench, where the chosen can's parts are changed.
import icons { Icon }
import ../rules/design { longest_name }
import ../rules/parts { Bounds, Opening, Parts, leak_bounds, reed_bounds, weight_bounds }
import ../state/barn
import ../state/hands
import ../state/herd
import ../state/links
import ../state/moves
import ../state/newcomers
import ../state/play
import ./airflow { Airflow }
import ./costume { Mouth }
import ./slider { Slider }

pub view Bench() {
  live shown = play.designs[herd.chosen_spot]
  live parts = @shown.parts

  // Every field's `change` bubbles up to here, and ends its edit. A finger on a slider sends none,
  // so `PartSlider` ends that edit itself.
  <fieldset
    class="panel"
    disabled={play.is_playing}
    aria-label="Workbench"
    on.change={herd.end_edit()}
  >
    <div class="naming creature-{@parts.creature().name}">
      <input
        key={herd.chosen_spot}
        aria-label="Name"
        placeholder="Nameless"
        autocomplete="off"
        maxlength={longest_name}
        value={@shown.name}
        on.input={herd.rename(value)}
      />
      <span class="species">{@parts.creature().name}</span>
      <button class="icon" aria-label="Undo" disabled={not herd.can_undo} on.click={herd.undo()}>
        <Icon name={icons.undo_2}/>
      </button>
    </div>
    <div class="buttons">
      <button on.click={moves.flip(herd.chosen_spot)}>
        <Icon name={icons.arrow_down_up}/>"Flip"
      </button>
      <button on.click={moves.shake(herd.chosen_spot)}><Icon name={icons.vibrate}/>"Shake"</button>
      <button on.click={moves.roll(herd.chosen_spot)}><Icon name={icons.rotate_cw}/>"Roll"</button>
    </div>
    <Airflow parts={@parts} flow_now={play.toy.cans[herd.chosen_spot].works.flow(@parts)}/>
    <Sliders parts={@parts} on.refit={herd.refit(value)}/>
    <Openings fitted={@parts.opening} on.pick={herd.refit(Parts { ..@parts, opening: value })}/>
    <Keeping/>
  </fieldset>
}

view Keeping() {
  live is_saved = barn.holds(play.designs[herd.chosen_spot])

  <div class="buttons">
    <button on.click={newcomers.surprise()}>
      <Icon name={icons.dices}/>"Surprise me"
    </button>
    <button class.primary={not @is_saved} on.click={barn.save(herd.chosen)}>
      if @is_saved {
        <Icon name={icons.check}/>"Saved"
      } else {
        <Icon name={icons.warehouse}/>"Save"
      }
    </button>
    <button on.click={links.copy_can_link(herd.chosen)}>
      <Icon name={icons.link}/>"Copy link"
    </button>
  </div>
}

view Sliders(parts: Parts, on.refit: Parts) {
  <PartSlider
    label="Weight"
    hint="Heavier blows harder"
    unit=" g"
    bounds={weight_bounds}
    setting={parts.weight}
    on.slide={on.refit(Parts { ..parts, weight: value })}
  />
  <PartSlider
    label="Leak"
    hint="Leakier is quick and faint"
    unit="%"
    bounds={leak_bounds}
    setting={parts.leak}
    on.slide={on.refit(Parts { ..parts, leak: value })}
  />
  <PartSlider
    label="Reed"
    hint="Visitor, then lamb, then cow"
    unit=" mm"
    bounds={reed_bounds}
    setting={parts.reed}
    on.slide={on.refit(Parts { ..parts, reed: value })}
  />
}

view PartSlider(label: Str, hint: Str, unit: Str, bounds: Bounds, setting: Int, on.slide: Int) {
  <div class="part">
    <b>{label}</b>
    <small>{hint}</small>
    <span class="reading number">"{setting}{unit}"</span>
    <Slider
      aria-label={label}
      lowest={bounds.lowest}
      highest={bounds.highest}
      setting={setting}
      on.pointerdown={hands.press_part_slider(event)}
      on.slide={on.slide(value)}
      on.lift={herd.end_edit()}
    />
  </div>
}

view Openings(fitted: Opening, on.pick: Opening) {
  <fieldset class="openings">
    <legend>"Opening"</legend>
    for opening in Opening.all {
      <label>
        <input
          type="radio"
          name="opening"
          aria-label="{opening.name}, {opening.vowel}"
          checked={opening == fitted}
          on.change={on.pick(opening)}
        />
        <svg viewBox="-24 -16 48 32" aria-hidden="true">
          <Mouth opening={opening} openness={0.6}/>
        </svg>
        {opening.vowel}
      </label>
    }
  </fieldset>
}
