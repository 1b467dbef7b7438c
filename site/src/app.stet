import icons { Icon }
import ./state/speaker
import ./views/shelf_controls { ShelfControls }
import ./views/stage { Stage }

view Page() {
  <main class="light">
    <Masthead/>
    <div class="playroom">
      if speaker.is_unavailable {
        <p class="alert warning" role="alert">
          "This browser won't play the cans' sound, but you can still watch them work."
        </p>
      }
      <Stage/>
      <ShelfControls/>
    </div>
  </main>
}

view Masthead() {
  <header>
    <hgroup>
      <h1>"A Herd of Moo Cans"</h1>
      <p>"Tap a can to flip it."</p>
    </hgroup>
    <button
      class="icon"
      aria-label="Sound"
      aria-pressed={speaker.is_on}
      on.click={speaker.toggle()}
    >
      <Icon name={if speaker.is_on { icons.volume_2 } else { icons.volume_x }}/>
    </button>
  </header>
}
