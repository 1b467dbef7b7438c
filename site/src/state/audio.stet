// Loads the choir onto the browser's audio thread, and feeds it the speaker's tones. If it can't be
// loaded, this says so and tries again.
import browser
import sound
import widgets/toasts
import ../rules/shelf { can_count }
import ../sound/choir { Choir }
import ../sound/filter { sample_rate }
import ./speaker

// This is a port so that a test can take the sound away.
pub port AudioDevice {
  open() -> AudioContext?
}

pub data WebAudio {}

pub WebAudio is AudioDevice {
  fn open(self) -> AudioContext? {
    if not (window.supports("AudioContext") and window.supports("AudioWorkletNode")) { return none }
    context = AudioContext(sample_rate: sample_rate) catch _ { return none }
    if context.supports("audioWorklet") { context } else { none }
  }
}

var is_unavailable = false
var latest_context: AudioContext? = none

// Whether to say so if the choir can't be loaded, which is only worth doing after a press.
var is_awaited = false

// The choir is loaded with the page, so that the first call needn't wait for the network.
task load_ahead {
  @latest_context = AudioDevice.open()
  if @latest_context is some(context) {
    await context.suspend() catch _ {}
  }
}

// A browser allows sound only after a press, and browsers differ on which part of one counts.
task wake_on_any_press {
  document.on_pointerdown(event => hear_press(event))
  document.on_pointerup(event => hear_press(event))
  document.on_click(event => hear_press(event))
  document.on_keydown(event => hear_press(event))
}

fn hear_press(event: Event) {
  // The press that dismisses a notice mustn't bring it straight back.
  @is_awaited = event.target?.as<Element>()?.closest(".toast-dismiss") is none
  wake()
}

action wake() {
  overlap if running

  if @is_unavailable { return }
  if @latest_context is none { @latest_context = AudioDevice.open() }
  context = @latest_context else return give_up()
  await context.resume() catch _ {
    if context.state != :closed { give_up() }
  }
}

// A context remembers that a script has failed, so the next press starts with a new one.
action start_over(context: AudioContext) {
  overlap if running

  @latest_context = none
  if @is_awaited { say_not_loaded() }
  await context.close() catch _ {}
}

// Its button needs no work of its own, since any press tries again.
action say_not_loaded() {
  skip if running

  _ = await toasts.show_with_button(
    "The cans' sound couldn't be loaded. Check your connection.",
    "Try again",
    kind: :warning,
    duration: 0s,
  )
}

fn give_up() {
  @is_unavailable = true
  toasts.show(
    "This browser won't play the cans' sound, but you can still watch them.",
    kind: :warning,
  )
}

pub task feed_choir {
  run while @latest_context is not none

  context = @latest_context else return
  var (node, singers) = await sound.keep(
    context,
    () => Choir(can_count),
    Choir.fill,
    channels: 2,
  ) else {
    start_over(context)
    return
  }

  say_not_loaded.stop()
  node.connect(context.destination)
  loop {
    await until speaker.has_unsent
    tones = speaker.take_unsent() else continue
    await singers.run((edit it) => it.hear(tones))
  }
}
