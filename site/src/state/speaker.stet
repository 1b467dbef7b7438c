// Carries the cans' tones to the choir, which lives on the browser's audio thread.
import browser
import sound
import widgets/toasts
import ../rules/shelf { can_count }
import ../rules/voice { Tone }
import ../sound/choir { Choir }
import ../sound/filter { sample_rate }

// This is a port so that a test can take the sound away.
pub port AudioDevice {
  open() -> AudioContext?
}

pub data WebAudio {}

pub WebAudio is AudioDevice {
  fn open(self) -> AudioContext? {
    if not (window.supports("AudioContext") and window.supports("AudioWorkletNode")) { return none }
    context = AudioContext(sample_rate: sample_rate) catch _ { return none }
    if context.supports("audioWorklet") { context } else { none }
  }
}

pub var is_on = true

var is_unavailable = false
var audio: AudioContext? = none
var unsent: List<Tone?>? = none

// Whether to say so if the choir can't be loaded, which is only worth doing after a press.
var is_awaited = false

// The choir is loaded with the page, so that the first call needn't wait for the network.
task load_ahead {
  @audio = AudioDevice.open()
  if @audio is some(context) {
    await context.suspend() catch _ {}
  }
}

// A browser allows sound only after a press, and browsers differ on which part of one counts.
task wake_on_any_press {
  document.on_pointerdown(event => hear_press(event))
  document.on_pointerup(event => hear_press(event))
  document.on_click(event => hear_press(event))
  document.on_keydown(event => hear_press(event))
}

fn hear_press(event: Event) {
  // The press that dismisses a notice mustn't bring it straight back.
  @is_awaited = event.target?.as<Element>()?.closest(".toast-dismiss") is none
  wake()
}

action wake() {
  overlap if running

  if @is_unavailable { return }
  if @audio is none { @audio = AudioDevice.open() }
  context = @audio else return give_up()
  await context.resume() catch _ {
    if context.state != :closed { give_up() }
  }
}

// A context remembers that a script has failed, so the next press starts with a new one.
action start_over(context: AudioContext) {
  overlap if running

  @audio = none
  if @is_awaited { say_not_loaded() }
  await context.close() catch _ {}
}

// Its button needs no work of its own, since any press tries again.
action say_not_loaded() {
  skip if running

  _ = await toasts.show_with_button(
    "The cans' sound couldn't be loaded. Check your connection.",
    "Try again",
    kind: :warning,
    duration: 0s,
  )
}

fn give_up() {
  @is_unavailable = true
  toasts.show(
    "This browser won't play the cans' sound, but you can still watch them.",
    kind: :warning,
  )
}

pub fn toggle() { @is_on = not @is_on }

pub fn send(take tones: List<Tone?>) {
  // The tones wait for the choir as they are, or as silence while the sound is off.
  claim if @is_on { identical(@unsent, some(old tones)) }
  claim if not @is_on {
    identical(@unsent, some(List.filled((old tones).size, none)))
  }

  if not @is_on { tones.fill(none) }
  @unsent = tones
}

// For when the cans are stood upright all at once, or a tune is halted or moved, and there's no
// frame to say that they've stopped.
pub fn hush() {
  claim identical(@unsent, some(List.filled(can_count, none)))

  @unsent = List.filled(can_count, none)
}

task feed_choir {
  run while @audio is not none

  context = @audio else return
  var (node, singers) = await sound.keep(
    context,
    () => Choir(can_count),
    Choir.fill,
    channels: 2,
  ) else {
    start_over(context)
    return
  }

  say_not_loaded.stop()
  node.connect(context.destination)
  loop {
    await until @unsent is not none
    tones = @unsent.take() else continue
    await singers.run((edit it) => it.hear(tones))
  }
}
