// Carries the cans' tones to the choir, which lives on the browser's audio thread.
import browser
import sound
import widgets/toasts
import ../rules/shelf { can_count }
import ../rules/voice { Tone }
import ../sound/choir { Choir }
import ../sound/filter { sample_rate }

// This is a port so that a test can take the sound away.
pub port AudioDevice {
  open() -> AudioContext?
}

pub data WebAudio {}

pub WebAudio is AudioDevice {
  fn open(self) -> AudioContext? {
    if not window.supports("AudioContext") { return none }
    AudioContext(sample_rate: sample_rate) catch _ { return none }
  }
}

pub var is_on = true

var is_unavailable = false
var audio: AudioContext? = none
var unsent: List<Tone?>? = none

// A browser allows sound only after a press, and browsers differ on which part of one counts.
task wake_on_any_press {
  document.on_pointerdown(_ => wake())
  document.on_pointerup(_ => wake())
  document.on_click(_ => wake())
  document.on_keydown(_ => wake())
}

action wake() {
  overlap if running

  if @is_unavailable { return }
  if @audio is none { @audio = AudioDevice.open() }
  context = @audio else return give_up()
  await context.resume() catch _ { give_up() }
}

fn give_up() {
  @is_unavailable = true
  toasts.show(
    "This browser won't play the cans' sound, but you can still watch them.",
    kind: :warning,
  )
}

pub fn toggle() { @is_on = not @is_on }

pub fn send(take tones: List<Tone?>) {
  // The tones wait for the choir as they are, or as silence while the sound is off.
  claim if @is_on { identical(@unsent, some(old tones)) }
  claim if not @is_on {
    identical(@unsent, some(List.filled((old tones).size, none)))
  }

  if not @is_on { tones.fill(none) }
  @unsent = tones
}

// For when the cans are stood upright all at once, or a tune is halted or moved, and there's no
// frame to say that they've stopped.
pub fn hush() {
  claim identical(@unsent, some(List.filled(can_count, none)))

  @unsent = List.filled(can_count, none)
}

task feed_choir {
  run while @audio is not none

  context = @audio else return
  var (node, singers) = await sound.keep(
    context,
    () => Choir(can_count),
    Choir.fill,
    channels: 2,
  ) else {
    give_up()
    return
  }

  node.connect(context.destination)
  loop {
    await until @unsent is not none
    tones = @unsent.take() else continue
    await singers.run((edit it) => it.hear(tones))
  }
}
