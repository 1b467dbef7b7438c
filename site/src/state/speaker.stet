// Carries the cans' tones to the choir, which lives on the browser's audio thread.
import browser
import sound
import ../rules/shelf { can_count }
import ../rules/voice { Tone }
import ../sound/choir { Choir }
import ../sound/filter { sample_rate }

pub var is_on = true
pub var is_unavailable = false

var audio: AudioContext? = none
var unsent: List<Tone?>? = none

// A browser allows sound only after a press, and browsers differ on which part of one counts.
task wake_on_any_press {
  document.on_pointerdown(_ => wake())
  document.on_pointerup(_ => wake())
  document.on_click(_ => wake())
  document.on_keydown(_ => wake())
}

action wake() {
  overlap if running

  if not window.supports("AudioContext") {
    @is_unavailable = true
    return
  }

  if @audio is none { @audio = AudioContext(sample_rate: sample_rate) }
  context = @audio else return
  await context.resume() catch _ { @is_unavailable = true }
}

pub fn toggle() { @is_on = not @is_on }

pub fn send(take tones: List<Tone?>) {
  if not @is_on { tones.fill(none) }
  @unsent = tones
}

task feed_choir {
  run while @audio is not none

  context = @audio else return
  var (node, singers) = await sound.keep(
    context,
    () => Choir(can_count),
    Choir.fill,
    channels: 2,
  ) else {
    @is_unavailable = true
    return
  }

  node.connect(context.destination)
  loop {
    await until @unsent is not none
    tones = @unsent.take() else continue
    await singers.run((edit it) => it.hear(tones))
  }
}
