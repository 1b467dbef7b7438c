// Holds the latest frame's tones, until audio.stet takes them to the choir.
import ../rules/shelf { can_count }
import ../rules/voice { Tone }

pub var is_on = true

var unsent: List<Tone?>? = none
pub live has_unsent = @unsent is not none

pub fn toggle() { @is_on = not @is_on }

pub fn send(take tones: List<Tone?>) {
  // The tones wait for the choir as they are, or as silence while the sound is off.
  claim if @is_on { identical(@unsent, some(old tones)) }
  claim if not @is_on {
    identical(@unsent, some(List.filled((old tones).size, none)))
  }

  if not @is_on { tones.fill(none) }
  @unsent = tones
}

// For when the cans are stood upright all at once, or a tune is halted or moved, and there's no
// frame to say that they've stopped.
pub fn hush() {
  claim identical(@unsent, some(List.filled(can_count, none)))

  @unsent = List.filled(can_count, none)
}

pub fn take_unsent() -> List<Tone?>? { @unsent.take() }
