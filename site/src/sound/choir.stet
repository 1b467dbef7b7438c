// Mixes the cans into stereo, and makes sure that each one stops when it should.
import ../rules/shelf { can_count }
import ../rules/voice { Tone }
import ./throat { Throat }

// A reed that has stopped dies away in 20 ms, since cutting it off would click.
const fade_samples = 960

// If the page says nothing for a quarter of a second, as in a hidden tab, its weights have stopped.
const patience_samples = 12_000

type Singer {
  tone: Tone? = none,
  samples_left: Int = 0,
  // A call that has begun to fade goes on to its end, and the next one waits for the throat. So no
  // pause is too short to hear.
  last_tone: Tone? = none,
  samples_to_wait: Int = 0,
  throat: Throat = Throat(),
}
  claim 0 <= @samples_left <= patience_samples
  claim 0 <= @samples_to_wait <= min(@samples_left, 960)

// From 0 for silence, up to `fade_samples`.
fn Singer.volume(self) -> Int {
  if @samples_to_wait > 0 { @samples_to_wait } else { min(@samples_left, fade_samples) }
}

fn Singer.is_fading(self) -> Bool { @samples_to_wait > 0 or @samples_left <= fade_samples }

fn Singer.hear(edit self, tone: Tone?) {
  claim if tone is none { @samples_left <= min(old @samples_left, 960) }
  claim if tone is not none { @samples_left == 12_000 and identical(@tone, tone) }

  // Whenever a tone comes, it makes no jump in a sound that's under way, which would click.
  claim if old @volume() > 0 {
    @volume() == old @volume() and identical(@throat, old @throat)
  }

  // Nor does it call off a fade.
  claim if old @volume() > 0 and old @is_fading() { @is_fading() }

  if tone is none {
    @samples_left = min(@samples_left, fade_samples)
    return
  }

  if @is_fading() and @samples_to_wait == 0 {
    @last_tone = @tone
    @samples_to_wait = @samples_left
  }

  @tone = tone
  @samples_left = patience_samples
}

fn Singer.sample(edit self) -> F64 {
  claim @samples_left == max(old @samples_left - 1, 0)
  claim if old @samples_left == 0 { result == 0.0 }
  claim result.abs() <= 101.0

  // A fade goes down a step at a time, all the way to silence.
  claim if old @is_fading() and old @volume() > 1 {
    @is_fading() and @volume() == old @volume() - 1
  }

  claim if old @volume() == 1 { result == 0.0 }

  if @samples_left == 0 { return 0.0 }
  tone = if @samples_to_wait > 0 { @last_tone } else { @tone }
  volume = if @is_fading() { @volume() - 1 } else { fade_samples }
  @samples_left -= 1
  if @samples_to_wait > 0 { @samples_to_wait -= 1 }

  // The next call starts afresh, with its own attack.
  if volume == 0 {
    @throat = Throat()
    return 0.0
  }

  sung = tone else return 0.0
  @throat.sample(sung) * F64(volume) / F64(fade_samples)
}

// The cans stand three to a row, and each is heard from its own side.
const right_shares = [0.35, 0.5, 0.65]

// A chorus that would be louder than this is turned down, and the volume then creeps back.
const loudest = 0.8

pub type Choir { singers: List<Singer>, recent_peak: F64 = loudest }
  claim @singers.size <= can_count and loudest <= @recent_peak <= 10_000.0

pub fn Choir.new(size: Size) -> Choir {
  require size <= can_count
  claim result.singers.size == size and result.is_silent_after(0)

  Choir { singers: List.filled(size, Singer {}) }
}

// Whether every voice will have ended in this many samples, if the choir hears nothing more.
spec fn Choir.is_silent_after(self, samples: Int) -> Bool {
  every singer in @singers { singer.samples_left <= samples }
}

pub fn Choir.hear(edit self, tones: [Tone?]) {
  require tones.size == @singers.size
  claim @singers.size == tones.size

  // Each voice takes up its own can's tone, or has 20 ms left at most.
  claim every at, singer in @singers {
    if tones[at] is none {
      singer.samples_left <= min(old @singers[at].samples_left, 960)
    } else {
      singer.samples_left == 12_000 and identical(singer.tone, tones[at])
    }
  }

  // No voice jumps in volume, or has its fade called off.
  claim every at, singer in @singers {
    was = old @singers[at]
    if was.volume() > 0 {
      singer.volume() == was.volume() and (singer.is_fading() or not was.is_fading())
    }
  }

  for at, tone in tones { @singers[at].hear(tone) }
}

// The block has a left sample and then a right one, in turn.
pub fn Choir.fill(edit self, edit block: [F32]) {
  spec frames = block.size / 2
  claim @singers.size == old @singers.size
  claim every at, singer in @singers {
    singer.samples_left == max(old @singers[at].samples_left - frames, 0)
  }

  // Once the last voice has ended, both channels are exactly zero.
  claim every at in 0..2 * frames {
    if (old self).is_silent_after(at / 2) { block[at] == 0.0 }
  }

  // Neither channel clips.
  claim every at in 0..2 * frames { block[at].abs() <= 0.81 }

  for frame in 0..block.size / 2 {
    (left, right) = @mix()
    block[2 * frame] = left
    block[2 * frame + 1] = right
  }
}

// The next sample of the left channel, and of the right.
fn Choir.mix(edit self) -> (F32, F32) {
  claim @singers.size == old @singers.size
  claim every at, singer in @singers {
    singer.samples_left == max(old @singers[at].samples_left - 1, 0)
  }

  claim if (old self).is_silent_after(0) { result.0 == 0.0 and result.1 == 0.0 }
  claim result.0.abs() <= 0.81 and result.1.abs() <= 0.81

  var left = 0.0, right = 0.0
  for at in 0..@singers.size {
    invariant left.abs() <= 200.0 * F64(at) and right.abs() <= 200.0 * F64(at)
    invariant if (old self).is_silent_after(0) { left == 0.0 and right == 0.0 }

    sample = @singers[at].sample()
    share = right_shares[at % right_shares.size]
    left += sample * (1.0 - share)
    right += sample * share
  }

  @recent_peak = max(max(left.abs(), right.abs()), max(@recent_peak * 0.99998, loudest))
  (F32(left * loudest / @recent_peak), F32(right * loudest / @recent_peak))
}
