// Mixes the cans into stereo, and makes sure that each one stops when it should.
import ../rules/voice { Tone }
import ./throat { Throat }

// A reed that has stopped dies away in 20 ms, since cutting it off would click.
const fade_samples = 960

// If the page says nothing for a quarter of a second, as in a hidden tab, its weights have stopped.
const patience_samples = 12_000

type Singer { tone: Tone? = none, samples_left: Int = 0, throat: Throat = Throat() }
  claim 0 <= @samples_left <= patience_samples

fn Singer.hear(edit self, tone: Tone?) {
  claim if tone is none { @samples_left <= min(old @samples_left, 960) }
  claim if tone is not none { @samples_left > 0 and identical(@tone, tone) }

  if tone is none {
    @samples_left = min(@samples_left, fade_samples)
    return
  }

  // A call that has all but died away starts afresh, with its own attack.
  if @samples_left < fade_samples / 2 { @throat = Throat() }
  @tone = tone
  @samples_left = patience_samples
}

fn Singer.sample(edit self) -> F64 {
  claim @samples_left == max(old @samples_left - 1, 0)
  claim if old @samples_left == 0 { result == 0.0 }

  if @samples_left == 0 { return 0.0 }
  @samples_left -= 1
  sung = @tone else return 0.0
  @throat.sample(sung) * F64(min(@samples_left, fade_samples)) / F64(fade_samples)
}

// The cans stand three to a row, and each is heard from its own side.
const right_shares = [0.35, 0.5, 0.65]

// A chorus that would be louder than this is turned down, and the volume then creeps back.
const loudest = 0.8

pub type Choir { singers: List<Singer>, recent_peak: F64 = loudest }

pub fn Choir.new(size: Size) -> Choir { Choir { singers: List.filled(size, Singer {}) } }

pub fn Choir.hear(edit self, tones: [Tone?]) {
  for at, tone in tones { @singers[at].hear(tone) }
}

// The block has a left sample and then a right one, in turn.
pub fn Choir.fill(edit self, edit block: [F32]) {
  for frame in 0..block.size / 2 {
    var left = 0.0, right = 0.0
    for at in 0..@singers.size {
      sample = @singers[at].sample()
      share = right_shares[at % right_shares.size]
      left += sample * (1.0 - share)
      right += sample * share
    }

    @recent_peak = max(max(left.abs(), right.abs()), max(@recent_peak * 0.99998, loudest))
    block[2 * frame] = F32(left * loudest / @recent_peak)
    block[2 * frame + 1] = F32(right * loudest / @recent_peak)
  }
}
