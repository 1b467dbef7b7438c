// Hears what the page really sends to the speakers. A script first runs `addMicrophone` on load.
import assert from "node:assert/strict"

// These are for `tab.until`. The first goes by what's drawn, and the second by what's heard.
export const isCalling = "!!document.querySelector('.sounding')"
export const isHeard = "loudest() > 0.05"
export const isSilent = `!${isCalling} && loudest() === 0`

// Returns what was heard during `steps`: its pitches, each side's peak, and its `overhang`, which is
// for how many seconds it went on after the last call that was drawn.
export async function listen(tab, steps) {
  await tab.evaluate("window.stopListening = startListening()")
  await steps()
  return tab.evaluate("stopListening()")
}

// Flips a can, and listens until its call has ended in exact silence.
export function listenToFlip(tab, name) {
  return listen(tab, async () => {
    await tab.mouseClick(`Flip ${name}`)
    await tab.until(isCalling)
    await tab.until(isSilent)
  })
}

// A call holds its top pitch for about half its length.
export function assertTopPitch({ pitches }, hertz, name) {
  const top = pitches.toSorted((a, b) => a - b)[Math.floor(0.7 * pitches.length)]
  assert(Math.abs(top / hertz - 1) < 0.03, `${name} should reach ${hertz} Hz, and played ${top}`)
}

// This runs in the page, and taps whatever is connected to the speakers. Its times are in seconds
// on the audio's own clock.
export function addMicrophone() {
  const size = 32768
  const connect = AudioNode.prototype.connect
  let context, analysers = []
  AudioNode.prototype.connect = function (target) {
    if (target instanceof AudioDestinationNode) {
      context = this.context
      const splitter = connect.call(this, new ChannelSplitterNode(context, { numberOfOutputs: 2 }))
      analysers = [0, 1].map(side =>
        connect.call(splitter, new AnalyserNode(context, { fftSize: size }), side))
    }
    return connect.call(this, target)
  }

  // The last two thirds of a second of the left channel (0) or the right (1).
  function recent(side) {
    const samples = new Float32Array(size)
    analysers[side]?.getFloatTimeDomainData(samples)
    return samples
  }

  const peak = samples => samples.reduce((most, sample) => Math.max(most, Math.abs(sample)), 0)
  window.loudest = () => Math.max(peak(recent(0)), peak(recent(1)))

  // How many times the recent sound has started again after 5 ms or more of exact silence.
  window.restarts = () => {
    let count = 0, last = Infinity
    recent(0).forEach((sample, at) => {
      if (sample === 0) return
      if (at - last > 0.005 * context.sampleRate) count += 1
      last = at
    })
    return count
  }

  // Goes by the shortest delay at which the sound best repeats itself, and gives NaN if it doesn't.
  function pitchOf(samples) {
    const span = samples.length / 2
    function likeness(delay) {
      let product = 0, power = 0
      for (let at = 0; at < span; at++) {
        product += samples[at] * samples[at + delay]
        power += samples[at] ** 2 + samples[at + delay] ** 2
      }
      return 2 * product / power
    }

    let delay = 1
    while (delay < span && likeness(delay) > 0) delay += 1
    while (delay < span && likeness(delay) < 0.85) delay += 1
    while (delay < span && likeness(delay + 1) > likeness(delay)) delay += 1
    return 1 < delay && delay < span ? context.sampleRate / delay : NaN
  }

  // The function that this returns stops listening, and says what was heard.
  window.startListening = () => {
    const clips = [], peaks = [0, 0]
    let lastHeard, lastSeen
    const timer = setInterval(() => {
      const sides = [recent(0), recent(1)]
      sides.forEach((samples, side) => peaks[side] = Math.max(peaks[side], peak(samples)))
      const end = sides[0].findLastIndex(sample => sample !== 0)
      if (end >= 0) lastHeard = context.currentTime - (size - end) / context.sampleRate
      if (end === size - 1) clips.push(sides[0].slice(-2048))
    }, 20)

    let wasSounding = false
    const watcher = new MutationObserver(() => {
      if (wasSounding) lastSeen = context.currentTime
      wasSounding = !!document.querySelector(".sounding")
    })
    watcher.observe(document.body, { subtree: true, attributeFilter: ["class"] })

    return () => {
      clearInterval(timer)
      watcher.disconnect()
      return { pitches: clips.map(pitchOf).filter(isFinite), peaks, overhang: lastHeard - lastSeen }
    }
  }
}
