import browser
import ./state/speaker { AudioDevice }

// With this, a page test needs no real browser. test/listen.mjs checks the sound itself.
pub data NoAudio {}

pub NoAudio is AudioDevice {
  fn open(self) -> AudioContext? { none }
}
