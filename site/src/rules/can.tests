const cow = Parts { weight: 120, leak: 10, reed: 32, opening: :round }

// Lets the can move, and counts how many times its reed starts.
fn calls(edit can: Can, seconds: F64 = 8.0, tilt: F64 = 0.0) -> ignorable Int {
  var count = 0
  for _ in 0..(seconds * 250.0).to_int_clamped() {
    was_silent = can.tone is none
    can.tick(cow, tilt)
    if was_silent and can.tone is not none { count += 1 }
  }

  count
}

test "a can that's left alone says nothing" {
  var can = Can()
  expect calls(edit can) == 0 and can.is_at_rest()
}

test "each flip gives one call" {
  var can = Can()
  can.flip(0.0)
  expect calls(edit can) == 1 and can.works.place == travel and can.is_at_rest()
  can.flip(0.0)
  expect calls(edit can) == 1 and can.works.place == 0
}

test "a flip gives a call at any tilt of the shelf" {
  tilt = each(-180.0, -120.0, -90.0, -30.0, 85.0, 90.0, 95.0, 135.0)
  var can = Can()
  calls(edit can, tilt: tilt)
  can.flip(tilt)
  expect calls(edit can, tilt: tilt) >= 1
}

test "shaking gives a stutter, even on its side" {
  tilt = each(0.0, 90.0)
  var can = Can()
  can.mount.shake()
  expect calls(edit can, tilt: tilt) >= 6 and can.is_at_rest()
}

test "a roll calls at each half turn, and ends standing" {
  var can = Can()
  can.mount.roll()
  expect calls(edit can) == 6 and can.mount.turn.value == 6.0 * 180.0
}

test "a can that's tipped only a little past level sinks in silence" {
  var can = Can()
  can.mount.grab()
  can.mount.drag(0.0, 110.0, 0.0)
  expect calls(edit can, seconds: 1.0) == 0 and can.works.speed > 0
  can.mount.release()
  expect calls(edit can) == 0 and can.mount.turn.value == 110.0
}

test "a flick sends a can rolling the same way" {
  var can = Can()
  can.mount.grab()
  can.mount.drag(0.0, -80.0, 0.0)
  calls(edit can, seconds: 0.04)
  can.mount.release()
  expect calls(edit can, seconds: 12.0) > 2 and can.mount.turn.value < -360.0
}

test "jiggling a can by hand stutters too" {
  var can = Can(), count = 0
  can.mount.grab()
  for stroke in 0..8 {
    can.mount.drag(0.0, 0.0, if stroke % 2 == 0 { 30.0 } else { -30.0 })
    count += calls(edit can, seconds: 0.15)
  }

  expect count >= 4
}

type Handling = flip | shake | roll | grab | drag(i16, i8) | release

test "however it's handled, a can that's then stood up goes quiet" (steps: List<(Handling, u8)>) {
  var can = Can()
  for (step, pause) in steps {
    match step {
      :flip => can.flip(0.0)
      :shake => can.mount.shake()
      :roll => can.mount.roll()
      :grab => can.mount.grab()
      :drag(turned, lifted) => can.mount.drag(0.0, F64(turned), F64(lifted))
      :release => can.mount.release()
    }

    calls(edit can, seconds: F64(pause) / 1000.0)
  }

  can.flip(0.0)
  calls(edit can, seconds: 4.0)
  expect can.is_at_rest() and can.tone is none
}

// The longest thing that the can is seen to say.
fn saying(edit can: Can, parts: Parts) -> Text {
  var longest = ""
  for _ in 0..2000 {
    can.tick(parts, 0.0)
    if can.speech.spelling().size > longest.size { longest = can.speech.spelling() }
  }

  longest
}

test "a flip is spelled as one long call, and a shake as a stutter" {
  var can = Can()
  can.flip(0.0)

  // This reed sounds for about 430 ticks, which is seven letters and the vowel's last.
  expect saying(edit can, cow) == "Moooooooo"
  can.mount.shake()
  expect saying(edit can, cow) == "Mo-mo-mo-mo-mo-mo"
  can.flip(0.0)
  expect saying(edit can, Parts { weight: 150, leak: 40, reed: 17, opening: :wide }) == "Baaaah"
  expect can.speech.spelling() == ""
}

test "a visitor says its greeting backward on the way back" {
  visitor = Parts { weight: 200, leak: 50, reed: 5, opening: :slit }
  var can = Can()
  can.flip(0.0)
  expect saying(edit can, visitor) == "Ze-ble-ne-ve-kle-re"
  can.flip(0.0)
  expect saying(edit can, visitor) == "Re-kle-ve-ne-ble-ze"
}
