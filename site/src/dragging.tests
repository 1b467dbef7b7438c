import test_tabs { BrowserTab, css, wait }
import ./helpers { NoAudio, desktop, open_on }
import ./state/audio

with test_tabs, audio.AudioDevice = NoAudio {}

// A test points in the stage's own units, and this is how many of them there are to a pixel.
fn units_per_pixel(tab: BrowserTab) -> F64 {
  box = tab.bounding_box(css(".stage"))
  max(860.0 / box.width, 660.0 / box.height)
}

// Moves the pointer to this many pixels from the stage's center.
fn point(tab: BrowserTab, x: F64, y: F64) {
  pixel = units_per_pixel(tab)
  tab.point_at(css(".stage"), x * pixel, y * pixel)
}

fn dollys_angle(tab: BrowserTab) -> Text? { tab.attribute(css("#spot-2 .turning"), "transform") }

test "dragging tips a can without flipping it, and the next tap flips it" {
  set_time_limit(2m)
  tab = open_on(desktop)
  point(tab, 0.0, -140.0)
  tab.pointer_down()
  point(tab, 50.0, -140.0)
  wait(1s)
  tab.pointer_up()
  point(tab, 90.0, -140.0)
  wait(1s)
  expect dollys_angle(tab) == "rotate(65.0)"
  tab.click("Flip Dolly")
  wait(2s)
  expect dollys_angle(tab) == "rotate(180.0)"
}

test "a tap that wobbles a little still flips" {
  set_time_limit(2m)
  tab = open_on(desktop)
  point(tab, 0.0, -140.0)
  tab.pointer_down()
  point(tab, 3.0, -138.0)
  tab.pointer_up()
  wait(2s)
  expect dollys_angle(tab) == "rotate(180.0)"
}

test "two fingers tip two cans, and a canceled touch lets go of both" {
  set_time_limit(2m)
  tab = open_on(desktop)
  (stage, pixel) = (css(".stage"), units_per_pixel(tab))
  tab.finger_down(stage, -250.0, -140.0)
  tab.finger_down(stage, 0.0, -140.0, finger: 2)
  tab.finger_move(stage, -250.0 - 20.0 * pixel, -180.0)
  tab.finger_move(stage, 30.0 * pixel, -180.0, finger: 2)
  wait(1s)
  expect tab.attribute(css("#spot-1 .turning"), "transform") == "rotate(-26.0)"
  expect dollys_angle(tab) == "rotate(39.0)"
  seated = css(`.turning > [transform="translate(0 0.0)"]`)
  expect tab.count(seated) == 4
  tab.cancel_touch()
  wait(1s)
  expect tab.count(seated) == 6
}

test "dragging the woodwork turns the shelf with the pointer" {
  set_time_limit(2m)
  tab = open_on(desktop)
  point(tab, -120.0, 0.0)
  tab.pointer_down()
  point(tab, -120.0, -120.0)
  expect tab.value("Tilt") == "45"
  tab.pointer_up()
  point(tab, 0.0, -120.0)
  expect tab.value("Tilt") == "45"
}

test "leaving the tab in the middle of a drag lets go" {
  set_time_limit(2m)
  tab = open_on(desktop)
  point(tab, 0.0, -140.0)
  tab.pointer_down()
  point(tab, 50.0, -140.0)
  wait(1s)
  tab.hide()
  tab.show()
  point(tab, 90.0, -140.0)
  wait(1s)
  expect dollys_angle(tab) == "rotate(65.0)"
}

test "two cans that are tapped together both flip" {
  set_time_limit(2m)
  tab = open_on(desktop)
  tab.finger_down(css(".stage"), -250.0, -140.0)
  tab.finger_down(css(".stage"), 0.0, -140.0, finger: 2)
  tab.finger_up()
  tab.finger_up(finger: 2)
  wait(2s)
  expect tab.count(css(`.turning[transform="rotate(180.0)"]`)) == 2
}

type OtherFinger = absent | on_same_can | on_next_can | tipping_next_can | on_woodwork | on_wall

fn put_down(tab: BrowserTab, other: OtherFinger) {
  stage = css(".stage")
  match other {
    :absent => {}
    :on_same_can => tab.finger_down(stage, 40.0, -100.0, finger: 2)
    :on_next_can | :tipping_next_can => tab.finger_down(stage, 250.0, -140.0, finger: 2)
    :on_woodwork => tab.finger_down(stage, -120.0, 0.0, finger: 2)
    :on_wall => tab.finger_down(stage, 420.0, 0.0, finger: 2)
  }

  if other == :tipping_next_can { tab.finger_move(stage, 300.0, -140.0, finger: 2) }
}

test "a tap flips its can just once, whatever another finger is doing" {
  set_time_limit(3m)
  tab = open_on(desktop)
  var flips = 0
  for other in OtherFinger.all {
    for is_other_first in [true, false] {
      if is_other_first { put_down(tab, other) }
      tab.finger_down(css(".stage"), 0.0, -140.0)
      if not is_other_first { put_down(tab, other) }
      tab.finger_up()
      if other != :absent { tab.finger_up(finger: 2) }
      wait(1500ms)
      flips += 1
      expect (other, dollys_angle(tab)) == (other, some("rotate({180 * flips}.0)"))
    }
  }
}

test "a touch that's canceled, or a press that's left behind, flips nothing" {
  set_time_limit(2m)
  tab = open_on(desktop)
  tab.finger_down(css(".stage"), 0.0, -140.0)
  tab.cancel_touch()
  point(tab, 0.0, -140.0)
  tab.pointer_down()
  tab.hide()
  tab.show()
  tab.pointer_up()
  wait(2s)
  expect dollys_angle(tab) == "rotate(0.0)"
}

test "a click with no press, as from a screen reader, flips a can even after a drag" {
  set_time_limit(2m)
  tab = open_on(desktop)
  tab.finger_down(css(".stage"), 250.0, -140.0)
  tab.finger_move(css(".stage"), 300.0, -140.0)
  tab.finger_up()
  wait(1s)
  tab.fire_event("Flip Dolly", "click")
  wait(2s)
  expect dollys_angle(tab) == "rotate(180.0)"
}

test "two hands that turn the woodwork together don't turn it twice as far" {
  set_time_limit(2m)
  tab = open_on(desktop)
  tab.finger_down(css(".stage"), -390.0, 0.0)
  tab.finger_down(css(".stage"), 390.0, 0.0, finger: 2)
  tab.finger_move(css(".stage"), -260.0, -260.0)
  tab.finger_move(css(".stage"), 260.0, 260.0, finger: 2)
  expect tab.value("Tilt") == "45"
}

test "the shelf turns as far as the fingers on it do, however many there are" {
  set_time_limit(2m)
  (count, degrees) = (each(1..=3), each(30, -60))
  (tab, stage) = (open_on(desktop), css(".stage"))

  // A finger that holds a can has no say in the tilt.
  tab.finger_down(stage, 0.0, -140.0, finger: 4)
  places = [(-390.0, 0.0), (390.0, 0.0), (120.0, 0.0)][..count]
  for at, (x, y) in places { tab.finger_down(stage, x, y, finger: at + 1) }
  (sine, cosine) = (F64(degrees).to_radians().sin(), F64(degrees).to_radians().cos())
  for at, (x, y) in places {
    tab.finger_move(stage, x * cosine - y * sine, x * sine + y * cosine, finger: at + 1)
  }

  expect tab.value("Tilt") == "{degrees}"
}

test "a can stays with the first finger on it, when a second comes and goes" {
  set_time_limit(2m)
  tab = open_on(desktop)
  (stage, pixel) = (css(".stage"), units_per_pixel(tab))
  tab.finger_down(stage, 0.0, -140.0)
  tab.finger_move(stage, 20.0 * pixel, -140.0)
  tab.finger_down(stage, 0.0, -100.0, finger: 2)
  tab.finger_move(stage, -40.0, -100.0, finger: 2)
  tab.finger_up(finger: 2)
  tab.finger_move(stage, 50.0 * pixel, -140.0)
  wait(1s)
  expect dollys_angle(tab) == "rotate(65.0)"
}
