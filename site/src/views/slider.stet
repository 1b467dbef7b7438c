// A slider that a finger can scroll the page from. The browser's own jumps to a finger as soon as
// it lands, so it's only heeded for the mouse and the keys.
import browser
import ../state/hands { tap_slack }

// This is the knob's width in Stet's look. Its middle stops half of that from each end.
const knob_pixels = 16.0

type Gesture = tapping | sliding | scrolling
data Finger { id: Int, x: F64, y: F64, gesture: Gesture }

// `on.lift` ends a finger's tap or slide, as `on.change` does for the mouse and the keys.
pub view Slider(setting: Int, lowest: Int, highest: Int, on.slide: Int, on.lift, ...input) {
  // The slider goes with the first finger that's on it, until the last has lifted.
  var finger: Finger? = none

  fn land(event: TouchEvent) {
    if @finger is not none { return }
    touch = event.target_touches[0]

    // A browser won't let a touch be canceled if the page is already moving.
    gesture: Gesture = if event.cancelable { :tapping } else { :scrolling }
    @finger = Finger { id: touch.identifier, x: touch.client_x, y: touch.client_y, gesture }
  }

  fn follow(event: TouchEvent) {
    edit first = @finger else return
    touch = event.target_touches.first_where(it => it.identifier == first.id) else return
    (across, down) = ((touch.client_x - first.x).abs(), (touch.client_y - first.y).abs())
    if first.gesture == :tapping and across.hypot(down) > tap_slack {
      first.gesture = if across > down and event.cancelable { :sliding } else { :scrolling }
    }

    if first.gesture != :sliding { return }
    event.prevent_default()
    slide_to(touch)
  }

  // The browser may start to scroll before the finger has gone far enough for `follow` to tell.
  fn yield_to_scroll() {
    if edit @finger is some(first) and first.gesture == :tapping { first.gesture = :scrolling }
  }

  fn lift(event: TouchEvent) {
    first = copy @finger else return
    if event.target_touches.is_empty() { @finger = none }
    touch = event.changed_touches.first_where(it => it.identifier == first.id) else return
    if first.gesture == :tapping and event.type == "touchend" { slide_to(touch) }
    if first.gesture != :scrolling { on.lift() }
  }

  fn slide_to(touch: Touch) {
    box = (touch.target.as<Element>() else return).get_bounding_client_rect()
    share = (touch.client_x - box.x - knob_pixels / 2.0) / (box.width - knob_pixels)
    wanted = (F64(lowest) + share * F64(highest - lowest)).round().to_int_clamped(lowest, highest)
    if wanted != setting { on.slide(wanted) }
  }

  fn put_knob_back(handle: EventHandle) {
    if browser.event_of(handle)?.target?.as<HTMLInputElement>() is some(field) {
      field.value = "{setting}"
    }
  }

  <input
    ...
    type="range"
    min={lowest}
    max={highest}
    value={setting}
    on.input={if @finger is none { on.slide(value) } else { put_knob_back(event.handle) }}
    on.touchstart={land(touches_of(event.handle))}
    on.touchmove={follow(touches_of(event.handle))}
    on.pointercancel={yield_to_scroll()}
    on.touchend={lift(touches_of(event.handle))}
    on.touchcancel={lift(touches_of(event.handle))}
  />
}

fn touches_of(handle: EventHandle) -> TouchEvent {
  browser.event_of(handle)?.as<TouchEvent>() else panic("a touch's event has touches")
}
