// The progress bar of a tune that's playing, which can be dragged to any time in it.
import browser
import ../rules/works { ticks_per_second }
import ../state/play
import ./duration { seconds }

pub view TimeBar(ticks: Int, length: Int) {
  // The bar is held until the last of these lets go, and follows the latest.
  var pointers = List<Int>()

  fn press(event: PointerEvent) {
    if event.button != 0 { return }
    @pointers.push(event.id)
    play.hold_bar()
    follow(event)

    // Window.focus could scroll the bar out from under the finger.
    if document.get_element_by_id("time-bar") is some(bar) { bar.focus(prevent_scroll: true) }
  }

  fn follow(event: PointerEvent) {
    if @pointers.last() != event.id { return }
    play.go_to((F64(length) * event.x / event.width).round().to_int_clamped())
  }

  fn lift(pointer: Int) {
    @pointers.retain(other => other != pointer)
    if @pointers.is_empty() { play.release_bar() }
  }

  fn press_key(event: KeyEvent) {
    // With these held, an arrow is the browser's Back or Forward.
    if event.alt or event.meta { return }

    play.go_to(match event.key {
      "ArrowLeft" | "ArrowDown" => play.tune_ticks - ticks_per_second
      "ArrowRight" | "ArrowUp" => play.tune_ticks + ticks_per_second
      "Home" => 0
      "End" => length
      else => return
    })

    event.prevent_default()
  }

  // A button that's released in another window is never reported.
  task release_on_leaving {
    loop {
      await Window.wait_for(["blur"])
      @pointers.clear()
      play.release_bar()
    }
  }

  // A tap on the very end can bring a link's offer back under the finger, so it mustn't also click.
  // A long press mustn't open a menu, which would hide the pointer's release.
  <div
    id="time-bar"
    class="bar"
    role="slider"
    tabindex="0"
    aria-label="Progress"
    aria-valuemin="0"
    aria-valuemax={seconds(length)}
    aria-valuenow={seconds(ticks)}
    aria-valuetext="{seconds(ticks)} of {seconds(length)} seconds"
    on.pointerdown={press(event)}
    on.pointermove={follow(event)}
    on.pointerup={lift(event.id)}
    on.pointercancel={lift(event.id)}
    on.touchend.prevent={}
    on.contextmenu.prevent={}
    on.keydown={press_key(event)}
  >
    <progress aria-hidden="true" value={ticks} max={length}></progress>
    <div class="knob" style.left="{100.0 * F64(ticks) / F64(max(length, 1))}%"></div>
  </div>
}
