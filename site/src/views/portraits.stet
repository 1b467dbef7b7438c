// The cans' pictures in a row of a long list. Every shape in the page slows each frame, even if
// it's scrolled away, so these are only drawn while they're on the screen or close to it.
import browser
import ../rules/design { Design }
import ./cutaway { Portrait }

// This is a port so that a test can do without layout, and so without a real browser.
pub port Viewport {
  can_be_watched() -> Bool
}

pub data WebViewport {}

pub WebViewport is Viewport {
  fn can_be_watched(self) -> Bool { window.supports("IntersectionObserver") }
}

const close_by = "200px"

pub view Portraits(designs: [Design]) {
  var is_far_off = false

  fn watch(box: Element) {
    if not Viewport.can_be_watched() { return }
    IntersectionObserver(
      changes => @is_far_off = changes.last()?.is_intersecting == false,
      root_margin: close_by,
      scroll_margin: close_by,
    ).observe(box)
  }

  <span class="portraits" on.mount={watch(element)}>
    if not @is_far_off {
      for at, can in designs key at { <Portrait parts={can.parts}/> }
    }
  </span>
}

// A tune's cans, with their names.
pub view Cast(designs: [Design]) {
  <div class="cast">
    <Portraits designs={designs}/>
    <small>{designs.map(it => it.title()).join(", ")}</small>
  </div>
}
