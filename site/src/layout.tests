import test_tabs { BoundingBox, css, open_tab, wait }
import ./helpers {
  NoAudio, Screen, desktop, open_on, open_with_notice_gone, record_a_tap, sideways_phone, titles,
  upright_phone,
}
import ./state/audio

with test_tabs, audio.AudioDevice = NoAudio {}

fn overlap(one: BoundingBox, other: BoundingBox) -> Bool {
  one.x < other.x + other.width
    and other.x < one.x + one.width
    and one.y < other.y + other.height
    and other.y < one.y + one.height
}

fn is_inside(box: BoundingBox, screen: Screen) -> Bool {
  0.0 <= box.x
    and box.x + box.width <= F64(screen.width)
    and 0.0 <= box.y
    and box.y + box.height <= F64(screen.height)
}

test "the shelf, its buttons, Record, Stop and Play are in view together, and notices keep clear" {
  set_time_limit(3m)
  screen = each(desktop, upright_phone, sideways_phone)
  tab = open_on(screen, frame_rate: 2)

  // Each of these leaves a notice that stays up.
  tab.set_storage_full(true)
  for _ in 0..5 { record_a_tap(tab) }
  expect tab.count(css("[data-kind=error]")) == 5 and not tab.overflows_horizontally(css("html"))
  boxes = tab.bounding_boxes(css(".frame, .shelf-controls :is(button, input), .transport button"))
  expect boxes.size == 10
  for at, box in boxes {
    expect is_inside(box, screen)
    expect not boxes[..at].any(other => overlap(box, other))
  }

  for target in [css("h1"), "Sound", "Stop", "Play"] {
    expect not overlap(tab.bounding_box(css(".toasts")), tab.bounding_box(target))
  }
}

test "Pause and the bar are in view with the shelf, and the bar is as tall as a thumb" {
  set_time_limit(3m)
  screen = each(desktop, upright_phone, sideways_phone)
  tab = open_on(screen, frame_rate: 2)
  tab.set_storage_full(true)
  for _ in 0..3 { record_a_tap(tab) }
  buttons = tab.bounding_boxes(css(".transport button"))
  tab.click("Play")
  expect tab.bounding_boxes(css(".transport button")) == buttons
  boxes = tab.bounding_boxes(css(".frame, .transport button, #time-bar"))
  expect boxes.size == 6
  for at, box in boxes {
    expect is_inside(box, screen)
    expect not boxes[..at].any(other => overlap(box, other))
  }

  bar = tab.bounding_box("Progress")
  expect bar.height >= 44.0 and bar.width >= 300.0
  expect not overlap(tab.bounding_box(css(".toasts")), bar)
}

test "the chart's label is clear of the curve, even the tallest" {
  set_time_limit(2m)
  tab = open_tab("/")
  tab.set_frame_rate(1)
  for (weight, leak, reed) in [(60, 30, 9), (200, 0, 40), (20, 0, 4)] {
    tab.type("Weight", "{weight}")
    tab.type("Leak", "{leak}")
    tab.type("Reed", "{reed}")
    wait(1s)
    label = tab.bounding_box(css(".need-label"))
    expect not tab.bounding_boxes(css(".airflow path.too-weak, .tube"))
      .any(it => overlap(it, label))
  }
}

test "zoomed far in, the shelf is in view and can be played, and so can Record, Stop and Save" {
  set_time_limit(3m)
  (width, height) = each((320, 256), (320, 200), (427, 267))
  screen = Screen { width, height }
  tab = open_with_notice_gone(screen)
  shelf = tab.bounding_box(css(".frame"))
  expect shelf.width >= 200.0 and is_inside(shelf, screen)
  tab.click("Record")
  tab.click("Flip Zorp")
  wait(2s)
  expect tab.attribute(css("#spot-3 .turning"), "transform") == "rotate(180.0)"
  tab.click("Stop")
  tab.click("Save")
  expect titles(tab) == ["Tune 1"] and tab.texts(css(".stall b")) == ["Zorp"]
  expect not tab.overflows_horizontally(css("html"))
}
