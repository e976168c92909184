// Fingers and the mouse: what they hold, and which panels stop a press.
import test_tabs { BoundingBox, becomes_true, css, wait }
import ./pixels { brightness, color_at, colors_across, has_green, is_hunter_green, look }
import ./visit {
  Press, hold_at, is_hunting, is_ignored, is_paused, laptop, open_paused, open_sea, point_at,
  press_at, small_phone, small_phone_on_side, to_pixels,
}

with test_tabs

test "one finger can hold a cloud while another leads the hunter" {
  set_time_limit(5m)
  tab = open_sea()
  hold_at(tab, :touch, to_pixels(95.0, -15.0), finger: 1)
  expect tab.texts(css(".hint")) == ["Now drag your hunter under the squid, and let go"]
  hold_at(tab, :touch, to_pixels(70.0, 40.0), finger: 2)
  wait(3s)
  look(tab)

  expect tab.texts(css(".hint")) == ["Turn on Trails to trace the mistakes"]
  expect brightness(color_at(tab, 100.0, -14.0)) < 450
  expect colors_across(tab, 68.5, 39.5, 7).any(is_hunter_green)
  expect not colors_across(tab, 94.5, 62.5, 7).any(is_hunter_green)
  expect tab.texts(css(".meals")) == ["0 caught"]

  tab.finger_up(finger: 2)
  expect becomes_true(15s, () => tab.texts(css(".meals")) == ["1 caught"])
}

test "a hunter that's still held doesn't strike when a second finger or a key lets go of it" {
  set_time_limit(5m)
  tab = open_sea()
  hold_at(tab, :touch, to_pixels(96.0, 60.0), finger: 1)
  if each(true, false) {
    hold_at(tab, :touch, to_pixels(97.0, 60.0), finger: 2)
    tab.finger_up(finger: 2)
  } else {
    tab.press("left")
  }

  wait(10s)
  expect tab.texts(css(".meals")) == ["0 caught"]

  // It has to wait for a squid that stays wrong for the whole of a stare.
  tab.finger_up(finger: 1)
  expect becomes_true(30s, () => tab.texts(css(".meals")) == ["1 caught"])
}

test "a touch that's interrupted lets go of the hunter" {
  set_time_limit(5m)
  tab = open_sea()
  hold_at(tab, :touch, to_pixels(96.0, 63.0), finger: 1)
  wait(10s)
  expect tab.texts(css(".meals")) == ["0 caught"]

  tab.cancel_touch()
  expect becomes_true(30s, () => tab.texts(css(".meals")) == ["1 caught"])
}

// ## Presses on the panels

// The middle of a box, and eight places around the largest oval that's two pixels inside it.
fn places_in(box: BoundingBox) -> List<(F64, F64)> {
  (across, down) = (box.width / 2.0, box.height / 2.0)
  List.filled_by(9, k => {
    (reach, angle) = (if k == 8 { 0.0 } else { 1.0 }, F64(k) * 0.7854)
    (
      box.x + across + (across - 2.0) * reach * angle.cos(),
      box.y + down + (down - 2.0) * reach * angle.sin(),
    )
  })
}

test "no kind of press on a panel that hides the sea changes a paused hunt, even at the panel's edge" {
  set_time_limit(20m)
  tab = open_paused(after: 0s, window: each(laptop, small_phone, small_phone_on_side))
  for key in ["t", "f", "h", "p"] { tab.press(key) }
  expect is_paused(tab) and is_hunting(tab)

  // A browser gives a button any touch that comes close to it.
  button = tab.bounding_box("Hunt it")
  for panel in tab.bounding_boxes(css(".diary, .inset canvas, .causes")) {
    for (x, y) in places_in(panel) {
      if button.overlaps(BoundingBox { x: x - 12.0, y: y - 12.0, width: 24.0, height: 24.0 }) {
        continue
      }

      for press in Press.all { expect is_ignored(tab, press, (x, y)) }
    }
  }
}

test "the title, the hint, the inset's caption and the corners around its picture let a press through" {
  set_time_limit(5m)
  tab = open_paused(after: 0s, window: each(laptop, small_phone, small_phone_on_side))
  picture = tab.bounding_box(css(".inset canvas"))
  words = tab.bounding_boxes(css(".title, .hint, figcaption")).map(box => places_in(box)[8])
  for (x, y) in words + [(picture.x + 2.0, picture.y + 2.0)] {
    for press in [Press.click, :touch] {
      expect not is_ignored(tab, press, (x, y)) and not is_paused(tab)
      tab.press("p")
    }
  }
}

test "a press on the title takes hold of my hunter, and the drag goes on over the inset and ends there" {
  set_time_limit(5m)
  tab = open_paused(after: 300ms)
  hold_at(tab, :click, (150.0, 640.0), on: "body")
  expect not is_paused(tab)
  point_at(tab, (1140.0, 580.0), on: "body")
  wait(2s)
  tab.pointer_up()
  tab.press("p")
  look(tab)
  expect any y in 572..588 by 4 { has_green(tab, 1125, y, 30) }

  tab.press("f")
  tab.press("h")
  expect is_hunting(tab)
}

test "a second click or tap on Follow the cause, once that has gone, changes nothing" {
  set_time_limit(5m)
  how = each(Press.click, :touch)
  tab = open_paused(after: 2s)
  tab.press("t")
  press_at(tab, :shift_click, (785.0, 560.0))
  expect tab.has_text(css(".origin"), "steps up")

  button = tab.bounding_box("Follow the cause")
  at = (button.x + button.width / 2.0, button.y + button.height / 2.0)
  press_at(tab, how, at, on: "body")
  card = tab.texts(css(".diary"))
  expect not tab.is_visible("Follow the cause") and not tab.has_text(css(".reach"), "none")

  press_at(tab, how, at, on: "body")
  expect is_paused(tab)
  wait(1s)
  expect tab.texts(css(".diary")) == card
}
