// The things that lie over the sea: which of them stop a press, and what they may cover.
import test_tabs { BoundingBox, BrowserTab, TestColor, becomes_true, css, wait }
import ./pixels { look }
import ./visit {
  Press, is_hunting, is_ignored, is_paused, laptop, open_paused, open_sea, press_at, small_phone,
  small_phone_on_side,
}

with test_tabs

// The middle of a box, and eight places around the largest oval that's two pixels inside it.
fn places_in(box: BoundingBox) -> List<(F64, F64)> {
  (across, down) = (box.width / 2.0, box.height / 2.0)
  List.filled_by(9, k => {
    (reach, angle) = (if k == 8 { 0.0 } else { 1.0 }, F64(k) * 0.7854)
    (
      box.x + across + (across - 2.0) * reach * angle.cos(),
      box.y + down + (down - 2.0) * reach * angle.sin(),
    )
  })
}

test "no kind of press on a panel that hides the sea changes a paused hunt, even at the panel's edge" {
  set_time_limit(5m)
  tab = open_paused(after: 0s, window: each(laptop, small_phone, small_phone_on_side))
  for key in ["t", "f", "h", "p"] { tab.press(key) }
  expect is_paused(tab) and is_hunting(tab)

  // A browser gives a button any touch that comes close to it.
  button = tab.bounding_box("Hunt it")
  for panel in tab.bounding_boxes(css(".diary, .inset canvas, .causes")) {
    for (x, y) in places_in(panel) {
      if button.overlaps(BoundingBox { x: x - 12.0, y: y - 12.0, width: 24.0, height: 24.0 }) {
        continue
      }

      for press in Press.all { expect is_ignored(tab, press, (x, y)) }
    }
  }
}

test "the title, the hint, the inset's caption and the corners around its picture let a press through" {
  set_time_limit(5m)
  tab = open_paused(after: 0s, window: each(laptop, small_phone, small_phone_on_side))
  picture = tab.bounding_box(css(".inset canvas"))
  words = tab.bounding_boxes(css(".title, .hint, figcaption")).map(box => places_in(box)[8])
  for (x, y) in words + [(picture.x + 2.0, picture.y + 2.0)] {
    for press in [Press.click, :touch] {
      expect not is_ignored(tab, press, (x, y)) and not is_paused(tab)
      tab.press("p")
    }
  }
}

// ## The followed squid is in clear water

const everything = ".diary, .inset > *, .causes, .tools, .trails, .moon, .toast"

fn is_in_clear_water(tab: BrowserTab, box: BoundingBox) -> Bool {
  window = tab.bounding_box(css(".sea"))
  box.x >= 0.0
    and box.x + box.width <= window.width
    and box.y >= 0.0
    and box.y + box.height <= window.height
    and not tab.bounding_boxes(css(everything)).any(cover => cover.overlaps(box))
}

// The first and last pixels of the ring's white along a line, if that crosses the ring twice.
fn crossings(from: Int, to: Int, color: fn(F64) -> TestColor) -> (F64, F64)? {
  var whites = List<F64>()
  for at in from..to {
    TestColor { r, g, b, .. } = color(F64(at))
    if r > 165 and (b - r).abs() < 20 and (g - r).abs() < 12 { whites.push(F64(at)) }
  }

  (first, last) = (try whites.first(), try whites.last())
  if 20.0 < last - first < 60.0 { (first, last) } else { none }
}

// The box around the followed squid's white ring on a phone. Pixels are slow to read, so this looks
// upward from the middle of the window, and mostly to the right, away from the card.
fn white_ring(tab: BrowserTab, width: Int, height: Int) -> BoundingBox {
  for rise in 0..height / 2 - 40 by 12 {
    (x, y) = (width / 2, height / 2 - rise)
    (left, right) =
      crossings(x - 60, x + 150, at => tab.color_at(css(".sea"), at, F64(y))) else continue
    middle = (left + right) / 2.0
    (top, bottom) =
      crossings(max(y - 60, 0), y + 60, at => tab.color_at(css(".sea"), middle, at)) else continue
    size = bottom - top + 2.0
    return BoundingBox { x: middle - size / 2.0, y: top - 1.0, width: size, height: size }
  }

  panic("there's no ring")
}

test "on a phone with trails off, the followed squid and all of its ring are in clear water" {
  set_time_limit(5m)
  (width, height) = each((667, 375), (568, 320), (320, 568), (390, 844), (844, 390))
  tab = open_sea(window: (width, height))
  wait(300ms)
  tab.tap("Follow a squid")
  wait(2800ms)
  look(tab)
  expect is_in_clear_water(tab, white_ring(tab, width, height))
  expect not tab.overflows_horizontally(css(".diary"))
  tab.tap("Hunt it")
  expect is_hunting(tab)
}

// The view keeps the ring in the clearing, which draw/camera.tests tries.
fn expect_clearing(tab: BrowserTab, width: Int, height: Int) {
  tab.resize(width, height)
  clearing = tab.bounding_box(css(".clearing"))
  expect is_in_clear_water(tab, clearing)

  // With trails on the view widens to fit. Without them, it's at least 19 units by 29.
  if tab.count(css(".causes")) == 0 {
    ring = 2.5 * min(F64(width) / 19.0, F64(height) / 29.0) + 4.0
    expect min(clearing.width, clearing.height) >= ring
  }
}

test "in any window, with trails on or off, nothing covers the clearing, and it has room for the ring" {
  set_time_limit(5m)
  tab = open_paused(after: 2s)
  if each(false, true) { tab.press("t") }

  // This squid's verdict is the longest kind, which makes its card taller.
  press_at(tab, :shift_click, (785.0, 560.0))
  expect tab.has_text(css(".verdict"), "it's copying what's above it")

  // These include the sizes on each side of the style sheet's limits.
  for width in [320, 460, 568, 860, 861, 899, 900, 2560] {
    for height in [320, 540, 541, 568, 599, 600, 1400] {
      if max(width, height) >= 568 { expect_clearing(tab, width, height) }
    }
  }
}

test "the message for an eaten squid doesn't cover the next one that's followed" {
  set_time_limit(5m)
  tab = open_sea()
  wait(300ms)
  tab.press("t")
  tab.press("f")
  expect becomes_true(4s, () => tab.count(css(".toast")) == 1)
  tab.press("f")
  for _ in 0..2 {
    tab.press("t")
    for (width, height) in [
      (320, 568), (568, 320), (667, 375), (768, 1024), (900, 600), (1280, 720),
    ] {
      expect_clearing(tab, width, height)
    }
  }

  expect tab.is_visible(css(".toast"))
}
