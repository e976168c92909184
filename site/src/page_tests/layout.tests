// Where the panels are in each window, and that the followed squid is clear of them.
import test_tabs { BoundingBox, BrowserTab, TestColor, becomes_true, css, open_tab, wait }
import ../draw/camera { Lens }
import ../sea/sky { moon_at }
import ./pixels { look }
import ./twins { open_with_twin, tallest_trail }
import ./visit {
  is_following, is_hunting, is_paused, laptop, open_paused, open_sea, open_without_gpu, pixel_of,
  point_at, press_at, small_phone, small_phone_on_side, usual,
}

with test_tabs

// These have the sizes on each side of the style sheet's limits, and those of some real screens.
const widths = [
  320, 360, 430, 460, 461, 540, 541, 568, 667, 740, 860, 861, 899, 900, 1280, 1400, 2560,
]

const heights = [320, 360, 430, 540, 541, 568, 599, 600, 667, 720, 740, 860, 861, 1000, 1400]

fn expect_layout_in_any_window(tab: BrowserTab) {
  for width in widths {
    for height in heights {
      if max(width, height) >= 568 { expect_layout(tab, (width, height)) }
    }
  }
}

// Resizes the window, and checks whichever panels the page has.
fn expect_layout(tab: BrowserTab, window: (Int, Int)) {
  tab.resize(window.0, window.1)
  (has_card, has_table) = (is_following(tab), tab.count(css(".causes")) == 1)
  panels = tab.bounding_boxes(css(".title, .diary, .inset, .causes, .tools, .trails"))
  expect panels.size == (if has_table { 5 } else { 4 })
  expect panels.all(panel => fits(panel, window)) and are_apart(panels)

  if has_table {
    expect are_apart([tab.bounding_box(css(".moon")), tab.bounding_box(css(".trails"))])
    expect not tab.overflows_horizontally(css(".causes, .causes table, .diary"))
    if tab.is_visible(css(".hint")) { expect are_apart(panels + [tab.bounding_box(css(".hint"))]) }
  } else {
    point_at_moon(tab, window)
  }

  if has_card {
    buttons = tab.bounding_boxes(css(".diary button"))
    expect buttons.size == tab.count(css(".diary button")) and are_apart(buttons)

    // The view keeps the ring in the clearing, which draw/camera.tests tries.
    clearing = tab.bounding_box(css(".clearing"))
    (width, height) = if has_table { (50.0, 150.0) } else { room_for_ring(window) }
    expect is_in_clear_water(tab, clearing, window)
    expect clearing.width >= width and clearing.height >= height
  }
}

fn fits(box: BoundingBox, window: (Int, Int)) -> Bool {
  box.x >= 0.0
    and box.x + box.width <= F64(window.0)
    and box.y >= 0.0
    and box.y + box.height <= F64(window.1)
}

fn are_apart(boxes: [BoundingBox]) -> Bool {
  every k, box in boxes { not boxes[..k].any(other => other.overlaps(box)) }
}

fn is_in_clear_water(tab: BrowserTab, box: BoundingBox, window: (Int, Int)) -> Bool {
  covers = tab.bounding_boxes(css(".diary, .inset > *, .causes, .tools, .trails, .moon, .toast"))
  fits(box, window) and not covers.any(cover => cover.overlaps(box))
}

// This fails if something covers the middle of the moon.
fn point_at_moon(tab: BrowserTab, window: (Int, Int)) {
  shown = Lens().camera(F32(window.0) / F32(window.1))
  moon = (moon_at - shown.top_left) / shown.size
  point_at(tab, (F64(moon.x) * F64(window.0), F64(moon.y) * F64(window.1)))
}

// With trails off the view doesn't widen to fit, but it's at least 19 units by 29.
fn room_for_ring(window: (Int, Int)) -> (F64, F64) {
  across = 2.5 * min(F64(window.0) / 19.0, F64(window.1) / 29.0) + 4.0
  (across, across)
}

// ## In any window from a small phone's up

test "in any window from a small phone's up, the panels fit, and keep clear of each other and the moon" {
  set_time_limit(20m)

  // The controls are larger on a touch screen.
  tab = open_without_gpu(laptop, has_touch: each(false, true))
  if each(false, true) { tab.click("Follow a squid") }
  expect_layout_in_any_window(tab)
}

test "in any window the table and the tallest card fit too, and the clearing is left clear" {
  set_time_limit(20m)
  (shows_trails, has_card) = each((true, false), (true, true), (false, true))
  tab = open_paused(after: 2s)
  if shows_trails { tab.press("t") }
  if has_card {
    // This squid's verdict is the longest kind, which makes its card taller.
    press_at(tab, :shift_click, (785.0, 560.0))
    expect tab.has_text(css(".verdict"), "it's copying what's above it")
  }

  expect tab.is_visible("Follow the cause") == (shows_trails and has_card)
  expect_layout_in_any_window(tab)
}

// ## On a phone

test "on a phone that's on its side, the card is clear of the inset, and the moon of the controls" {
  set_time_limit(5m)
  tab = open_tab("/")
  tab.resize(667, 375)
  tab.click("Follow a squid")
  expect not tab.bounding_box(css(".diary")).overlaps(tab.bounding_box(css(".inset")))

  // Pointing fails if something covers that place.
  tab.resize(844, 390)
  point_at(tab, (422.0, 37.0))
}

test "both of the card's buttons can be pressed in a small window, and Follow the cause ends a hunt" {
  set_time_limit(5m)
  window = each(laptop, small_phone, small_phone_on_side)
  (tab, twin) = open_with_twin()
  tab.press("t")
  press_at(tab, :shift_click, pixel_of(twin.swarm.squid[tallest_trail(twin).squid].at))
  tab.resize(window.0, window.1)

  tab.click("Hunt it")
  tab.press("p")
  expect is_hunting(tab)
  expect_layout(tab, window)
  tab.click("Follow the cause")
  expect not is_hunting(tab) and is_paused(tab)

  // With trails off, the card's words are larger.
  tab.press("t")
  card = tab.bounding_box(css(".diary"))
  expect not tab.bounding_boxes(css(".tools, .trails, .moon, .inset"))
    .any(box => box.overlaps(card))
}

// The first and last pixels of the ring's white along a line, if that crosses the ring twice.
fn crossings(from: Int, to: Int, color: fn(F64) -> TestColor) -> (F64, F64)? {
  var whites = List<F64>()
  for at in from..to {
    TestColor { r, g, b, .. } = color(F64(at))
    if r > 165 and (b - r).abs() < 20 and (g - r).abs() < 12 { whites.push(F64(at)) }
  }

  (first, last) = (try whites.first(), try whites.last())
  if 20.0 < last - first < 60.0 { (first, last) } else { none }
}

// The box around the followed squid's white ring on a phone. Pixels are slow to read, so this looks
// upward from the middle of the window, and mostly to the right, away from the card.
fn white_ring(tab: BrowserTab, width: Int, height: Int) -> BoundingBox {
  for rise in 0..height / 2 - 40 by 12 {
    (x, y) = (width / 2, height / 2 - rise)
    (left, right) =
      crossings(x - 60, x + 150, at => tab.color_at(css(".sea"), at, F64(y))) else continue
    middle = (left + right) / 2.0
    (top, bottom) =
      crossings(max(y - 60, 0), y + 60, at => tab.color_at(css(".sea"), middle, at)) else continue
    size = bottom - top + 2.0
    return BoundingBox { x: middle - size / 2.0, y: top - 1.0, width: size, height: size }
  }

  panic("there's no ring")
}

test "on a phone with trails off, the followed squid and all of its ring are in clear water" {
  set_time_limit(5m)
  (width, height) = each((667, 375), (568, 320), (320, 568), (390, 844), (844, 390))
  tab = open_sea(window: (width, height))
  wait(300ms)
  tab.tap("Follow a squid")
  wait(2800ms)
  look(tab)
  expect is_in_clear_water(tab, white_ring(tab, width, height), (width, height))
  expect not tab.overflows_horizontally(css(".diary"))
  tab.tap("Hunt it")
  expect is_hunting(tab)
}

// ## The message for an eaten squid

// Follows my hunter's first target, with trails on, until it has just been eaten.
fn open_with_message(window: (Int, Int) = usual) -> BrowserTab {
  tab = open_sea(window)
  wait(300ms)
  tab.press("t")
  tab.press("f")
  expect becomes_true(4s, () => tab.count(css(".toast")) == 1)
  tab
}

test "on a small phone the hint fits, and the message for an eaten squid leaves the table in sight" {
  set_time_limit(5m)
  tab = open_with_message()
  for (width, height) in [(320, 568), (568, 320)] {
    tab.resize(width, height)
    message = tab.bounding_box(css(".toast"))
    expect message.x >= 0.0 and message.x + message.width <= F64(width)
    expect not tab.bounding_boxes(css(".causes, .trails, .inset canvas"))
      .any(box => box.overlaps(message))
  }

  tab.reload()
  tab.resize(320, 568)
  tab.press("a")
  tab.press("left")
  expect tab.bounding_box(css(".hint")).width < 320.0
}

test "the message for an eaten squid doesn't cover the next one that's followed" {
  set_time_limit(5m)
  tab = open_with_message()
  tab.press("f")
  for _ in 0..2 {
    tab.press("t")
    for window in [(320, 568), (568, 320), (667, 375), (768, 1024), (900, 600), (1280, 720)] {
      expect_layout(tab, window)
    }
  }

  expect tab.is_visible(css(".toast"))
}

test "in a window under 900 by 600, the message is hidden for just as long as a card is open" {
  set_time_limit(10m)
  (window, has_room) = each(((899, 600), false), ((900, 599), false), ((900, 600), true))
  tab = open_with_message(window)
  expect tab.is_visible(css(".toast"))
  tab.press("f")
  expect is_following(tab) and tab.is_visible(css(".toast")) == has_room
  wait(1s)
  expect is_following(tab) and tab.is_visible(css(".toast")) == has_room

  tab.press("f")
  expect not is_following(tab) and tab.is_visible(css(".toast"))
}
