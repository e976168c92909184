// Where the panels are in each window, and that the followed squid is clear of them.
import test_tabs { BoundingBox, BrowserTab, TestColor, becomes_true, css, open_tab, wait }
import ../draw/camera { Lens }
import ../sea/sky { moon_at }
import ./pixels { look }
import ./twins { open_with_twin, tallest_trail }
import ./visit {
  is_hunting, is_paused, laptop, open_paused, open_sea, open_without_gpu, pixel_of, press_at,
}

with test_tabs

test "in any window from a small phone's up, the panels fit, and keep clear of each other and the moon" {
  set_time_limit(5m)

  // The controls are larger on a touch screen.
  tab = open_without_gpu(laptop, has_touch: each(false, true))
  if each(false, true) { tab.click("Follow a squid") }

  // These include the sizes on each side of the style sheet's limits.
  sizes = [320, 360, 430, 540, 541, 568, 667, 740, 860, 861, 1400]
  for width in sizes {
    for height in sizes {
      if max(width, height) >= 568 { expect_room(tab, width, height) }
    }
  }
}

fn expect_room(tab: BrowserTab, width: Int, height: Int) {
  tab.resize(width, height)
  panels = [".title", ".inset", ".tools", ".trails"].map(name => tab.bounding_box(css(name)))
  for k, panel in panels {
    expect panel.x >= 0.0 and panel.x + panel.width <= F64(width)
    expect panel.y >= 0.0 and panel.y + panel.height <= F64(height)
    expect not panels[..k].any(other => other.overlaps(panel))
  }

  // This step fails if something covers the middle of the moon.
  shown = Lens().camera(F32(width) / F32(height))
  moon = (moon_at - shown.top_left) / shown.size
  tab.point_at(css(".sea"), F64(moon.x) * F64(width), F64(moon.y) * F64(height))
}

test "on a phone that's on its side, the card is clear of the inset, and the moon of the controls" {
  set_time_limit(5m)
  tab = open_tab("/")
  tab.resize(667, 375)
  tab.click("Follow a squid")
  expect not tab.bounding_box(css(".diary")).overlaps(tab.bounding_box(css(".inset")))

  // Pointing fails if something covers that place.
  tab.resize(844, 390)
  tab.point_at(css(".sea"), 422.0, 37.0)
}

test "with trails on, the button, the table and the longer card fit any window, and cover nothing" {
  set_time_limit(5m)
  (tab, twin) = open_with_twin()
  tab.press("t")
  has_card = each(true, false)
  if has_card {
    press_at(tab, :shift_click, pixel_of(twin.swarm.squid[tallest_trail(twin).squid].at))
  }

  expect tab.is_visible("Follow the cause") == has_card

  // These include the sizes on each side of the style sheet's limits.
  for width in [320, 460, 461, 568, 860, 861, 899, 900, 1280] {
    for height in [320, 540, 541, 568, 599, 600, 720, 1000] {
      if max(width, height) >= 568 { expect_trails_room(tab, width, height, has_card) }
    }
  }
}

fn expect_trails_room(tab: BrowserTab, width: Int, height: Int, has_card: Bool) {
  tab.resize(width, height)
  names = [".title", ".inset", ".causes", ".tools", ".trails"]
  panels = names.map(name => tab.bounding_box(css(name)))
  for k, panel in panels {
    expect panel.x >= 0.0 and panel.x + panel.width <= F64(width)
    expect panel.y >= 0.0 and panel.y + panel.height <= F64(height)
    expect not panels[..k].any(other => other.overlaps(panel))
  }

  expect not tab.bounding_box(css(".moon")).overlaps(panels[4])
  expect not [".causes", ".causes table"].any(name => tab.overflows_horizontally(css(name)))
  if has_card {
    expect not tab.overflows_horizontally(css(".diary"))
    expect not tab.bounding_box("Hunt it").overlaps(tab.bounding_box("Follow the cause"))
    clear = tab.bounding_box(css(".clearing"))
    expect clear.width >= 50.0 and clear.height >= 150.0
    covers = tab.bounding_boxes(css(".diary, .causes, .tools, .trails, .inset > *"))
    expect not covers.any(cover => cover.overlaps(clear))
  } else if tab.is_visible(css(".hint")) {
    hint = tab.bounding_box(css(".hint"))
    expect not panels.any(panel => panel.overlaps(hint))
  }
}

test "both of the card's buttons can be pressed in a small window, and Follow the cause ends a hunt" {
  set_time_limit(5m)
  (width, height) = each((1280, 720), (320, 568), (568, 320))
  (tab, twin) = open_with_twin()
  tab.press("t")
  press_at(tab, :shift_click, pixel_of(twin.swarm.squid[tallest_trail(twin).squid].at))
  tab.resize(width, height)

  tab.click("Hunt it")
  tab.press("p")
  expect is_hunting(tab)
  expect_trails_room(tab, width, height, true)
  tab.click("Follow the cause")
  expect not is_hunting(tab) and is_paused(tab)

  // With trails off, the card's words are larger.
  tab.press("t")
  card = tab.bounding_box(css(".diary"))
  expect not tab.bounding_boxes(css(".tools, .trails, .moon, .inset"))
    .any(box => box.overlaps(card))
}

test "on a small phone the hint fits, and the message for an eaten squid leaves the table in sight" {
  set_time_limit(5m)
  tab = open_sea()
  wait(300ms)
  tab.press("t")
  tab.press("f")
  expect becomes_true(4s, () => tab.count(css(".toast")) == 1)
  for (width, height) in [(320, 568), (568, 320)] {
    tab.resize(width, height)
    message = tab.bounding_box(css(".toast"))
    expect message.x >= 0.0 and message.x + message.width <= F64(width)
    expect not tab.bounding_boxes(css(".causes, .trails, .inset canvas"))
      .any(box => box.overlaps(message))
  }

  tab.reload()
  tab.resize(320, 568)
  tab.press("a")
  tab.press("left")
  expect tab.bounding_box(css(".hint")).width < 320.0
}

// ## The followed squid is in clear water

const everything = ".diary, .inset > *, .causes, .tools, .trails, .moon, .toast"

fn is_in_clear_water(tab: BrowserTab, box: BoundingBox) -> Bool {
  window = tab.bounding_box(css(".sea"))
  box.x >= 0.0
    and box.x + box.width <= window.width
    and box.y >= 0.0
    and box.y + box.height <= window.height
    and not tab.bounding_boxes(css(everything)).any(cover => cover.overlaps(box))
}

// The first and last pixels of the ring's white along a line, if that crosses the ring twice.
fn crossings(from: Int, to: Int, color: fn(F64) -> TestColor) -> (F64, F64)? {
  var whites = List<F64>()
  for at in from..to {
    TestColor { r, g, b, .. } = color(F64(at))
    if r > 165 and (b - r).abs() < 20 and (g - r).abs() < 12 { whites.push(F64(at)) }
  }

  (first, last) = (try whites.first(), try whites.last())
  if 20.0 < last - first < 60.0 { (first, last) } else { none }
}

// The box around the followed squid's white ring on a phone. Pixels are slow to read, so this looks
// upward from the middle of the window, and mostly to the right, away from the card.
fn white_ring(tab: BrowserTab, width: Int, height: Int) -> BoundingBox {
  for rise in 0..height / 2 - 40 by 12 {
    (x, y) = (width / 2, height / 2 - rise)
    (left, right) =
      crossings(x - 60, x + 150, at => tab.color_at(css(".sea"), at, F64(y))) else continue
    middle = (left + right) / 2.0
    (top, bottom) =
      crossings(max(y - 60, 0), y + 60, at => tab.color_at(css(".sea"), middle, at)) else continue
    size = bottom - top + 2.0
    return BoundingBox { x: middle - size / 2.0, y: top - 1.0, width: size, height: size }
  }

  panic("there's no ring")
}

test "on a phone with trails off, the followed squid and all of its ring are in clear water" {
  set_time_limit(5m)
  (width, height) = each((667, 375), (568, 320), (320, 568), (390, 844), (844, 390))
  tab = open_sea(window: (width, height))
  wait(300ms)
  tab.tap("Follow a squid")
  wait(2800ms)
  look(tab)
  expect is_in_clear_water(tab, white_ring(tab, width, height))
  expect not tab.overflows_horizontally(css(".diary"))
  tab.tap("Hunt it")
  expect is_hunting(tab)
}

// The view keeps the ring in the clearing, which draw/camera.tests tries.
fn expect_clearing(tab: BrowserTab, width: Int, height: Int) {
  tab.resize(width, height)
  clearing = tab.bounding_box(css(".clearing"))
  expect is_in_clear_water(tab, clearing)

  // With trails on the view widens to fit. Without them, it's at least 19 units by 29.
  if tab.count(css(".causes")) == 0 {
    ring = 2.5 * min(F64(width) / 19.0, F64(height) / 29.0) + 4.0
    expect min(clearing.width, clearing.height) >= ring
  }
}

test "in any window, with trails on or off, nothing covers the clearing, and it has room for the ring" {
  set_time_limit(5m)
  tab = open_paused(after: 2s)
  if each(false, true) { tab.press("t") }

  // This squid's verdict is the longest kind, which makes its card taller.
  press_at(tab, :shift_click, (785.0, 560.0))
  expect tab.has_text(css(".verdict"), "it's copying what's above it")

  // These include the sizes on each side of the style sheet's limits.
  for width in [320, 460, 568, 860, 861, 899, 900, 2560] {
    for height in [320, 540, 541, 568, 599, 600, 1400] {
      if max(width, height) >= 568 { expect_clearing(tab, width, height) }
    }
  }
}

test "the message for an eaten squid doesn't cover the next one that's followed" {
  set_time_limit(5m)
  tab = open_sea()
  wait(300ms)
  tab.press("t")
  tab.press("f")
  expect becomes_true(4s, () => tab.count(css(".toast")) == 1)
  tab.press("f")
  for _ in 0..2 {
    tab.press("t")
    for (width, height) in [
      (320, 568), (568, 320), (667, 375), (768, 1024), (900, 600), (1280, 720),
    ] {
      expect_clearing(tab, width, height)
    }
  }

  expect tab.is_visible(css(".toast"))
}
