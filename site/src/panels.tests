// The things that lie over the sea: which of them stop a press, and what they may cover.
import test_tabs { BoundingBox, BrowserTab, TestColor, css, wait }
import ./visit { look, open_sea }

with test_tabs

type Press = click | shift_click | touch

// Presses at a pixel of the window, and says whether the page was left just as it was.
fn is_ignored(tab: BrowserTab, press: Press, x: F64, y: F64) -> Bool {
  before = tab.screen()
  if press == :touch {
    tab.finger_down(css("body"), x, y)
    tab.finger_up()
  } else {
    tab.point_at(css("body"), x, y)
    if press == :shift_click { tab.key_down("shift") }
    tab.pointer_down()
    tab.pointer_up()
    if press == :shift_click { tab.key_up("shift") }
  }

  tab.screen() == before
}

// The middle of a box, and eight places around the largest oval that's two pixels inside it.
fn places_in(box: BoundingBox) -> List<(F64, F64)> {
  (across, down) = (box.width / 2.0, box.height / 2.0)
  List.filled_by(9, k => {
    (reach, angle) = (if k == 8 { 0.0 } else { 1.0 }, F64(k) * 0.7854)
    (
      box.x + across + (across - 2.0) * reach * angle.cos(),
      box.y + down + (down - 2.0) * reach * angle.sin(),
    )
  })
}

fn open_paused(width: Int, height: Int) -> BrowserTab {
  tab = open_sea()
  tab.resize(width, height)
  tab.press("p")
  tab
}

test "no kind of press on a panel that hides the sea changes a paused hunt, even at the panel's edge" {
  set_time_limit(5m)
  (width, height) = each((1280, 720), (320, 568), (568, 320))
  tab = open_paused(width, height)
  for key in ["t", "f", "h", "p"] { tab.press(key) }
  expect tab.is_visible("Play") and tab.attribute("Hunt it", "aria-pressed") == "true"

  // A browser gives a button any touch that comes close to it.
  button = tab.bounding_box("Hunt it")
  for panel in tab.bounding_boxes(css(".diary, .inset canvas, .causes")) {
    for (x, y) in places_in(panel) {
      if button.overlaps(BoundingBox { x: x - 12.0, y: y - 12.0, width: 24.0, height: 24.0 }) {
        continue
      }

      for press in Press.all { expect is_ignored(tab, press, x, y) }
    }
  }
}

test "the title, the hint, the inset's caption and the corners around its picture let a press through" {
  set_time_limit(5m)
  (width, height) = each((1280, 720), (320, 568), (568, 320))
  tab = open_paused(width, height)
  picture = tab.bounding_box(css(".inset canvas"))
  words = tab.bounding_boxes(css(".title, .hint, figcaption")).map(box => places_in(box)[8])
  for (x, y) in words + [(picture.x + 2.0, picture.y + 2.0)] {
    for press in [Press.click, :touch] {
      expect not is_ignored(tab, press, x, y) and tab.is_visible("Pause")
      tab.press("p")
    }
  }
}

// ## The followed squid is in clear water

const everything = ".diary, .inset > *, .causes, .tools, .trails, .moon, .toast"

fn is_in_clear_water(tab: BrowserTab, box: BoundingBox) -> Bool {
  window = tab.bounding_box(css(".sea"))
  box.x >= 0.0
    and box.x + box.width <= window.width
    and box.y >= 0.0
    and box.y + box.height <= window.height
    and not tab.bounding_boxes(css(everything)).any(cover => cover.overlaps(box))
}

// The first and last pixels of the ring's white along a line, if that crosses the ring twice.
fn crossings(from: Int, to: Int, color: fn(F64) -> TestColor) -> (F64, F64)? {
  var whites = List<F64>()
  for at in from..to {
    TestColor { r, g, b, .. } = color(F64(at))
    if r > 165 and (b - r).abs() < 20 and (g - r).abs() < 12 { whites.push(F64(at)) }
  }

  (first, last) = (try whites.first(), try whites.last())
  if 20.0 < last - first < 60.0 { (first, last) } else { none }
}

// The box around the followed squid's white ring on a phone. Pixels are slow to read, so this looks
// upward from the middle of the window, and mostly to the right, away from the card.
fn white_ring(tab: BrowserTab, width: Int, height: Int) -> BoundingBox {
  for rise in 0..height / 2 - 40 by 12 {
    (x, y) = (width / 2, height / 2 - rise)
    (left, right) =
      crossings(x - 60, x + 150, at => tab.color_at(css(".sea"), at, F64(y))) else continue
    middle = (left + right) / 2.0
    (top, bottom) =
      crossings(max(y - 60, 0), y + 60, at => tab.color_at(css(".sea"), middle, at)) else continue
    size = bottom - top + 2.0
    return BoundingBox { x: middle - size / 2.0, y: top - 1.0, width: size, height: size }
  }

  panic("there's no ring")
}

test "on a phone with trails off, the followed squid and all of its ring are in clear water" {
  set_time_limit(5m)
  (width, height) = each((667, 375), (568, 320), (320, 568), (390, 844), (844, 390))
  tab = open_sea()
  tab.resize(width, height)
  wait(300ms)
  tab.tap("Follow a squid")
  wait(2800ms)
  look(tab)
  expect is_in_clear_water(tab, white_ring(tab, width, height))
  expect not tab.overflows_horizontally(css(".diary"))
  tab.tap("Hunt it")
  expect tab.attribute("Hunt it", "aria-pressed") == "true"
}
