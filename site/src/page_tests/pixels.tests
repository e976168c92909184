// Helpers for the page's tests, which read what its two canvases show.
import test_tabs { BrowserTab, TestColor, css, wait }
import ./visit { to_pixels }

// Draws two frames, which takes a fifth of a second of the sea's time.
pub fn look(tab: BrowserTab) {
  tab.set_gpu_drawing(true)
  wait(200ms)
  tab.set_gpu_drawing(false)
}

// The color at a place in the sea's own units.
pub fn color_at(tab: BrowserTab, x: F64, y: F64) -> TestColor {
  (left, top) = to_pixels(x, y)
  tab.color_at(css(".sea"), left, top)
}

pub fn brightness(color: TestColor) -> Int { color.r + color.g + color.b }

// The colors at `count` places in a line, half a unit apart.
pub fn colors_across(tab: BrowserTab, x: F64, y: F64, count: Size) -> List<TestColor> {
  List.filled_by(count, k => color_at(tab, x + F64(k) * 0.5, y))
}

// The water's own color near a place. The median leaves out any speck that's passing.
pub fn water_at(tab: BrowserTab, x: F64, y: F64) -> TestColor {
  colors_across(tab, x - 1.0, y, 5).sorted_by(brightness)[2]
}

// Open water is never as green as this below the shallows.
pub fn is_hidden_squid(color: TestColor) -> Bool { color.g > 110 and color.b > color.r + 40 }

pub fn is_plankton(color: TestColor) -> Bool { color.g > color.b + 3 and color.g > color.r + 30 }

// The green of a hunter's eyes, and of the ring around its target.
pub fn is_hunter_green(color: TestColor) -> Bool {
  color.g > 150 and color.g > color.b + 30 and color.g > color.r + 20
}

// The colors along a line across the inset. `down` is a share of its height.
pub fn inset_colors(tab: BrowserTab, down: F64) -> List<TestColor> {
  size = tab.bounding_box(css(".inset canvas")).width
  List.filled_by(
    40,
    k => tab.color_at(css(".inset canvas"), size * (0.15 + F64(k) * 0.0175), size * down),
  )
}

// The colors along the first row of the inset's pixels that has some of its ring, of every eighth.
pub fn across_inset_ring(tab: BrowserTab) -> List<TestColor> {
  size = tab.bounding_box(css(".inset canvas")).width.to_int_clamped(0, 340)
  for y in 4..size by 8 {
    row = List.filled_by(size, x => tab.color_at(css(".inset canvas"), F64(x), F64(y)))
    if row.any(is_hunter_green) { return row }
  }

  panic("there's no ring")
}

// The middle of the green ring that's around this pixel of a canvas, if there is one.
pub fn ring_middle(tab: BrowserTab, canvas: Str, x: F64, y: F64) -> (F64, F64)? {
  across = try middle_of_green(step => tab.color_at(css(canvas), x + step, y))
  down = try middle_of_green(step => tab.color_at(css(canvas), x + across, y + step))
  (x + across, y + down)
}

// Halfway between the nearest green on either side of 0.
fn middle_of_green(color: fn(F64) -> TestColor) -> F64? {
  steps = List.filled_by(30, k => F64(k))
  before = try steps.first_where(step => is_hunter_green(color(-step)))
  after = try steps.first_where(step => is_hunter_green(color(step)))
  (after - before) / 2.0
}

// The colors along a line out from the middle of a ring, a pixel apart.
pub fn spoke(tab: BrowserTab, canvas: Str, middle: (F64, F64), angle: F64) -> List<TestColor> {
  List.filled_by(
    26,
    k => tab.color_at(
      css(canvas),
      middle.0 + angle.cos() * F64(k),
      middle.1 + angle.sin() * F64(k),
    ),
  )
}

pub fn is_gold(color: TestColor) -> Bool { color.r > 170 and color.r > color.b + 50 }

pub fn is_wine(color: TestColor) -> Bool {
  color.r > 70 and color.r > color.g + 25 and color.b > color.g
}

// Whether a row of pixels that starts here has the green of my hunter's eyes or its ring.
pub fn has_green(tab: BrowserTab, x: Int, y: Int, width: Int) -> Bool {
  any k in 0..width {
    is_hunter_green(tab.color_at(css(".sea"), F64(x + k), F64(y)))
  }
}

pub fn shows_bolt(tab: BrowserTab) -> Bool {
  look(tab)
  colors_across(tab, 85.0, -3.0, 20).any(color => brightness(color) > 600)
}
