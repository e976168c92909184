// What the sea and the inset show, and the captions that count it.
import shading { vec2 }
import test_tabs { TestColor, css, open_tab, wait }
import ../sea/hunter { viewers_hunter }
import ../sea/world { World }
import ./pixels {
  across_inset_ring, brightness, color_at, colors_across, inset_colors, is_gold, is_hidden_squid,
  is_hunter_green, is_plankton, is_wine, look, ring_middle, spoke, water_at,
}
import ./visit { counts_in, drag, laptop, open_sea, pixel_of, to_pixels }

with test_tabs

test "the first screen has a moon, clouds, and water that's dark below them and in the deep" {
  set_time_limit(5m)
  tab = open_sea()
  look(tab)

  expect brightness(color_at(tab, 101.0, -15.0)) > 550
  expect brightness(color_at(tab, 115.0, -16.0)) > brightness(color_at(tab, 115.0, -23.0)) + 40

  (lit, shaded, deep) =
    (water_at(tab, 104.0, 6.0), water_at(tab, 134.0, 6.0), water_at(tab, 104.0, 78.0))
  expect lit.b > lit.r + 50
  expect lit.g > shaded.g + 15 and shaded.g > deep.g + 15
}

test "schools of squid glimmer in the water" {
  set_time_limit(5m)
  tab = open_sea()
  look(tab)

  // One school starts near (106, 47), and there are none at the bottom.
  expect colors_across(tab, 100.0, 47.0, 30).any(is_hidden_squid)
  expect not colors_across(tab, 100.0, 78.0, 30).any(is_hidden_squid)
}

test "plankton sparkle near the surface, and not in the deep" {
  set_time_limit(5m)
  tab = open_sea()
  look(tab)

  expect colors_across(tab, 60.0, 5.0, 80).any(is_plankton)
  expect not colors_across(tab, 60.0, 45.0, 80).any(is_plankton)
}

test "each hunter is drawn with its green eyes on top, and watches a wedge of water above it" {
  set_time_limit(5m)
  tab = open_sea()
  look(tab)

  for (x, y) in [(96.0, 63.0), (46.0, 58.0), (140.0, 50.0)] {
    expect colors_across(tab, x - 1.5, y - 0.5, 7).any(is_hunter_green)
    expect not colors_across(tab, x - 1.5, y + 2.0, 7).any(is_hunter_green)
  }

  // The wedge is greener than the water beside it.
  (inside, outside) = (water_at(tab, 96.0, 49.0), water_at(tab, 84.0, 49.0))
  expect inside.b - inside.g < outside.b - outside.g - 6
}

test "the captions count the 25 squid that start with no energy" {
  tab = open_tab("/")
  expect tab.texts(css(".title li")) == ["3,175 hidden", "25 too dark", "0 too bright"]
  expect tab.texts(css(".inset li")) == ["0 hidden", "0 too dark", "0 too bright"]
  expect tab.texts(css(".meals")) == ["0 caught"]
}

test "the inset shows dark squid against the water, and a ring around the target" {
  set_time_limit(5m)
  tab = open_sea()
  wait(600ms)
  look(tab)

  // The nearest unlit squid is just below the middle, and the target is a small one higher up.
  through_nearest = inset_colors(tab, 0.54)
  expect through_nearest.any(color => brightness(color) < 100)
  expect through_nearest.count(color => color.b > 110 and color.b > color.r + 40) > 25
  expect inset_colors(tab, 0.275).any(is_hunter_green)

  // The target has a ring around it in the sea.
  expect colors_across(tab, 86.0, 32.8, 16).any(is_hunter_green)
  expect tab.texts(css(".doing")) == ["Staring at one 90% too dark"]
  expect tab.texts(css(".inset li")) == ["405 hidden", "11 too dark", "0 too bright"]
}

const rivals_gray = TestColor { r: 188, g: 196, b: 211 }

type Weather = calm | clouded | stormy

test "of the three rings in the sea, just the one around my hunter's target is like the inset's" {
  set_time_limit(5m)
  tab = open_sea()

  // The same sea as the page's, to say where the targets are.
  var world = World()
  match each(Weather.calm, :clouded, :stormy) {
    :calm => {}
    :clouded => {
      drag(tab, to_pixels(73.0, -15.0), to_pixels(100.0, -15.0))
      world.hold(:pointer(1), world.grip_at(vec2(73, -15)), vec2(100, -15))
    }
    :stormy => {
      tab.press("l")
      world.strike_lightning()
    }
  }

  wait(600ms)
  look(tab)
  for _ in 0..21 { world.step() }

  in_inset = greenest(across_inset_ring(tab))
  for k, hunter in world.hunters {
    at = world.swarm.squid[(hunter.target else panic("it has no target")).squid].at
    spokes = List.filled_by(5, turn => spoke(tab, ".sea", pixel_of(at), F64(turn) * 1.3))

    if k == viewers_hunter {
      expect spokes.all(spoke => difference(greenest(spoke), in_inset) < 15)
    } else {
      expect not spokes.any(spoke => spoke.any(is_hunter_green))
      expect spokes.any(spoke => spoke.any(color => difference(color, rivals_gray) < 25))
    }
  }
}

fn greenest(colors: [TestColor]) -> TestColor {
  colors.max_by(color => color.g * 2 - color.r - color.b) else panic("no colors")
}

fn difference(one: TestColor, other: TestColor) -> Int {
  (one.r - other.r).abs() + (one.g - other.g).abs() + (one.b - other.b).abs()
}

test "a cloud that's dragged over the moon hides it, and turns the squid gold in both pictures" {
  set_time_limit(5m)
  tab = open_sea()
  expect tab.texts(css(".hint")) == ["Drag a cloud across the moon"]
  drag(tab, to_pixels(73.0, -15.0), to_pixels(100.0, -15.0))
  wait(600ms)
  look(tab)

  expect brightness(color_at(tab, 101.0, -15.0)) < 450
  expect colors_across(tab, 100.0, 30.0, 30).any(is_gold)
  expect inset_colors(tab, 0.5).any(is_gold)
  expect counts_in(tab, ".title")[2] > 1600 and counts_in(tab, ".inset")[2] > 100
  expect counts_in(tab, ".title").sum() == 3200 and counts_in(tab, ".inset").sum() < 600

  // Their glare tints the empty water below them.
  plume = water_at(tab, 112.0, 62.0)
  expect plume.r > plume.b
}

test "a dark target shows in the inset's ring, in a crowd of gold squid" {
  set_time_limit(5m)
  tab = open_sea(window: laptop)
  drag(tab, (455.0, 69.0), (640.0, 69.0))
  wait(800ms)
  look(tab)

  expect tab.has_text(css(".doing"), "too dark") and counts_in(tab, ".inset")[2] > 300
  (x, y) = ring_middle(tab, ".inset canvas", 94.0, 63.0) else panic("there's no ring")
  expect brightness(tab.color_at(css(".inset canvas"), x, y)) < 150
}

test "squid that a cloud's shadow has just left are drawn as wine-dark shapes" {
  set_time_limit(5m)
  tab = open_sea()
  drag(tab, to_pixels(73.0, -15.0), to_pixels(30.0, -15.0))
  wait(600ms)
  look(tab)

  expect colors_across(tab, 50.0, 33.0, 30).any(is_wine)
  expect not colors_across(tab, 50.0, 33.0, 30).any(is_gold)
}

test "a catch leaves a puff of glowing ink" {
  set_time_limit(5m)
  tab = open_sea()
  wait(3600ms)
  look(tab)

  // The hunter catches its first squid at (85, 21).
  expect tab.texts(css(".meals")) == ["1 caught"]
  expect tab.texts(css(".doing")) == ["Swallowing its catch"]
  expect colors_across(tab, 84.0, 21.0, 5).all(color => color.r > 170 and color.r > color.b)
}
