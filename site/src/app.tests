import shading { vec2 }
import test_tabs { BrowserTab, TestColor, becomes_true, css, open_tab, role, wait }
import ./draw/camera { Lens }
import ./pixels { brightness, color_at, look, spoke, water_at }
import ./sea/sky { moon_at }
import ./sea/world { World }
import ./visit { counts_in, drag, hold_at, laptop, open_sea, open_without_gpu, pixel_of, to_pixels }

with test_tabs

test "the first screen has a moon, clouds, and water that's dark below them and in the deep" {
  set_time_limit(5m)
  tab = open_sea()
  look(tab)

  expect brightness(color_at(tab, 101.0, -15.0)) > 550
  expect brightness(color_at(tab, 115.0, -16.0)) > brightness(color_at(tab, 115.0, -23.0)) + 40

  (lit, shaded, deep) =
    (water_at(tab, 104.0, 6.0), water_at(tab, 134.0, 6.0), water_at(tab, 104.0, 78.0))
  expect lit.b > lit.r + 50
  expect lit.g > shaded.g + 15 and shaded.g > deep.g + 15
}

test "a browser with no GPU is told what it needs" {
  tab = open_tab("/")
  expect tab.texts(role(:alert)) == ["This page needs a browser that has WebGPU."]
}

test "schools of squid glimmer in the water" {
  set_time_limit(5m)
  tab = open_sea()
  look(tab)

  // One school starts near (106, 47), and there are none at the bottom.
  expect pixels.colors_across(tab, 100.0, 47.0, 30).any(pixels.is_hidden_squid)
  expect not pixels.colors_across(tab, 100.0, 78.0, 30).any(pixels.is_hidden_squid)
}

test "plankton sparkle near the surface, and not in the deep" {
  set_time_limit(5m)
  tab = open_sea()
  look(tab)

  expect pixels.colors_across(tab, 60.0, 5.0, 80).any(pixels.is_plankton)
  expect not pixels.colors_across(tab, 60.0, 45.0, 80).any(pixels.is_plankton)
}

test "each hunter is drawn with its green eyes on top, and watches a wedge of water above it" {
  set_time_limit(5m)
  tab = open_sea()
  look(tab)

  for (x, y) in [(96.0, 63.0), (46.0, 58.0), (140.0, 50.0)] {
    expect pixels.colors_across(tab, x - 1.5, y - 0.5, 7).any(pixels.is_hunter_green)
    expect not pixels.colors_across(tab, x - 1.5, y + 2.0, 7).any(pixels.is_hunter_green)
  }

  // The wedge is greener than the water beside it.
  (inside, outside) = (water_at(tab, 96.0, 49.0), water_at(tab, 84.0, 49.0))
  expect inside.b - inside.g < outside.b - outside.g - 6
}

test "the inset shows dark squid against the water, and a ring around the target" {
  set_time_limit(5m)
  tab = open_sea()
  wait(600ms)
  look(tab)

  // The nearest unlit squid is just below the middle, and the target is a small one higher up.
  through_nearest = pixels.inset_colors(tab, 0.54)
  expect through_nearest.any(color => brightness(color) < 100)
  expect through_nearest.count(color => color.b > 110 and color.b > color.r + 40) > 25
  expect pixels.inset_colors(tab, 0.275).any(pixels.is_hunter_green)

  // The target has a ring around it in the sea.
  expect pixels.colors_across(tab, 86.0, 32.8, 16).any(pixels.is_hunter_green)
  expect tab.texts(css(".doing")) == ["Staring at one 90% too dark"]
  expect tab.texts(css(".inset li")) == ["405 hidden", "11 too dark", "0 too bright"]
}

const rivals_gray = TestColor { r: 188, g: 196, b: 211 }

type Weather = calm | clouded | stormy

test "of the three rings in the sea, just the one around my hunter's target is like the inset's" {
  set_time_limit(5m)
  tab = open_sea()

  // The same sea as the page's, to say where the targets are.
  var world = World()
  match each(Weather.calm, :clouded, :stormy) {
    :calm => {}
    :clouded => {
      drag(tab, to_pixels(73.0, -15.0), to_pixels(100.0, -15.0))
      world.hold(:pointer(1), world.grip_at(vec2(73, -15)), vec2(100, -15))
    }
    :stormy => {
      tab.press("l")
      world.strike_lightning()
    }
  }

  wait(600ms)
  look(tab)
  for _ in 0..21 { world.step() }

  in_inset = greenest(pixels.across_inset_ring(tab))
  for k, hunter in world.hunters {
    at = world.swarm.squid[(hunter.target else panic("it has no target")).squid].at
    spokes = List.filled_by(5, turn => pixels.spoke(tab, ".sea", pixel_of(at), F64(turn) * 1.3))

    if k == 0 {
      expect spokes.all(spoke => difference(greenest(spoke), in_inset) < 15)
    } else {
      expect not spokes.any(spoke => spoke.any(pixels.is_hunter_green))
      expect spokes.any(spoke => spoke.any(color => difference(color, rivals_gray) < 25))
    }
  }
}

fn greenest(colors: [TestColor]) -> TestColor {
  colors.max_by(color => color.g * 2 - color.r - color.b) else panic("no colors")
}

fn difference(one: TestColor, other: TestColor) -> Int {
  (one.r - other.r).abs() + (one.g - other.g).abs() + (one.b - other.b).abs()
}

test "the captions count the 25 squid that start with no energy" {
  tab = open_tab("/")
  expect tab.texts(css(".title li")) == ["3,175 hidden", "25 too dark", "0 too bright"]
  expect tab.texts(css(".inset li")) == ["0 hidden", "0 too dark", "0 too bright"]
  expect tab.texts(css(".meals")) == ["0 caught"]
}

test "a cloud that's dragged over the moon hides it, and turns the squid gold in both pictures" {
  set_time_limit(5m)
  tab = open_sea()
  expect tab.texts(css(".hint")) == ["Drag a cloud across the moon"]
  drag(tab, to_pixels(73.0, -15.0), to_pixels(100.0, -15.0))
  wait(600ms)
  look(tab)

  expect brightness(color_at(tab, 101.0, -15.0)) < 450
  expect pixels.colors_across(tab, 100.0, 30.0, 30).any(pixels.is_gold)
  expect pixels.inset_colors(tab, 0.5).any(pixels.is_gold)
  expect counts_in(tab, ".title")[2] > 1600 and counts_in(tab, ".inset")[2] > 100
  expect counts_in(tab, ".title").sum() == 3200 and counts_in(tab, ".inset").sum() < 600

  // Their glare tints the empty water below them.
  plume = water_at(tab, 112.0, 62.0)
  expect plume.r > plume.b
}

test "a dark target shows in the inset's ring, in a crowd of gold squid" {
  set_time_limit(5m)
  tab = open_sea(window: laptop)
  drag(tab, (455.0, 69.0), (640.0, 69.0))
  wait(800ms)
  look(tab)

  expect tab.has_text(css(".doing"), "too dark") and counts_in(tab, ".inset")[2] > 300
  (x, y) = pixels.ring_middle(tab, ".inset canvas", 94.0, 63.0) else panic("there's no ring")
  expect brightness(tab.color_at(css(".inset canvas"), x, y)) < 150
}

test "squid that a cloud's shadow has just left are drawn as wine-dark shapes" {
  set_time_limit(5m)
  tab = open_sea()
  drag(tab, to_pixels(73.0, -15.0), to_pixels(30.0, -15.0))
  wait(600ms)
  look(tab)

  expect pixels.colors_across(tab, 50.0, 33.0, 30).any(pixels.is_wine)
  expect not pixels.colors_across(tab, 50.0, 33.0, 30).any(pixels.is_gold)
}

test "one finger can hold a cloud while another leads the hunter" {
  set_time_limit(5m)
  tab = open_sea()
  hold_at(tab, :touch, to_pixels(95.0, -15.0), finger: 1)
  expect tab.texts(css(".hint")) == ["Now drag your hunter under the squid, and let go"]
  hold_at(tab, :touch, to_pixels(70.0, 40.0), finger: 2)
  wait(3s)
  look(tab)

  expect tab.texts(css(".hint")) == ["Turn on Trails to trace the mistakes"]
  expect brightness(color_at(tab, 100.0, -14.0)) < 450
  expect pixels.colors_across(tab, 68.5, 39.5, 7).any(pixels.is_hunter_green)
  expect not pixels.colors_across(tab, 94.5, 62.5, 7).any(pixels.is_hunter_green)
  expect tab.texts(css(".meals")) == ["0 caught"]

  tab.finger_up(finger: 2)
  expect becomes_true(15s, () => tab.texts(css(".meals")) == ["1 caught"])
}

test "a hunter that's still held doesn't strike when a second finger or a key lets go of it" {
  set_time_limit(5m)
  tab = open_sea()
  hold_at(tab, :touch, to_pixels(96.0, 60.0), finger: 1)
  if each(true, false) {
    hold_at(tab, :touch, to_pixels(97.0, 60.0), finger: 2)
    tab.finger_up(finger: 2)
  } else {
    tab.press("left")
  }

  wait(10s)
  expect tab.texts(css(".meals")) == ["0 caught"]

  // It has to wait for a squid that stays wrong for the whole of a stare.
  tab.finger_up(finger: 1)
  expect becomes_true(30s, () => tab.texts(css(".meals")) == ["1 caught"])
}

test "a touch that's interrupted lets go of the hunter" {
  set_time_limit(5m)
  tab = open_sea()
  hold_at(tab, :touch, to_pixels(96.0, 63.0), finger: 1)
  wait(10s)
  expect tab.texts(css(".meals")) == ["0 caught"]

  tab.cancel_touch()
  expect becomes_true(30s, () => tab.texts(css(".meals")) == ["1 caught"])
}

test "in any window from a small phone's up, the panels fit, and keep clear of each other and the moon" {
  set_time_limit(5m)

  // The controls are larger on a touch screen.
  tab = open_without_gpu(laptop, has_touch: each(false, true))
  if each(false, true) { tab.click("Follow a squid") }

  // These include the sizes on each side of the style sheet's limits.
  sizes = [320, 360, 430, 540, 541, 568, 667, 740, 860, 861, 1400]
  for width in sizes {
    for height in sizes {
      if max(width, height) >= 568 { expect_room(tab, width, height) }
    }
  }
}

fn expect_room(tab: BrowserTab, width: Int, height: Int) {
  tab.resize(width, height)
  panels = [".title", ".inset", ".tools", ".trails"].map(name => tab.bounding_box(css(name)))
  for k, panel in panels {
    expect panel.x >= 0.0 and panel.x + panel.width <= F64(width)
    expect panel.y >= 0.0 and panel.y + panel.height <= F64(height)
    expect not panels[..k].any(other => other.overlaps(panel))
  }

  // This step fails if something covers the middle of the moon.
  shown = Lens().camera(F32(width) / F32(height))
  moon = (moon_at - shown.top_left) / shown.size
  tab.point_at(css(".sea"), F64(moon.x) * F64(width), F64(moon.y) * F64(height))
}

test "on a phone that's on its side, the card is clear of the inset, and the moon of the controls" {
  set_time_limit(5m)
  tab = open_tab("/")
  tab.resize(667, 375)
  tab.click("Follow a squid")
  expect not tab.bounding_box(css(".diary")).overlaps(tab.bounding_box(css(".inset")))

  // Pointing fails if something covers that place.
  tab.resize(844, 390)
  tab.point_at(css(".sea"), 422.0, 37.0)
}

test "a catch leaves a puff of glowing ink" {
  set_time_limit(5m)
  tab = open_sea()
  wait(3600ms)
  look(tab)

  // The hunter catches its first squid at (85, 21).
  expect tab.texts(css(".meals")) == ["1 caught"]
  expect tab.texts(css(".doing")) == ["Swallowing its catch"]
  expect pixels.colors_across(tab, 84.0, 21.0, 5).all(color => color.r > 170 and color.r > color.b)
}

test "the same sea comes back after the GPU is lost" {
  set_time_limit(5m)
  tab = open_sea()
  wait(4s)
  tab.lose_gpu(missing_for: 3s)
  expect becomes_true(3s, () => tab.count(role(:alert)) == 1)
  expect becomes_true(5s, () => tab.count(role(:alert)) == 0)
  look(tab)

  expect brightness(color_at(tab, 101.0, -15.0)) > 550
  expect tab.texts(css(".meals")) == ["1 caught"]
}
