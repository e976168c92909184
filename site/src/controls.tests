import test_tabs { BrowserTab, becomes_true, css, open_tab, role, wait }
import ./pixels { brightness, color_at, look, water_at }
import ./visit {
  counts_in, drag, hold_at, is_following, is_hunting, is_paused, laptop, open_sea, open_without_gpu,
  point_at, press_at, small_phone, to_pixels,
}

with test_tabs

const moon_slider = "Fullness of the moon"

test "lightning draws a bolt, and shows nearly every squid as too dark" {
  set_time_limit(5m)
  tab = open_sea()
  wait(1s)
  if each(true, false) { tab.click("Lightning") } else { tab.press("l") }
  expect shows_bolt(tab)

  wait(100ms)
  expect counts_in(tab, ".title")[1] > 3000
}

test "the slider thins the moon to a crescent, which dims the water" {
  set_time_limit(5m)
  tab = open_sea()
  look(tab)
  expect tab.value(moon_slider) == "70"
  before = water_at(tab, 104.0, 6.0)

  tab.type(moon_slider, "0")
  look(tab)
  expect brightness(color_at(tab, 99.0, -15.0)) < 400
  expect brightness(color_at(tab, 103.6, -15.0)) > 500
  expect water_at(tab, 104.0, 6.0).g < before.g - 15

  // It goes on waxing, and the slider follows it.
  wait(3s)
  expect tab.value(moon_slider) == "2"
}

test "nothing changes while it's paused" {
  set_time_limit(5m)
  tab = open_sea()
  wait(1s)
  tab.click("Pause")
  wait(1s)
  before = tab.screen()
  wait(3s)
  expect tab.screen() == before

  tab.press("p")
  wait(3s)
  expect not is_paused(tab) and counts_in(tab, ".title").sum() == 3200
  expect tab.screen().replace("Pause", "Play") != before
}

fn shows_bolt(tab: BrowserTab) -> Bool {
  look(tab)
  pixels.colors_across(tab, 85.0, -3.0, 20).any(color => brightness(color) > 600)
}

test "lightning ends a pause, and so does dragging a cloud, and each then acts as it always does" {
  set_time_limit(5m)
  tab = open_sea()
  wait(1s)
  tab.click("Pause")
  tab.press("l")
  expect not is_paused(tab) and shows_bolt(tab)
  expect becomes_true(300ms, () => counts_in(tab, ".title")[1] > 3000)
  wait(2s)
  expect not shows_bolt(tab) and brightness(color_at(tab, 101.0, -15.0)) > 550

  tab.click("Pause")
  point_at(tab, to_pixels(77.0, -15.0))
  expect is_paused(tab)
  tab.pointer_down()
  expect not is_paused(tab)
  point_at(tab, to_pixels(100.0, -15.0))
  wait(600ms)
  look(tab)
  expect brightness(color_at(tab, 101.0, -15.0)) < 450
}

test "each key that leads the hunter or blows the clouds ends a pause, unless it was already down" {
  tab = open_tab("/")
  key = each("left", "right", "up", "down", "a", "d", "l")
  tab.click("Pause")
  tab.key_down(key)
  expect not is_paused(tab)

  tab.click("Pause")
  tab.key_repeat(key)
  wait(1s)
  tab.key_up(key)
  expect is_paused(tab)
}

test "the slider, the lightning button and taking hold of the hunter each end a pause" {
  tab = open_tab("/")
  tab.click("Pause")
  tab.type(moon_slider, "20")
  expect not is_paused(tab) and tab.value(moon_slider) == "20"

  tab.click("Pause")
  tab.click("Lightning")
  expect not is_paused(tab)

  tab.click("Pause")
  hold_at(tab, :click, (640.0, 500.0))
  expect not is_paused(tab)
}

test "moving or letting go of an earlier hold, following a squid and the help all leave it paused" {
  set_time_limit(5m)
  tab = open_sea()
  drag(tab, to_pixels(73.0, -15.0), to_pixels(100.0, -15.0))
  wait(1s)
  tab.press("p")
  wait(500ms)
  counts = counts_in(tab, ".title")

  point_at(tab, to_pixels(40.0, -15.0))
  wait(500ms)
  tab.pointer_up()
  press_at(tab, :shift_click, to_pixels(106.0, 47.0))
  expect is_paused(tab) and is_following(tab)
  tab.press("f")
  tab.click("How it works")
  tab.click("Close")
  wait(1s)
  look(tab)
  expect is_paused(tab) and counts_in(tab, ".title") == counts
  expect brightness(color_at(tab, 101.0, -15.0)) < 450

  // The cloud neither stays over the moon nor goes to where the pointer was, but drifts to the
  // right.
  tab.press("p")
  wait(2s)
  look(tab)
  expect brightness(color_at(tab, 101.0, -15.0)) < 450
  wait(18s)
  look(tab)
  expect brightness(color_at(tab, 101.0, -15.0)) > 550
}

test "letting go of the hunter in a pause leaves its ring as it was" {
  set_time_limit(5m)
  tab = open_sea()
  drag(tab, to_pixels(96.0, 63.0), to_pixels(96.0, 63.0))
  wait(1400ms)
  tab.press("p")
  look(tab)
  before = pixels.across_inset_ring(tab)

  tab.pointer_up()
  look(tab)
  expect is_paused(tab) and pixels.across_inset_ring(tab) == before
}

test "the keys lead the hunter and blow the clouds" {
  set_time_limit(5m)
  tab = open_sea()
  for key in ["left", "left", "up"] {
    tab.press(key)
    tab.press("d")
    wait(400ms)
  }

  // Each press takes the hunter about 8 units from (96, 63).
  look(tab)
  expect brightness(color_at(tab, 100.0, -15.0)) < 450
  expect any y in 52..57 {
    pixels.colors_across(tab, 77.0, F64(y), 14).any(pixels.is_hunter_green)
  }
}

test "A blows the clouds left and D blows them right, farther than they'd have drifted" {
  set_time_limit(5m)

  // The cloud that starts at x = 73 would drift to 76, and a gust takes it about 15 from there. X
  // does nothing.
  (key, clouded) = each(("a", [58, 68]), ("d", [82]), ("x", [68, 82]))
  tab = open_sea()
  tab.press(key)
  wait(2s)
  look(tab)
  expect [58, 68, 82].filter(x => has_cloud(tab, F64(x))) == clouded
}

fn has_cloud(tab: BrowserTab, x: F64) -> Bool {
  brightness(water_at(tab, x, -16.0)) > brightness(water_at(tab, x, -23.5)) + 40
}

test "each arrow key leads the hunter several units in its own direction" {
  set_time_limit(5m)
  (key, across, down) = each(("left", -1, 0), ("right", 1, 0), ("up", 0, -1), ("down", 0, 1))
  tab = open_sea()
  tab.press(key)
  wait(400ms)
  look(tab)

  // Its green eyes start at (96, 63).
  expect any distance in 6..=10 {
    (x, y) = (F64(96 + across * distance), F64(63 + down * distance))
    pixels.colors_across(tab, x - 1.5, y - 0.5, 7).any(pixels.is_hunter_green)
  }
}

test "a dialog explains the world and lists the keys" {
  tab = open_tab("/")
  tab.click("How it works")
  expect tab.has_text(role(:dialog), "A perfect match is invisible to them.")
  expect tab.texts(css("dialog dt")).has("Blow the clouds left")
  tab.click("Close")
  expect tab.count(role(:dialog)) == 0
}

test "following a squid closes in on it, and shows what it sees and spends" {
  set_time_limit(5m)
  tab = open_sea()
  tab.click("Follow a squid")
  wait(500ms)
  expect tab.texts(css(".diary h2")) == ["Going as high as it can afford"]
  expect tab.texts(css(".diary dt")) == ["The water", "Its eyes", "Its lamp", "Reserve", "Gut"]
  expect tab.texts(css(".diary .amount")) == ["122", "118", "90", "9,407", "4,455"]
  expect tab.texts(css(".diary p"))
    == ["Its lamp burns 3 units a tick", "21% too dark: its lamp is catching up"]

  // Once it's still, its white ring is in the middle of the window, and the moon is out of sight.
  tab.click("Pause")
  wait(3s)
  look(tab)
  expect (any x in 500..512 { brightness(tab.color_at(css(".sea"), F64(x), 315.0)) > 550 })
  expect brightness(tab.color_at(css(".sea"), 486.0, 60.0)) < 400

  tab.click("Follow a squid")
  wait(2s)
  look(tab)
  expect not is_following(tab) and tab.is_visible("Hiding in the Light")
  expect brightness(tab.color_at(css(".sea"), 486.0, 60.0)) > 550
}

test "a shift-click follows the squid under it, until that one is eaten" {
  set_time_limit(5m)
  tab = open_sea()
  wait(800ms)

  // This is where the hunter's first target is.
  hold_at(tab, :shift_click, to_pixels(90.7, 32.9))
  expect tab.texts(css(".diary h2")) == ["Starving, and going up regardless"]
  expect tab.has_text(css(".verdict"), "too dark: it's out of energy")

  expect becomes_true(4s, () => not is_following(tab))
  expect tab.texts(css(".meals")) == ["1 caught"]
  expect tab.is_visible("Your squid stood out, and was eaten.")
}

test "resting the pointer on a control says what it's for" {
  tab = open_tab("/")
  tab.hover("Lightning")
  wait(1s)
  expect tab.texts(role(:tooltip)) == ["Too quick for any lamp"]
}

// Whether all of the help's heading, and the first line under it, are in the part that shows.
fn is_at_heading(tab: BrowserTab) -> Bool {
  help = tab.bounding_box(role(:dialog))
  (heading, first) = (tab.bounding_box(css("dialog h2")), tab.bounding_boxes(css("dialog p"))[0])
  0.0 <= help.y <= heading.y and first.y + 24.0 <= help.y + help.height
}

test "the help opens at its heading, and does again after it was scrolled to its end and closed" {
  set_time_limit(5m)
  (window, has_touch) = each((laptop, false), ((1920, 950), false), (small_phone, true))
  tab = open_without_gpu(window, has_touch)
  if has_touch { tab.tap("How it works") } else { tab.click("How it works") }
  expect is_at_heading(tab)

  tab.scroll_by(role(:dialog), 0.0, 5000.0)
  expect becomes_true(1s, () => not is_at_heading(tab))
  tab.click("Close")
  tab.press("?")
  expect is_at_heading(tab)
  tab.press("escape")
  expect tab.count(role(:dialog)) == 0
}

test "the help opens at its heading in any window, however it's opened and was last closed" {
  set_time_limit(5m)
  tab = open_without_gpu(laptop, has_touch: each(false, true))
  for width in [320, 568, 860, 1920] {
    for height in [320, 568, 950, 1400] {
      tab.resize(width, height)
      tab.click("How it works")
      expect is_at_heading(tab)
      tab.click("Close")
      tab.press("?")
      expect is_at_heading(tab)
      tab.press("escape")
      tab.press_in("How it works", "enter")
      expect is_at_heading(tab)
      tab.press("escape")
    }
  }
}

test "holding P down counts as one press, whether that pauses or plays" {
  tab = open_tab("/")
  for pauses in [true, false] {
    tab.key_down("p")
    expect is_paused(tab) == pauses
    for _ in 0..5 {
      tab.key_repeat("p")
      expect is_paused(tab) == pauses
    }

    tab.key_up("p")
  }
}

test "holding F down keeps the card open on one squid, and doesn't end its hunt" {
  tab = open_tab("/")
  tab.key_down("f")
  card = tab.texts(css(".diary"))
  for _ in 0..5 {
    tab.key_repeat("f")
    expect card.size == 1 and tab.texts(css(".diary")) == card
  }

  tab.press("h")
  tab.key_repeat("f")
  expect is_hunting(tab)
}

// The key goes down while the help is open, so the page only hears it repeat.
fn hold_unheard(tab: BrowserTab, key: Str) {
  tab.click("How it works")
  tab.key_down(key)
  tab.click("Close")
}

test "no repeat changes a paused page, and only the arrows, A, D and L change one in play" {
  tab = open_tab("/")
  for key in each("", "f", "f h").words() { tab.press(key) }
  if each(false, true) { tab.press("t") }
  if each(false, true) { tab.press("p") }

  for command in commands {
    key = command.keys
    if ["left", "right", "up", "down", "a", "d", "l"].has(key) and not is_paused(tab) { continue }
    hold_unheard(tab, key)
    before = tab.screen()
    tab.key_repeat(key)
    expect tab.screen() == before
    tab.key_up(key)
  }
}

test "an arrow that repeats takes hold of the hunter again, and A and D blow again" {
  tab = open_tab("/")
  key = each("a", "d")
  hold_unheard(tab, key)
  expect tab.texts(css(".hint")) == ["Drag a cloud across the moon"]
  tab.key_repeat(key)
  expect tab.texts(css(".hint")) == ["Now drag your hunter under the squid, and let go"]

  arrow = each("left", "right", "up", "down")
  hold_unheard(tab, arrow)
  tab.key_repeat(arrow)
  expect tab.texts(css(".hint")) == ["Turn on Trails to trace the mistakes"]
}

test "L that repeats sets off lightning again" {
  set_time_limit(5m)
  tab = open_sea()
  hold_unheard(tab, "l")
  tab.key_repeat("l")
  expect becomes_true(500ms, () => counts_in(tab, ".title")[1] > 3000)
}
