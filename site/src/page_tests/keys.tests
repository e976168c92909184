// The keys that lead the hunter and blow the clouds, and what any key does when it's held down.
import test_tabs { BrowserTab, becomes_true, css, open_tab, wait }
import ../controls { commands }
import ./pixels { brightness, color_at, colors_across, has_green, is_hunter_green, look, water_at }
import ./visit { counts_in, is_hunting, is_paused, laptop, open_sea }

with test_tabs

test "the keys lead the hunter and blow the clouds" {
  set_time_limit(5m)
  tab = open_sea()
  for key in ["left", "left", "up"] {
    tab.press(key)
    tab.press("d")
    wait(400ms)
  }

  // Each press takes the hunter about 8 units from (96, 63).
  look(tab)
  expect brightness(color_at(tab, 100.0, -15.0)) < 450
  expect any y in 52..57 { colors_across(tab, 77.0, F64(y), 14).any(is_hunter_green) }
}

test "A blows the clouds left and D blows them right, farther than they'd have drifted" {
  set_time_limit(5m)

  // The cloud that starts at x = 73 would drift to 76, and a gust takes it about 15 from there. X
  // does nothing.
  (key, clouded) = each(("a", [58, 68]), ("d", [82]), ("x", [68, 82]))
  tab = open_sea()
  tab.press(key)
  wait(2s)
  look(tab)
  expect [58, 68, 82].filter(x => has_cloud(tab, F64(x))) == clouded
}

fn has_cloud(tab: BrowserTab, x: F64) -> Bool {
  brightness(water_at(tab, x, -16.0)) > brightness(water_at(tab, x, -23.5)) + 40
}

test "each arrow key leads the hunter several units in its own direction" {
  set_time_limit(5m)
  (key, across, down) = each(("left", -1, 0), ("right", 1, 0), ("up", 0, -1), ("down", 0, 1))
  tab = open_sea()
  tab.press(key)
  wait(400ms)
  look(tab)

  // Its green eyes start at (96, 63).
  expect any distance in 6..=10 {
    (x, y) = (F64(96 + across * distance), F64(63 + down * distance))
    colors_across(tab, x - 1.5, y - 0.5, 7).any(is_hunter_green)
  }
}

test "the arrows take my hunter as far as the window's edge, even where the sea goes on" {
  set_time_limit(20m)

  // Its eyes stay at the depth where they start, which is this far down the window.
  (window, y) = each((laptop, 600), ((390, 844), 565))
  tab = open_sea(window)
  for _ in 0..40 {
    tab.press("left")
    wait(200ms)
  }

  look(tab)
  expect has_green(tab, 0, y, 5) and not has_green(tab, 10, y, 60)

  // Its body is behind them, and is paler than the water under it.
  body = tab.color_at(css(".sea"), 25.0, F64(y + 6))
  expect brightness(body) > brightness(tab.color_at(css(".sea"), 25.0, F64(y + 50))) + 40
}

// ## Holding a key down

test "holding P down counts as one press, whether that pauses or plays" {
  tab = open_tab("/")
  for pauses in [true, false] {
    tab.key_down("p")
    expect is_paused(tab) == pauses
    for _ in 0..5 {
      tab.key_repeat("p")
      expect is_paused(tab) == pauses
    }

    tab.key_up("p")
  }
}

test "holding F down keeps the card open on one squid, and doesn't end its hunt" {
  tab = open_tab("/")
  tab.key_down("f")
  card = tab.texts(css(".diary"))
  for _ in 0..5 {
    tab.key_repeat("f")
    expect card.size == 1 and tab.texts(css(".diary")) == card
  }

  tab.press("h")
  tab.key_repeat("f")
  expect is_hunting(tab)
}

test "holding T down doesn't make the trails flicker" {
  tab = open_tab("/")
  tab.key_down("t")
  tab.key_repeat("t")
  expect tab.count(css(".causes")) == 1
}

test "holding H down counts as one press, and the help lists it" {
  tab = open_tab("/")
  tab.press("f")
  tab.key_down("h")
  tab.key_repeat("h")
  expect is_hunting(tab)

  tab.key_up("h")
  tab.click("How it works")
  expect tab.texts(css("dialog dt")).has("Hunt the squid that you're following, or stop")
}

// The key goes down while the help is open, so the page only hears it repeat.
fn hold_unheard(tab: BrowserTab, key: Str) {
  tab.click("How it works")
  tab.key_down(key)
  tab.click("Close")
}

test "no repeat changes a paused page, and only the arrows, A, D and L change one in play" {
  tab = open_tab("/")
  for key in each("", "f", "f h").words() { tab.press(key) }
  if each(false, true) { tab.press("t") }
  if each(false, true) { tab.press("p") }

  for command in commands {
    key = command.keys
    if ["left", "right", "up", "down", "a", "d", "l"].has(key) and not is_paused(tab) { continue }
    hold_unheard(tab, key)
    before = tab.screen()
    tab.key_repeat(key)
    expect tab.screen() == before
    tab.key_up(key)
  }
}

test "an arrow that repeats takes hold of the hunter again, and A and D blow again" {
  tab = open_tab("/")
  key = each("a", "d")
  hold_unheard(tab, key)
  expect tab.texts(css(".hint")) == ["Drag a cloud across the moon"]
  tab.key_repeat(key)
  expect tab.texts(css(".hint")) == ["Now drag your hunter under the squid, and let go"]

  arrow = each("left", "right", "up", "down")
  hold_unheard(tab, arrow)
  tab.key_repeat(arrow)
  expect tab.texts(css(".hint")) == ["Turn on Trails to trace the mistakes"]
}

test "L that repeats sets off lightning again" {
  set_time_limit(5m)
  tab = open_sea()
  hold_unheard(tab, "l")
  tab.key_repeat("l")
  expect becomes_true(500ms, () => counts_in(tab, ".title")[1] > 3000)
}
