// Which squid is followed, and what its card says.
import test_tabs { BrowserTab, becomes_true, css, open_tab, wait }
import ./pixels { brightness, look }
import ./visit {
  hold_at, is_following, laptop, numbers, open_paused, open_sea, press_at, to_pixels,
}

with test_tabs

test "following a squid closes in on it, and shows what it sees and spends" {
  set_time_limit(5m)
  tab = open_sea()
  tab.click("Follow a squid")
  wait(500ms)
  expect tab.texts(css(".diary h2")) == ["Going as high as it can afford"]
  expect tab.texts(css(".diary dt")) == ["The water", "Its eyes", "Its lamp", "Reserve", "Gut"]
  expect tab.texts(css(".diary .amount")) == ["122", "118", "90", "9,407", "4,455"]
  expect tab.texts(css(".diary p"))
    == ["Its lamp burns 3 units a tick", "21% too dark: its lamp is catching up"]

  // Once it's still, its white ring is in the middle of the window, and the moon is out of sight.
  tab.click("Pause")
  wait(3s)
  look(tab)
  expect (any x in 500..512 { brightness(tab.color_at(css(".sea"), F64(x), 315.0)) > 550 })
  expect brightness(tab.color_at(css(".sea"), 486.0, 60.0)) < 400

  tab.click("Follow a squid")
  wait(2s)
  look(tab)
  expect not is_following(tab) and tab.is_visible("Hiding in the Light")
  expect brightness(tab.color_at(css(".sea"), 486.0, 60.0)) > 550
}

test "a shift-click follows the squid under it, until that one is eaten" {
  set_time_limit(5m)
  tab = open_sea()
  wait(800ms)

  // This is where the hunter's first target is.
  hold_at(tab, :shift_click, to_pixels(90.7, 32.9))
  expect tab.texts(css(".diary h2")) == ["Starving, and going up regardless"]
  expect tab.has_text(css(".verdict"), "too dark: it's out of energy")

  expect becomes_true(4s, () => not is_following(tab))
  expect tab.texts(css(".meals")) == ["1 caught"]
  expect tab.is_visible("Your squid stood out, and was eaten.")
}

test "with trails on, F follows my hunter's target, and the message says why it was eaten" {
  set_time_limit(5m)
  tab = open_sea()
  wait(300ms)
  tab.press("t")
  if each(true, false) { tab.press("f") } else { tab.click("Follow a squid") }
  error = tab.texts(css(".doing"))[0].replace("Staring at one ", "")
  expect tab.texts(css(".verdict")) == ["{error}: it's out of energy"]
  expect tab.texts(css(".origin")).all(text => text == "")
    and not tab.is_visible("Follow the cause")

  expect becomes_true(4s, () => not is_following(tab))
  expect tab.texts(css(".meals")) == ["1 caught"]
  expect tab.is_visible("Your squid stood out, and was eaten. It was out of energy.")
}

test "with no target, F follows the nearest squid, whose card only tells of trails while they're on" {
  tab = open_tab("/")
  tab.press("f")
  plain = tab.texts(css(".diary p, .diary .amount"))
  tab.press("f")

  tab.press("t")
  tab.press("f")
  expect tab.texts(css(".diary p:not(.origin), .diary .amount")) == plain + ["It misleads none"]
  tab.press("t")
  expect tab.texts(css(".diary p, .diary .amount")) == plain
}

test "F follows the nearest squid with trails off, and only picks my hunter's target with them on" {
  set_time_limit(10m)
  tab = open_paused(after: 300ms)
  expect becomes_true(1s, () => tab.texts(css(".doing")) == ["Staring at one 92% too dark"])
  tab.press("f")
  figures = numbers(tab, ".diary .amount")
  expect tab.texts(css(".verdict")) == ["A perfect match"] and figures[..3] == [102, 102, 102]

  tab.press("t")
  expect tab.texts(css(".verdict")) == ["A perfect match"]
  expect numbers(tab, ".diary .amount") == figures

  tab.press("f")
  tab.press("f")
  expect tab.texts(css(".verdict")) == ["92% too dark: it's out of energy"]
  expect tab.texts(css(".price")) == ["Its lamp burns 1 unit a tick"]
}

// ## The card's heading

// The figure that the card gives for the water, the eyes, the lamp, the reserve or the gut.
fn figure(tab: BrowserTab, label: Str) -> Int {
  row = tab.texts(css(".diary dt")).find_where(text => text == label) else panic("no such row")
  numbers(tab, ".diary .amount")[row]
}

// The card has this heading, and shows all of it on the smallest phone.
fn expect_heading(tab: BrowserTab, words: Str) {
  for (width, height) in [(320, 568), (568, 320)] {
    tab.resize(width, height)
    for _ in 0..2 {
      tab.press("t")
      expect tab.texts(css(".diary h2")) == [words]
      expect not tab.overflows_horizontally(css(".diary, .diary h2"))
      heading = tab.bounding_box(css(".diary h2"))
      expect heading.y >= 0.0 and heading.x + heading.width <= F64(width)
      expect not tab.bounding_boxes(css(".tools, .trails, .moon, .inset, .causes"))
        .any(box => box.overlaps(heading))
    }
  }
}

test "a squid that rests with nothing in its gut isn't said to be digesting" {
  set_time_limit(5m)
  tab = open_paused(after: 1m)
  press_at(tab, :shift_click, (750.0, 500.0))
  expect figure(tab, "Gut") == 0
  expect_heading(tab, "Resting, with an empty gut")
}

test "a full squid that's still in bright water is only said to be seeking the dark" {
  set_time_limit(5m)
  tab = open_sea(window: laptop)
  wait(300ms)
  tab.press("f")
  wait(14s)
  tab.press("p")
  expect figure(tab, "The water") > 300 and figure(tab, "Gut") > 8000
  expect_heading(tab, "Digesting, and seeking the dark")
}
