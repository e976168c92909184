// The lightning button, the moon's slider, the tooltips and the help.
import test_tabs { BrowserTab, becomes_true, css, open_tab, role, wait }
import ./pixels { brightness, color_at, look, shows_bolt, water_at }
import ./visit { counts_in, laptop, moon_slider, open_sea, open_without_gpu, small_phone }

with test_tabs

test "lightning draws a bolt, and shows nearly every squid as too dark" {
  set_time_limit(5m)
  tab = open_sea()
  wait(1s)
  if each(true, false) { tab.click("Lightning") } else { tab.press("l") }
  expect shows_bolt(tab)

  wait(100ms)
  expect counts_in(tab, ".title")[1] > 3000
}

test "the slider thins the moon to a crescent, which dims the water" {
  set_time_limit(5m)
  tab = open_sea()
  look(tab)
  expect tab.value(moon_slider) == "70"
  before = water_at(tab, 104.0, 6.0)

  tab.type(moon_slider, "0")
  look(tab)
  expect brightness(color_at(tab, 99.0, -15.0)) < 400
  expect brightness(color_at(tab, 103.6, -15.0)) > 500
  expect water_at(tab, 104.0, 6.0).g < before.g - 15

  // It goes on waxing, and the slider follows it.
  wait(3s)
  expect tab.value(moon_slider) == "2"
}

test "resting the pointer on a control says what it's for" {
  tab = open_tab("/")
  tab.hover("Lightning")
  wait(1s)
  expect tab.texts(role(:tooltip)) == ["Too quick for any lamp"]
}

// ## The help

test "a dialog explains the world and lists the keys" {
  tab = open_tab("/")
  tab.click("How it works")
  expect tab.has_text(role(:dialog), "A perfect match is invisible to them.")
  expect tab.texts(css("dialog dt")).has("Blow the clouds left")
  tab.click("Close")
  expect tab.count(role(:dialog)) == 0
}

// Whether all of the help's heading, and the first line under it, are in the part that shows.
fn is_at_heading(tab: BrowserTab) -> Bool {
  help = tab.bounding_box(role(:dialog))
  (heading, first) = (tab.bounding_box(css("dialog h2")), tab.bounding_boxes(css("dialog p"))[0])
  0.0 <= help.y <= heading.y and first.y + 24.0 <= help.y + help.height
}

test "the help opens at its heading, and does again after it was scrolled to its end and closed" {
  set_time_limit(5m)
  (window, has_touch) = each((laptop, false), ((1920, 950), false), (small_phone, true))
  tab = open_without_gpu(window, has_touch)
  if has_touch { tab.tap("How it works") } else { tab.click("How it works") }
  expect is_at_heading(tab)

  tab.scroll_by(role(:dialog), 0.0, 5000.0)
  expect becomes_true(1s, () => not is_at_heading(tab))
  tab.click("Close")
  tab.press("?")
  expect is_at_heading(tab)
  tab.press("escape")
  expect tab.count(role(:dialog)) == 0
}

test "the help opens at its heading in any window, however it's opened and was last closed" {
  set_time_limit(5m)
  tab = open_without_gpu(laptop, has_touch: each(false, true))
  for width in [320, 568, 860, 1920] {
    for height in [320, 568, 950, 1400] {
      tab.resize(width, height)
      tab.click("How it works")
      expect is_at_heading(tab)
      tab.click("Close")
      tab.press("?")
      expect is_at_heading(tab)
      tab.press("escape")
      tab.press_in("How it works", "enter")
      expect is_at_heading(tab)
      tab.press("escape")
    }
  }
}
