import test_tabs { css, open_tab, role, wait }
import ./visit { brightness, color_at, look, open_sea, water_at }

with test_tabs

const moon_slider = "Fullness of the moon"

test "lightning draws a bolt, and shows nearly every squid as too dark" {
  set_time_limit(2m)
  tab = open_sea()
  wait(1s)
  if each(true, false) { tab.click("Lightning") } else { tab.press("l") }
  look(tab)
  expect visit.colors_across(tab, 85.0, -3.0, 20).any(color => brightness(color) > 600)

  wait(100ms)
  expect visit.counts(tab, ".title")[1] > 3000
}

test "the slider thins the moon to a crescent, which dims the water" {
  set_time_limit(2m)
  tab = open_sea()
  look(tab)
  expect tab.value(moon_slider) == "70"
  before = water_at(tab, 104.0, 6.0)

  tab.type(moon_slider, "0")
  look(tab)
  expect brightness(color_at(tab, 99.0, -15.0)) < 400
  expect brightness(color_at(tab, 103.6, -15.0)) > 500
  expect water_at(tab, 104.0, 6.0).g < before.g - 15

  // It goes on waxing, and the slider follows it.
  wait(3s)
  expect tab.value(moon_slider) == "2"
}

test "nothing changes while it's paused" {
  tab = open_sea()
  wait(1s)
  tab.click("Pause")
  wait(1s)
  before = tab.screen()
  wait(3s)
  expect tab.screen() == before

  tab.press("p")
  wait(3s)
  expect tab.is_visible("Pause") and visit.counts(tab, ".title").sum() == 3200
  expect tab.screen().replace("Pause", "Play") != before
}

test "the keys lead the hunter and blow the clouds" {
  set_time_limit(2m)
  tab = open_sea()
  for key in ["left", "left", "up"] {
    tab.press(key)
    tab.press("d")
    wait(400ms)
  }

  // Each press takes the hunter about 8 units from (96, 63).
  look(tab)
  expect brightness(color_at(tab, 100.0, -15.0)) < 450
  expect any y in 52..57 {
    visit.colors_across(tab, 77.0, F64(y), 14).any(visit.is_hunter_green)
  }
}

test "a dialog explains the world and lists the keys" {
  tab = open_tab("/")
  tab.click("How it works")
  expect tab.has_text(role(:dialog), "A perfect match is invisible to them.")
  expect tab.texts(css("dialog dt")).has("Blow the clouds left")
  tab.click("Close")
  expect tab.count(role(:dialog)) == 0
}
