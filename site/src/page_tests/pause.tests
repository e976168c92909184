// What ends a pause, and what leaves it as it is.
import test_tabs { becomes_true, open_tab, wait }
import ./pixels { across_inset_ring, brightness, color_at, look, shows_bolt }
import ./visit {
  counts_in, drag, hold_at, is_following, is_paused, moon_slider, open_sea, point_at, press_at,
  to_pixels,
}

with test_tabs

test "nothing changes while it's paused" {
  set_time_limit(5m)
  tab = open_sea()
  wait(1s)
  tab.click("Pause")
  wait(1s)
  before = tab.screen()
  wait(3s)
  expect tab.screen() == before

  tab.press("p")
  wait(3s)
  expect not is_paused(tab) and counts_in(tab, ".title").sum() == 3200
  expect tab.screen().replace("Pause", "Play") != before
}

test "lightning ends a pause, and so does dragging a cloud, and each then acts as it always does" {
  set_time_limit(5m)
  tab = open_sea()
  wait(1s)
  tab.click("Pause")
  tab.press("l")
  expect not is_paused(tab) and shows_bolt(tab)
  expect becomes_true(300ms, () => counts_in(tab, ".title")[1] > 3000)
  wait(2s)
  expect not shows_bolt(tab) and brightness(color_at(tab, 101.0, -15.0)) > 550

  tab.click("Pause")
  point_at(tab, to_pixels(77.0, -15.0))
  expect is_paused(tab)
  tab.pointer_down()
  expect not is_paused(tab)
  point_at(tab, to_pixels(100.0, -15.0))
  wait(600ms)
  look(tab)
  expect brightness(color_at(tab, 101.0, -15.0)) < 450
}

test "each key that leads the hunter or blows the clouds ends a pause, unless it was already down" {
  tab = open_tab("/")
  key = each("left", "right", "up", "down", "a", "d", "l")
  tab.click("Pause")
  tab.key_down(key)
  expect not is_paused(tab)

  tab.click("Pause")
  tab.key_repeat(key)
  wait(1s)
  tab.key_up(key)
  expect is_paused(tab)
}

test "the slider, the lightning button and taking hold of the hunter each end a pause" {
  tab = open_tab("/")
  tab.click("Pause")
  tab.type(moon_slider, "20")
  expect not is_paused(tab) and tab.value(moon_slider) == "20"

  tab.click("Pause")
  tab.click("Lightning")
  expect not is_paused(tab)

  tab.click("Pause")
  hold_at(tab, :click, (640.0, 500.0))
  expect not is_paused(tab)
}

test "moving or letting go of an earlier hold, following a squid and the help all leave it paused" {
  set_time_limit(5m)
  tab = open_sea()
  drag(tab, to_pixels(73.0, -15.0), to_pixels(100.0, -15.0))
  wait(1s)
  tab.press("p")
  wait(500ms)
  counts = counts_in(tab, ".title")

  point_at(tab, to_pixels(40.0, -15.0))
  wait(500ms)
  tab.pointer_up()
  press_at(tab, :shift_click, to_pixels(106.0, 47.0))
  expect is_paused(tab) and is_following(tab)
  tab.press("f")
  tab.click("How it works")
  tab.click("Close")
  wait(1s)
  look(tab)
  expect is_paused(tab) and counts_in(tab, ".title") == counts
  expect brightness(color_at(tab, 101.0, -15.0)) < 450

  // The cloud neither stays over the moon nor goes to where the pointer was, but drifts to the
  // right.
  tab.press("p")
  wait(2s)
  look(tab)
  expect brightness(color_at(tab, 101.0, -15.0)) < 450
  wait(18s)
  look(tab)
  expect brightness(color_at(tab, 101.0, -15.0)) > 550
}

test "letting go of the hunter in a pause leaves its ring as it was" {
  set_time_limit(5m)
  tab = open_sea()
  drag(tab, to_pixels(96.0, 63.0), to_pixels(96.0, 63.0))
  wait(1400ms)
  tab.press("p")
  look(tab)
  before = across_inset_ring(tab)

  tab.pointer_up()
  look(tab)
  expect is_paused(tab) and across_inset_ring(tab) == before
}
