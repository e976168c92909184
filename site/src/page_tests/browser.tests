// What the page does when the browser has no GPU, takes it away, or hides the tab.
import test_tabs { becomes_true, css, open_tab, role, wait }
import ./pixels { brightness, color_at, look }
import ./visit { laptop, moon_slider, open_sea }

with test_tabs

test "a browser with no GPU is told what it needs" {
  tab = open_tab("/")
  expect tab.texts(role(:alert)) == ["This page needs a browser that has WebGPU."]
}

test "the same sea comes back after the GPU is lost" {
  set_time_limit(5m)
  tab = open_sea()
  wait(4s)
  tab.lose_gpu(missing_for: 3s)
  expect becomes_true(3s, () => tab.count(role(:alert)) == 1)
  expect becomes_true(5s, () => tab.count(role(:alert)) == 0)
  look(tab)

  expect brightness(color_at(tab, 101.0, -15.0)) > 550
  expect tab.texts(css(".meals")) == ["1 caught"]
}

test "a tab that was hidden for a minute goes on from where it was" {
  set_time_limit(10m)
  tab = open_sea(window: laptop)
  wait(1s)
  tab.hide()
  wait(1m)
  tab.show()
  wait(300ms)
  expect tab.value(moon_slider) == "71" and tab.texts(css(".meals")) == ["0 caught"]

  wait(3s)
  expect tab.texts(css(".meals")) == ["1 caught"]
}
