// Hunt it and H: what starts a hunt, what ends one, and what leaves one as it is.
import test_tabs { BrowserTab, becomes_true, css, open_tab, wait }
import ./pixels { has_green, look }
import ./visit {
  hold_at, is_following, is_hunting, is_ignored, is_paused, moon_slider, open_paused, point_at,
  press_at,
}

with test_tabs

// The pixels of two squid that are out of energy, far from my hunter, which starts at (613, 603).
const right = (1095.0, 268.0)
const left = (95.0, 255.0)

const middle = (640.0, 360.0)

const eaten = "Your squid stood out, and was eaten."

test "Hunt it brings my hunter to a far squid, which it rings and eats" {
  set_time_limit(5m)
  tab = open_paused(after: 300ms)
  press_at(tab, :shift_click, right)
  expect tab.texts(css(".verdict")) == ["97% too dark: it's out of energy"] and not is_hunting(tab)
  tab.click("Hunt it")
  expect not is_paused(tab) and is_hunting(tab)

  // The squid is in the middle of the close view, where a unit is 25
  wait(2600ms)
  look(tab)
  expect tab.texts(css(".verdict")) == ["93% too dark: it's out of energy"]
  expect tab.texts(css(".doing")) == ["Staring at one 93% too dark"] and is_hunting(tab)
  expect has_green(tab, 580, 360, 60) and has_green(tab, 640, 360, 60)
  expect any y in 58..64 { has_green(tab, 580, y * 10, 120) }

  expect becomes_true(2200ms, () => tab.is_visible(eaten))
  expect tab.texts(css(".meals")) == ["1 caught"] and not is_following(tab)
}

test "H hunts with trails on too, and the catch is counted once, by its cause" {
  set_time_limit(5m)
  tab = open_paused(after: 300ms)
  tab.press("t")
  press_at(tab, :shift_click, left)
  tab.press("h")
  expect becomes_true(3300ms, () => tab.has_text(css(".doing"), "Striking"))

  // The other two hunters have each had a meal by now.
  expect tab.texts(css(".causes td:last-child")) == ["2", "0", "0", "0"]
  expect becomes_true(1700ms, () => tab.is_visible("{eaten} It was out of energy."))
  expect tab.texts(css(".causes td:last-child")) == ["3", "0", "0", "0"]
  expect tab.texts(css(".meals")) == ["1 caught"]
}

test "H does nothing with no squid followed, and nor does the button while I hold my hunter" {
  set_time_limit(5m)
  tab = open_paused(after: 300ms)
  wait(300ms)
  before = tab.screen()
  tab.press("h")
  expect tab.screen() == before and is_paused(tab)

  press_at(tab, :shift_click, right)
  hold_at(tab, :touch, (400.0, 300.0))
  tab.press("h")
  expect not is_hunting(tab)
  wait(2s)
  tab.press("p")
  tab.press_in("Hunt it", "enter")
  expect not is_hunting(tab) and is_paused(tab)

  tab.press("f")
  wait(2s)
  look(tab)
  expect any y in 292..304 by 4 { has_green(tab, 390, y, 20) }
}

test "H does nothing for half a second after an arrow" {
  tab = open_tab("/")
  tab.press("f")
  tab.press("left")
  wait(300ms)
  tab.press("h")
  expect not is_hunting(tab)

  wait(300ms)
  tab.press("h")
  expect is_hunting(tab)
}

// ## Calling a hunt off

test "H, an arrow or F calls a hunt off, and my hunter gives up less than halfway there" {
  set_time_limit(5m)

  // Halfway is at x = 854, and the arrow takes it back about 70
  (key, x) = each(("h", 720), ("left", 620), ("f", 720))
  tab = open_paused(after: 300ms)
  press_at(tab, :shift_click, right)

  // The view closes in meanwhile, so my hunter is outside the window.
  wait(2s)
  tab.press("h")
  wait(500ms)
  tab.press(key)
  expect if key == "f" { not is_following(tab) } else { not is_hunting(tab) }

  wait(1s)
  tab.press("p")
  if key != "f" { tab.press("f") }
  wait(2s)
  look(tab)
  expect any y in 47..54 { has_green(tab, x, y * 10, 130) }
}

test "a squid whose hunt was called off is still followed and uneaten" {
  set_time_limit(5m)
  tab = open_paused(after: 300ms)
  press_at(tab, :shift_click, right)
  tab.press("h")
  wait(500ms)
  tab.press(each("h", "left"))
  wait(3500ms)
  expect is_following(tab) and not is_hunting(tab) and not tab.is_visible(eaten)
}

test "taking hold of my hunter by a pointer ends a hunt, and letting go doesn't bring it back" {
  tab = open_tab("/")
  tab.press("f")
  tab.click("Hunt it")
  point_at(tab, (640.0, 400.0))
  expect is_hunting(tab)
  tab.pointer_down()
  expect not is_hunting(tab)
  tab.pointer_up()
  expect not is_hunting(tab)
}

// ## A hunt in a pause

// Starts a hunt, and pauses half a second later.
fn open_paused_hunt() -> BrowserTab {
  tab = open_paused(after: 300ms)
  press_at(tab, :shift_click, right)
  tab.press("h")
  wait(500ms)
  tab.press("p")
  tab
}

test "a hunt waits out a pause, and a shift-click on the same squid doesn't end it" {
  set_time_limit(5m)
  tab = open_paused_hunt()
  wait(3s)
  before = tab.screen()
  wait(3s)
  expect tab.screen() == before and is_hunting(tab)
  press_at(tab, :shift_click, middle)
  expect tab.screen() == before

  tab.press("p")
  expect becomes_true(4500ms, () => tab.is_visible(eaten))
}

type CallOff = key | button | another_squid | unfollow

test "calling a hunt off in a pause leaves the sea paused" {
  set_time_limit(5m)
  tab = open_paused_hunt()
  match each(CallOff.key, :button, :another_squid, :unfollow) {
    :key => tab.press("h")
    :button => tab.click("Hunt it")
    :another_squid => press_at(tab, :shift_click, (640.0, 500.0))
    :unfollow => for _ in 0..2 { tab.press("f") }
  }

  expect is_paused(tab) and not is_hunting(tab)
}

test "a press or a shift-click on the card, the inset or the table leaves a paused hunt as it is" {
  set_time_limit(5m)
  tab = open_paused_hunt()
  card = (200.0, 665.0)
  inset = (1140.0, 580.0)
  causes = (100.0, 120.0)
  wait(300ms)
  expect is_paused(tab) and is_hunting(tab)
  for at in [card, inset] { expect is_ignored(tab, :click, at) }
  tab.press("t")
  expect is_ignored(tab, :click, causes)
  for at in [card, inset, causes] { expect is_ignored(tab, :shift_click, at) }
  expect is_paused(tab) and is_hunting(tab)

  press_at(tab, :click, (640.0, 200.0))
  expect not is_paused(tab) and not is_hunting(tab)
}

test "a right click leaves a paused hunt as it is, and an ordinary one ends the pause and the hunt" {
  set_time_limit(10m)
  tab = open_paused_hunt()

  // The card takes one more reading, of the moment at which the sea stopped.
  wait(300ms)
  card = tab.texts(css(".diary"))
  point_at(tab, middle)
  tab.right_click(css(".sea"))
  expect is_paused(tab) and is_hunting(tab) and tab.texts(css(".diary")) == card

  press_at(tab, :click, middle)
  expect not is_paused(tab) and not is_hunting(tab)
}

test "an arrow on the moon's slider ends the pause and not the hunt, and H still works from there" {
  set_time_limit(10m)
  tab = open_paused(after: 300ms)
  press_at(tab, :shift_click, right)
  tab.press("h")
  tab.press("p")
  tab.focus(moon_slider)
  expect is_paused(tab) and tab.value(moon_slider) == "70"

  tab.press("left")
  expect tab.value(moon_slider) == "69" and not is_paused(tab) and is_hunting(tab)
  tab.press("h")
  expect tab.is_focused(moon_slider) and not is_hunting(tab)
}
