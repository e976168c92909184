// The card and its hunts, and the presses and keys that mustn't disturb them.
import test_tabs { BrowserTab, becomes_true, css, open_tab, wait }
import ./pixels { look }
import ./visit {
  Press, hold_at, is_following, is_hunting, is_ignored, is_paused, laptop, numbers, open_paused,
  open_sea, point_at, press_at,
}

with test_tabs

// The pixels of two squid that are out of energy, far from my hunter, which starts at (613, 603).
const right = (1095.0, 268.0)
const left = (95.0, 255.0)

const eaten = "Your squid stood out, and was eaten."

test "Hunt it brings my hunter to a far squid, which it rings and eats" {
  set_time_limit(5m)
  tab = open_paused(after: 300ms)
  press_at(tab, :shift_click, right)
  expect tab.texts(css(".verdict")) == ["97% too dark: it's out of energy"] and not is_hunting(tab)
  tab.click("Hunt it")
  expect not is_paused(tab) and is_hunting(tab)

  // The squid is in the middle of the close view, where a unit is 25 pixels.
  wait(2600ms)
  look(tab)
  expect tab.texts(css(".verdict")) == ["93% too dark: it's out of energy"]
  expect tab.texts(css(".doing")) == ["Staring at one 93% too dark"] and is_hunting(tab)
  expect has_green(tab, 580, 360, 60) and has_green(tab, 640, 360, 60)
  expect any y in 58..64 { has_green(tab, 580, y * 10, 120) }

  expect becomes_true(2200ms, () => tab.is_visible(eaten))
  expect tab.texts(css(".meals")) == ["1 caught"] and not is_following(tab)
}

// Whether a row of pixels that starts here has the green of my hunter's eyes or its ring.
fn has_green(tab: BrowserTab, x: Int, y: Int, width: Int) -> Bool {
  any k in 0..width {
    pixels.is_hunter_green(tab.color_at(css(".sea"), F64(x + k), F64(y)))
  }
}

test "H hunts with trails on too, and the catch is counted once, by its cause" {
  set_time_limit(5m)
  tab = open_paused(after: 300ms)
  tab.press("t")
  press_at(tab, :shift_click, left)
  tab.press("h")
  expect becomes_true(3300ms, () => tab.has_text(css(".doing"), "Striking"))

  // The other two hunters have each had a meal by now.
  expect tab.texts(css(".causes td:last-child")) == ["2", "0", "0", "0"]
  expect becomes_true(1700ms, () => tab.is_visible("{eaten} It was out of energy."))
  expect tab.texts(css(".causes td:last-child")) == ["3", "0", "0", "0"]
  expect tab.texts(css(".meals")) == ["1 caught"]
}

test "H, an arrow or F calls a hunt off, and my hunter gives up less than halfway there" {
  set_time_limit(5m)

  // Halfway is at x = 854, and the arrow takes it back about 70 pixels.
  (key, x) = each(("h", 720), ("left", 620), ("f", 720))
  tab = open_paused(after: 300ms)
  press_at(tab, :shift_click, right)

  // The view closes in meanwhile, so my hunter is outside the window.
  wait(2s)
  tab.press("h")
  wait(500ms)
  tab.press(key)
  expect if key == "f" { not is_following(tab) } else { not is_hunting(tab) }

  wait(1s)
  tab.press("p")
  if key != "f" { tab.press("f") }
  wait(2s)
  look(tab)
  expect any y in 47..54 { has_green(tab, x, y * 10, 130) }
}

test "a squid whose hunt was called off is still followed and uneaten" {
  set_time_limit(5m)
  tab = open_paused(after: 300ms)
  press_at(tab, :shift_click, right)
  tab.press("h")
  wait(500ms)
  tab.press(each("h", "left"))
  wait(3500ms)
  expect is_following(tab) and not is_hunting(tab) and not tab.is_visible(eaten)
}

// Starts a hunt, and pauses half a second later.
fn open_paused_hunt() -> BrowserTab {
  tab = open_paused(after: 300ms)
  press_at(tab, :shift_click, right)
  tab.press("h")
  wait(500ms)
  tab.press("p")
  tab
}

test "a hunt waits out a pause, and a shift-click on the same squid doesn't end it" {
  set_time_limit(5m)
  tab = open_paused_hunt()
  wait(3s)
  before = tab.screen()
  wait(3s)
  expect tab.screen() == before and is_hunting(tab)
  press_at(tab, :shift_click, (640.0, 360.0))
  expect tab.screen() == before

  tab.press("p")
  expect becomes_true(4500ms, () => tab.is_visible(eaten))
}

type CallOff = key | button | another_squid | unfollow

test "calling a hunt off in a pause leaves the sea paused" {
  set_time_limit(5m)
  tab = open_paused_hunt()
  match each(CallOff.key, :button, :another_squid, :unfollow) {
    :key => tab.press("h")
    :button => tab.click("Hunt it")
    :another_squid => press_at(tab, :shift_click, (640.0, 500.0))
    :unfollow => for _ in 0..2 { tab.press("f") }
  }

  expect is_paused(tab) and not is_hunting(tab)
}

test "H does nothing with no squid followed, and nor does the button while I hold my hunter" {
  set_time_limit(5m)
  tab = open_paused(after: 300ms)
  wait(300ms)
  before = tab.screen()
  tab.press("h")
  expect tab.screen() == before and is_paused(tab)

  press_at(tab, :shift_click, right)
  hold_at(tab, :touch, (400.0, 300.0))
  tab.press("h")
  expect not is_hunting(tab)
  wait(2s)
  tab.press("p")
  tab.press_in("Hunt it", "enter")
  expect not is_hunting(tab) and is_paused(tab)

  tab.press("f")
  wait(2s)
  look(tab)
  expect any y in 292..304 by 4 { has_green(tab, 390, y, 20) }
}

test "taking hold of my hunter by a pointer ends a hunt, and letting go doesn't bring it back" {
  tab = open_tab("/")
  tab.press("f")
  tab.click("Hunt it")
  tab.point_at(css(".sea"), 640.0, 400.0)
  expect is_hunting(tab)
  tab.pointer_down()
  expect not is_hunting(tab)
  tab.pointer_up()
  expect not is_hunting(tab)
}

test "holding H down counts as one press, and the help lists it" {
  tab = open_tab("/")
  tab.press("f")
  tab.key_down("h")
  tab.key_repeat("h")
  expect is_hunting(tab)

  tab.key_up("h")
  tab.click("How it works")
  expect tab.texts(css("dialog dt")).has("Hunt the squid that you're following, or stop")
}

test "a second click or tap on Follow the cause, once that has gone, changes nothing" {
  set_time_limit(5m)
  how = each(Press.click, :touch)
  tab = open_paused(after: 2s)
  tab.press("t")
  press_at(tab, :shift_click, (785.0, 560.0))
  expect tab.has_text(css(".origin"), "steps up")

  button = tab.bounding_box("Follow the cause")
  at = (button.x + button.width / 2.0, button.y + button.height / 2.0)
  press_at(tab, how, at, on: "body")
  card = tab.texts(css(".diary"))
  expect not tab.is_visible("Follow the cause") and not tab.has_text(css(".reach"), "none")

  press_at(tab, how, at, on: "body")
  expect is_paused(tab)
  wait(1s)
  expect tab.texts(css(".diary")) == card
}

test "a press or a shift-click on the card, the inset or the table leaves a paused hunt as it is" {
  set_time_limit(5m)
  tab = open_paused_hunt()
  card = (200.0, 665.0)
  inset = (1140.0, 580.0)
  causes = (100.0, 120.0)
  wait(300ms)
  expect is_paused(tab) and is_hunting(tab)
  for at in [card, inset] { expect is_ignored(tab, :click, at) }
  tab.press("t")
  expect is_ignored(tab, :click, causes)
  for at in [card, inset, causes] { expect is_ignored(tab, :shift_click, at) }
  expect is_paused(tab) and is_hunting(tab)

  press_at(tab, :click, (640.0, 200.0))
  expect not is_paused(tab) and not is_hunting(tab)
}

test "a press on the title takes hold of my hunter, and the drag goes on over the inset and ends there" {
  set_time_limit(5m)
  tab = open_paused(after: 300ms)
  hold_at(tab, :click, (150.0, 640.0), on: "body")
  expect not is_paused(tab)
  point_at(tab, (1140.0, 580.0), on: "body")
  wait(2s)
  tab.pointer_up()
  tab.press("p")
  look(tab)
  expect any y in 572..588 by 4 { has_green(tab, 1125, y, 30) }

  tab.press("f")
  tab.press("h")
  expect is_hunting(tab)
}

// The figure that the card gives for the water, the eyes, the lamp, the reserve or the gut.
fn figure(tab: BrowserTab, label: Str) -> Int {
  row = tab.texts(css(".diary dt")).find_where(text => text == label) else panic("no such row")
  numbers(tab, ".diary .amount")[row]
}

// The card has this heading, and shows all of it on the smallest phone.
fn expect_heading(tab: BrowserTab, words: Str) {
  for (width, height) in [(320, 568), (568, 320)] {
    tab.resize(width, height)
    for _ in 0..2 {
      tab.press("t")
      expect tab.texts(css(".diary h2")) == [words]
      expect not tab.overflows_horizontally(css(".diary, .diary h2"))
      heading = tab.bounding_box(css(".diary h2"))
      expect heading.y >= 0.0 and heading.x + heading.width <= F64(width)
      expect not tab.bounding_boxes(css(".tools, .trails, .moon, .inset, .causes"))
        .any(box => box.overlaps(heading))
    }
  }
}

test "a squid that rests with nothing in its gut isn't said to be digesting" {
  set_time_limit(5m)
  tab = open_paused(after: 1m)
  press_at(tab, :shift_click, (750.0, 500.0))
  expect figure(tab, "Gut") == 0
  expect_heading(tab, "Resting, with an empty gut")
}

test "a full squid that's still in bright water is only said to be seeking the dark" {
  set_time_limit(5m)
  tab = open_sea(window: laptop)
  wait(300ms)
  tab.press("f")
  wait(14s)
  tab.press("p")
  expect figure(tab, "The water") > 300 and figure(tab, "Gut") > 8000
  expect_heading(tab, "Digesting, and seeking the dark")
}
