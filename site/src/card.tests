// The card and its hunts, and the presses and keys that mustn't disturb them.
import test_tabs { BrowserTab, becomes_true, css, open_tab, wait }
import ./visit { look, open_sea }

with test_tabs

// The pixels of two squid that are out of energy, far from my hunter, which starts at (613, 603).
const right = (1095.0, 268.0)
const left = (95.0, 255.0)

const eaten = "Your squid stood out, and was eaten."

// A fresh page of 1280 by 720, paused 0.3 seconds after it opens.
fn open_paused() -> BrowserTab {
  tab = open_sea()
  tab.resize(1280, 720)
  wait(300ms)
  tab.press("p")
  tab
}

fn shift_click(tab: BrowserTab, at: (F64, F64)) {
  tab.point_at(css(".sea"), at.0, at.1)
  tab.key_down("shift")
  tab.pointer_down()
  tab.pointer_up()
  tab.key_up("shift")
}

fn is_pressed(tab: BrowserTab) -> Bool { tab.attribute("Hunt it", "aria-pressed") == "true" }

fn is_following(tab: BrowserTab) -> Bool { tab.count(css(".diary")) == 1 }

test "Hunt it brings my hunter to a far squid, which it rings and eats" {
  set_time_limit(5m)
  tab = open_paused()
  shift_click(tab, right)
  expect tab.texts(css(".verdict")) == ["97% too dark: it's out of energy"] and not is_pressed(tab)
  tab.click("Hunt it")
  expect tab.is_visible("Pause") and is_pressed(tab)

  // The squid is in the middle of the close view, where a unit is 25 pixels.
  wait(2600ms)
  look(tab)
  expect tab.texts(css(".verdict")) == ["93% too dark: it's out of energy"]
  expect tab.texts(css(".doing")) == ["Staring at one 93% too dark"] and is_pressed(tab)
  expect has_green(tab, 580, 360, 60) and has_green(tab, 640, 360, 60)
  expect any y in 58..64 { has_green(tab, 580, y * 10, 120) }

  expect becomes_true(2200ms, () => tab.is_visible(eaten))
  expect tab.texts(css(".meals")) == ["1 caught"] and not is_following(tab)
}

// Whether a row of pixels that starts here has the green of my hunter's eyes or its ring.
fn has_green(tab: BrowserTab, x: Int, y: Int, width: Int) -> Bool {
  any k in 0..width {
    visit.is_hunter_green(tab.color_at(css(".sea"), F64(x + k), F64(y)))
  }
}

test "H hunts with trails on too, and the catch is counted once, by its cause" {
  set_time_limit(5m)
  tab = open_paused()
  tab.press("t")
  shift_click(tab, left)
  tab.press("h")
  expect becomes_true(3300ms, () => tab.has_text(css(".doing"), "Striking"))

  // The other two hunters have each had a meal by now.
  expect tab.texts(css(".causes td:last-child")) == ["2", "0", "0", "0"]
  expect becomes_true(1700ms, () => tab.is_visible("{eaten} It was out of energy."))
  expect tab.texts(css(".causes td:last-child")) == ["3", "0", "0", "0"]
  expect tab.texts(css(".meals")) == ["1 caught"]
}

test "H, an arrow or F calls a hunt off, and my hunter gives up less than halfway there" {
  set_time_limit(5m)

  // Halfway is at x = 854, and the arrow takes it back about 70 pixels.
  (key, x) = each(("h", 720), ("left", 620), ("f", 720))
  tab = open_paused()
  shift_click(tab, right)

  // The view closes in meanwhile, so my hunter is outside the window.
  wait(2s)
  tab.press("h")
  wait(500ms)
  tab.press(key)
  expect if key == "f" { not is_following(tab) } else { not is_pressed(tab) }

  wait(1s)
  tab.press("p")
  if key != "f" { tab.press("f") }
  wait(2s)
  look(tab)
  expect any y in 47..54 { has_green(tab, x, y * 10, 130) }
}

test "a squid whose hunt was called off is still followed and uneaten" {
  set_time_limit(5m)
  tab = open_paused()
  shift_click(tab, right)
  tab.press("h")
  wait(500ms)
  tab.press(each("h", "left"))
  wait(3500ms)
  expect is_following(tab) and not is_pressed(tab) and not tab.is_visible(eaten)
}

// Starts a hunt, and pauses half a second later.
fn open_paused_hunt() -> BrowserTab {
  tab = open_paused()
  shift_click(tab, right)
  tab.press("h")
  wait(500ms)
  tab.press("p")
  tab
}

test "a hunt waits out a pause, and a shift-click on the same squid doesn't end it" {
  set_time_limit(5m)
  tab = open_paused_hunt()
  wait(3s)
  before = tab.screen()
  wait(3s)
  expect tab.screen() == before and is_pressed(tab)
  shift_click(tab, (640.0, 360.0))
  expect tab.screen() == before

  tab.press("p")
  expect becomes_true(4500ms, () => tab.is_visible(eaten))
}

type CallOff = key | button | another_squid | unfollow

test "calling a hunt off in a pause leaves the sea paused" {
  set_time_limit(5m)
  tab = open_paused_hunt()
  match each(CallOff.key, :button, :another_squid, :unfollow) {
    :key => tab.press("h")
    :button => tab.click("Hunt it")
    :another_squid => shift_click(tab, (640.0, 500.0))
    :unfollow => for _ in 0..2 { tab.press("f") }
  }

  expect tab.is_visible("Play") and not is_pressed(tab)
}

test "H does nothing with no squid followed, and nor does the button while I hold my hunter" {
  set_time_limit(5m)
  tab = open_paused()
  wait(300ms)
  before = tab.screen()
  tab.press("h")
  expect tab.screen() == before and tab.is_visible("Play")

  shift_click(tab, right)
  tab.finger_down(css(".sea"), 400.0, 300.0)
  tab.press("h")
  expect not is_pressed(tab)
  wait(2s)
  tab.press("p")
  tab.press_in("Hunt it", "enter")
  expect not is_pressed(tab) and tab.is_visible("Play")

  tab.press("f")
  wait(2s)
  look(tab)
  expect any y in 292..304 by 4 { has_green(tab, 390, y, 20) }
}

test "taking hold of my hunter by a pointer ends a hunt, and letting go doesn't bring it back" {
  tab = open_tab("/")
  tab.press("f")
  tab.click("Hunt it")
  tab.point_at(css(".sea"), 640.0, 400.0)
  expect is_pressed(tab)
  tab.pointer_down()
  expect not is_pressed(tab)
  tab.pointer_up()
  expect not is_pressed(tab)
}

test "holding H down counts as one press, and the help lists it" {
  tab = open_tab("/")
  tab.press("f")
  tab.key_down("h")
  tab.key_repeat("h")
  expect is_pressed(tab)

  tab.key_up("h")
  tab.click("How it works")
  expect tab.texts(css("dialog dt")).has("Hunt the squid that you're following, or stop")
}

// Presses at a pixel of the window, whatever is there.
fn press_at(tab: BrowserTab, at: (F64, F64)) {
  tab.point_at(css("body"), at.0, at.1)
  tab.pointer_down()
  tab.pointer_up()
}

fn touch_at(tab: BrowserTab, at: (F64, F64)) {
  tab.finger_down(css("body"), at.0, at.1)
  tab.finger_up()
}

test "a second click or tap on Follow the cause, once that has gone, changes nothing" {
  set_time_limit(5m)
  is_touch = each(false, true)
  tab = open_sea()
  tab.resize(1280, 720)
  wait(2s)
  tab.press("p")
  tab.press("t")
  shift_click(tab, (785.0, 560.0))
  expect tab.has_text(css(".origin"), "steps up")

  button = tab.bounding_box("Follow the cause")
  at = (button.x + button.width / 2.0, button.y + button.height / 2.0)
  if is_touch { touch_at(tab, at) } else { press_at(tab, at) }
  card = tab.texts(css(".diary"))
  expect not tab.is_visible("Follow the cause") and not tab.has_text(css(".reach"), "none")

  if is_touch { touch_at(tab, at) } else { press_at(tab, at) }
  expect tab.is_visible("Play")
  wait(1s)
  expect tab.texts(css(".diary")) == card
}

test "a press or a shift-click on the card, the inset or the table leaves a paused hunt as it is" {
  set_time_limit(5m)
  tab = open_paused_hunt()
  card = (200.0, 665.0)
  inset = (1140.0, 580.0)
  causes = (100.0, 120.0)
  wait(300ms)
  expect_no_change(tab, [card, inset])
  tab.press("t")
  expect_no_change(tab, [causes])
  tab.key_down("shift")
  expect_no_change(tab, [card, inset, causes])
  tab.key_up("shift")

  press_at(tab, (640.0, 200.0))
  expect tab.is_visible("Pause") and not is_pressed(tab)
}

fn expect_no_change(tab: BrowserTab, places: [(F64, F64)]) {
  before = tab.screen()
  for at in places {
    press_at(tab, at)
    expect tab.is_visible("Play") and is_pressed(tab) and tab.screen() == before
  }
}

test "a press on the title takes hold of my hunter, and the drag goes on over the inset and ends there" {
  set_time_limit(5m)
  tab = open_paused()
  tab.point_at(css("body"), 150.0, 640.0)
  tab.pointer_down()
  expect tab.is_visible("Pause")
  tab.point_at(css("body"), 1140.0, 580.0)
  wait(2s)
  tab.pointer_up()
  tab.press("p")
  look(tab)
  expect any y in 572..588 by 4 { has_green(tab, 1125, y, 30) }

  tab.press("f")
  tab.press("h")
  expect is_pressed(tab)
}

// The figure that the card gives for the water, the eyes, the lamp, the reserve or the gut.
fn figure(tab: BrowserTab, label: Str) -> Int {
  row = tab.texts(css(".diary dt")).find_where(text => text == label) else panic("no such row")
  tab.texts(css(".diary .amount"))[row].replace(",", "").to_int() else panic("not a number")
}

// The card has this heading, and shows all of it on the smallest phone.
fn expect_heading(tab: BrowserTab, words: Str) {
  for (width, height) in [(320, 568), (568, 320)] {
    tab.resize(width, height)
    for _ in 0..2 {
      tab.press("t")
      expect tab.texts(css(".diary h2")) == [words]
      expect not tab.overflows_horizontally(css(".diary, .diary h2"))
      heading = tab.bounding_box(css(".diary h2"))
      expect heading.y >= 0.0 and heading.x + heading.width <= F64(width)
      expect not tab.bounding_boxes(css(".tools, .trails, .moon, .inset, .causes"))
        .any(box => box.overlaps(heading))
    }
  }
}

test "a squid that rests with nothing in its gut isn't said to be digesting" {
  set_time_limit(5m)
  tab = open_sea()
  tab.resize(1280, 720)
  wait(1m)
  tab.press("p")
  shift_click(tab, (750.0, 500.0))
  expect figure(tab, "Gut") == 0
  expect_heading(tab, "Resting, with an empty gut")
}

test "a full squid that's still in bright water is only said to be seeking the dark" {
  set_time_limit(5m)
  tab = open_sea()
  tab.resize(1280, 720)
  wait(300ms)
  tab.press("f")
  wait(14s)
  tab.press("p")
  expect figure(tab, "The water") > 300 and figure(tab, "Gut") > 8000
  expect_heading(tab, "Digesting, and seeking the dark")
}
