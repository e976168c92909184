import test_tabs { BrowserTab, becomes_true, css, open_tab, role, wait }
import ./sea/trails
import ./sea/world { World }
import ./visit { counts_in, is_paused, numbers, open_sea }

with test_tabs

fn showing_by_cause(tab: BrowserTab) -> List<Int> { numbers(tab, ".causes td:nth-child(2)") }

fn caught_by_cause(tab: BrowserTab) -> List<Int> { numbers(tab, ".causes td:nth-child(3)") }

fn showing_in_title(tab: BrowserTab) -> Int { counts_in(tab, ".title")[1..].sum() }

test "trails start off, and the button or T turns them on and off, and leaves a pause as it is" {
  tab = open_tab("/")
  is_by_key = each(true, false)
  tab.click("Pause")
  before = tab.screen()
  expect tab.count(css(".causes")) == 0 and tab.attribute("Trails", "aria-pressed") == "false"

  if is_by_key { tab.press("t") } else { tab.click("Trails") }
  expect tab.attribute("Trails", "aria-pressed") == "true" and is_paused(tab)
  expect tab.name_of(role(:table)) == "Where the mistakes began"
  expect tab.texts(css(".causes th[scope=col]")) == ["Cause", "Showing", "Caught"]
  expect tab.texts(css(".causes td:first-child"))
    == ["Out of energy", "Lamp catching up", "Hunter's shadow", "Ink"]
  expect showing_by_cause(tab) == [25, 0, 0, 0] and caught_by_cause(tab) == [0, 0, 0, 0]
  expect tab.texts(css(".causes > p")) == ["0 of the caught were only copying"]

  if is_by_key { tab.press("t") } else { tab.click("Trails") }
  expect tab.screen() == before
}

test "holding T down doesn't make the trails flicker" {
  tab = open_tab("/")
  tab.key_down("t")
  tab.key_repeat("t")
  expect tab.count(css(".causes")) == 1
}

test "the help explains trails, and a third hint points to them until they've been turned on" {
  tab = open_tab("/")
  tab.press("a")
  tab.press("left")
  expect tab.texts(css(".hint")) == ["Turn on Trails to trace the mistakes"]
  tab.press("t")
  tab.press("t")
  expect tab.count(css(".hint")) == 0

  tab.click("How it works")
  expect tab.has_text(role(:dialog), "Trails trace each mistake back to where it began.")
  expect tab.texts(css("dialog dt")).has("Turn trails on or off")
}

test "on a small phone the hint fits, and the message for an eaten squid leaves the table in sight" {
  set_time_limit(5m)
  tab = open_sea()
  wait(300ms)
  tab.press("t")
  tab.press("f")
  expect becomes_true(4s, () => tab.count(css(".toast")) == 1)
  for (width, height) in [(320, 568), (568, 320)] {
    tab.resize(width, height)
    message = tab.bounding_box(css(".toast"))
    expect message.x >= 0.0 and message.x + message.width <= F64(width)
    expect not tab.bounding_boxes(css(".causes, .trails, .inset canvas"))
      .any(box => box.overlaps(message))
  }

  tab.reload()
  tab.resize(320, 568)
  tab.press("a")
  tab.press("left")
  expect tab.bounding_box(css(".hint")).width < 320.0
}

test "after lightning, the table counts all that the title does, and mostly as lamps catching up" {
  set_time_limit(5m)
  tab = open_sea()
  tab.press("t")
  wait(1s)
  tab.press("l")
  wait(500ms)
  tab.press("p")
  wait(500ms)

  showing = showing_by_cause(tab)
  expect showing.sum() == showing_in_title(tab) and showing.sum() > 3000 and showing[1] > 2500

  // They're already those of the paused moment, so a fresh reading is the same.
  tab.press("t")
  tab.press("t")
  expect showing_by_cause(tab) == showing
}

test "all three hunters' catches are counted once, with trails off or on" {
  set_time_limit(5m)
  tab = open_sea()
  wait(6s)
  tab.press("t")
  expect caught_by_cause(tab) == [3, 0, 0, 0] and tab.texts(css(".meals")) == ["1 caught"]

  expect becomes_true(20s, () => caught_by_cause(tab).sum() > 3)
  expect showing_by_cause(tab).sum() == showing_in_title(tab)
  tab.press("p")
  caught = caught_by_cause(tab)
  expect caught.sum() == 4
  tab.press("t")
  wait(1s)
  tab.press("t")
  expect caught_by_cause(tab) == caught
}

test "a catch brings the trails up to date at once, so none is left leading to the hatchling" {
  set_time_limit(5m)
  tab = open_sea()
  tab.press("t")
  expect becomes_true(5s, () => caught_by_cause(tab).sum() > 0)

  var twin = World()
  while twin.just_eaten.is_empty() { twin.step() }
  expected = Tally.of(trails.showing(twin))
  expect showing_by_cause(tab) == Cause.all.map(cause => Int(expected.under(cause)))
}
