// Trails on the page: their button, the table of causes, the threads and the way to a cause.
import shading { Vec2, vec2 }
import test_tabs { BrowserTab, TestColor, becomes_true, css, open_tab, role, wait }
import ../diary { Diary }
import ../draw/camera { Lens, Span }
import ../draw/threads
import ../rules/roots { Roots }
import ../rules/source { Shade }
import ../rules/tally { Tally }
import ../rules/trail { Cause }
import ../sea/tracing
import ../sea/world { World }
import ./pixels { across_inset_ring, brightness, look }
import ./twins { cause_of, open_with_twin, tallest_trail }
import ./visit { counts_in, is_paused, laptop, numbers, open_sea, pixel_of, press_at }

with test_tabs

test "trails start off, and the button or T turns them on and off, and leaves a pause as it is" {
  tab = open_tab("/")
  is_by_key = each(true, false)
  tab.click("Pause")
  before = tab.screen()
  expect tab.count(css(".causes")) == 0 and tab.attribute("Trails", "aria-pressed") == "false"

  if is_by_key { tab.press("t") } else { tab.click("Trails") }
  expect tab.attribute("Trails", "aria-pressed") == "true" and is_paused(tab)
  expect tab.name_of(role(:table)) == "Where the mistakes began"
  expect tab.texts(css(".causes th[scope=col]")) == ["Cause", "Showing", "Caught"]
  expect tab.texts(css(".causes td:first-child"))
    == ["Out of energy", "Lamp catching up", "Hunter's shadow", "Ink"]
  expect showing_by_cause(tab) == [25, 0, 0, 0] and caught_by_cause(tab) == [0, 0, 0, 0]
  expect tab.texts(css(".causes > p")) == ["0 of the caught were only copying"]

  if is_by_key { tab.press("t") } else { tab.click("Trails") }
  expect tab.screen() == before
}

test "the help explains trails, and a third hint points to them until they've been turned on" {
  tab = open_tab("/")
  tab.press("a")
  tab.press("left")
  expect tab.texts(css(".hint")) == ["Turn on Trails to trace the mistakes"]
  tab.press("t")
  tab.press("t")
  expect tab.count(css(".hint")) == 0

  tab.click("How it works")
  expect tab.has_text(role(:dialog), "Trails trace each mistake back to where it began.")
  expect tab.texts(css("dialog dt")).has("Turn trails on or off")
}

// ## The table of causes

fn showing_by_cause(tab: BrowserTab) -> List<Int> { numbers(tab, ".causes td:nth-child(2)") }

fn caught_by_cause(tab: BrowserTab) -> List<Int> { numbers(tab, ".causes td:nth-child(3)") }

fn showing_in_title(tab: BrowserTab) -> Int { counts_in(tab, ".title")[1..].sum() }

test "after lightning, the table counts all that the title does, and mostly as lamps catching up" {
  set_time_limit(5m)
  tab = open_sea()
  tab.press("t")
  wait(1s)
  tab.press("l")
  wait(500ms)
  tab.press("p")
  wait(500ms)

  showing = showing_by_cause(tab)
  expect showing.sum() == showing_in_title(tab) and showing.sum() > 3000 and showing[1] > 2500

  // They're already those of the paused moment, so a fresh reading is the same.
  tab.press("t")
  tab.press("t")
  expect showing_by_cause(tab) == showing
}

test "all three hunters' catches are counted once, with trails off or on" {
  set_time_limit(5m)
  tab = open_sea()
  wait(6s)
  tab.press("t")
  expect caught_by_cause(tab) == [3, 0, 0, 0] and tab.texts(css(".meals")) == ["1 caught"]

  expect becomes_true(20s, () => caught_by_cause(tab).sum() > 3)
  expect showing_by_cause(tab).sum() == showing_in_title(tab)
  tab.press("p")
  caught = caught_by_cause(tab)
  expect caught.sum() == 4
  tab.press("t")
  wait(1s)
  tab.press("t")
  expect caught_by_cause(tab) == caught
}

test "a catch brings the trails up to date at once, so none is left leading to the hatchling" {
  set_time_limit(5m)
  tab = open_sea()
  tab.press("t")
  expect becomes_true(5s, () => caught_by_cause(tab).sum() > 0)

  var twin = World()
  while twin.just_eaten.is_empty() { twin.step() }
  expected = Tally.of(tracing.showing(twin))
  expect showing_by_cause(tab) == Cause.all.map(cause => Int(expected.under(cause)))
}

test "the line under the table counts the caught that were only copying, as one and then as two" {
  set_time_limit(20m)
  tab = open_sea(window: laptop)
  tab.press("t")
  wait(60s)
  expect tab.texts(css(".causes > p")) == ["1 of the caught was only copying"]
  wait(10s)
  expect tab.texts(css(".causes > p")) == ["2 of the caught were only copying"]
}

// ## The threads, and following them

// The colors of the five pixels across a place.
fn colors_at(tab: BrowserTab, at: Vec2) -> List<TestColor> {
  (x, y) = pixel_of(at)
  List.filled_by(5, k => tab.color_at(css(".sea"), x + F64(k - 2), y))
}

fn reddest(colors: [TestColor]) -> TestColor {
  colors.max_by(color => color.r) else panic("no colors")
}

test "trails draw purple and gold threads and mark their causes, and leave the inset as it was" {
  set_time_limit(20m)
  (tab, twin) = open_with_twin()

  // The middle of the longest thread of each shade, and a place just over a cause.
  expected = Roots.of(tracing.showing(twin))
  var places = List<Vec2>()
  for shade in Shade.all {
    ends = expected.threads
      .filter(thread => thread.shade == shade)
      .map(thread => (threads.place_of(thread.from, twin, 0), threads.place_of(thread.to, twin, 0)))
      .filter(((from, _)) => 25 < from.x < 175 and from.y < 50)
    (from, to) = ends.max_by(((from, to)) => from.y - to.y) else panic("there's no thread")
    places.push(from.mix(to, 0.5))
  }

  causes = expected.marks.map(mark => threads.place_of(mark.on, twin, 0))
  places.push((causes.min_by(at => (at.x - 100).abs()) else panic("there's no mark")) - vec2(0, 1))

  look(tab)
  (before, inset_before) = (places.map(at => colors_at(tab, at)), across_inset_ring(tab))
  tab.press("t")
  look(tab)
  [purple, gold, mark] = places.map(at => reddest(colors_at(tab, at))) else panic("three places")
  expect purple.r > reddest(before[0]).r + 25 and purple.b > purple.r > purple.g
  expect gold.r > reddest(before[1]).r + 10 and gold.r > gold.g > gold.b
  expect brightness(mark) > 600 and not before[2].any(color => brightness(color) > 600)
  expect across_inset_ring(tab) == inset_before

  tab.press("t")
  look(tab)
  expect places.map(at => colors_at(tab, at)) == before
}

test "the card of a squid that's copying leads to its cause, and the sea stays paused" {
  set_time_limit(5m)
  (tab, twin) = open_with_twin()
  trail = tallest_trail(twin)
  tab.press("t")
  press_at(tab, :shift_click, pixel_of(twin.swarm.squid[trail.squid].at))
  expect tab.has_text(css(".verdict"), "it's copying what's above it")
  expect tab.has_text(css(".origin"), "It began {trail.steps.size} steps up, with a squid")

  tab.click("Follow the cause")
  :squid(cause) = cause_of(trail) else panic("it's a squid")
  reach =
    tracing.showing(twin).count(other => cause_of(other) == :squid(cause) and other.squid != cause)
  expect reach >= 1 and tab.texts(css(".reach")) == ["It misleads {reach} squid"]
  expect tab.texts(css(".verdict")) == [Diary.of(twin, cause, none).verdict()]
  expect is_paused(tab) and not tab.is_visible("Follow the cause")

  // The keys still work, though the button that had the focus has gone.
  tab.press("p")
  expect not is_paused(tab)
}

test "the window comes to hold a followed squid and its cause, with a bold trail between them" {
  set_time_limit(5m)
  (tab, twin) = open_with_twin()
  trail = tallest_trail(twin)
  squid = twin.swarm.squid[trail.squid].at
  tab.press("t")
  press_at(tab, :shift_click, pixel_of(squid))
  wait(4s)
  look(tab)

  // The same lens as the page's, to say where the trail is in the window.
  (box, window) = (tab.bounding_box(css(".clearing")), vec2(960, 630))
  (corner, size) = (vec2(F32(box.x), F32(box.y)), vec2(F32(box.width), F32(box.height)))
  places = [squid] + trail.steps.map(step => threads.place_of(step.by, twin, 0))
  var same_lens = Lens()
  clearing = Span { low: corner / window, high: (corner + size) / window }
  same_lens.track(squid, 4)
  same_lens.frame(places.map(at => at - squid), clearing, 4)
  view_now = same_lens.camera(window.x / window.y)
  pixels = places.map(at => (at - view_now.top_left) / view_now.size * window)

  // The close view alone is 29 units tall, with the squid in its middle.
  expect squid.y - (places.last() else squid).y > 20
  expect pixels.all(at => at == at.max(corner).min(corner + size))
  for k in 1..pixels.size {
    middle = pixels[k - 1].mix(pixels[k], 0.5)
    across =
      List.filled_by(9, x => tab.color_at(css(".sea"), F64(middle.x) + F64(x - 4), F64(middle.y)))
    expect across.any(color => brightness(color) > 550)
      and across.any(color => brightness(color) < 150)
  }
}
