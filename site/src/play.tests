import test_tabs { BrowserTab, TestColor, becomes_true, css, open_tab, wait }
import ./draw/roots as drawing
import ./rules/source { Caster, Shade }
import ./visit { brightness, look, open_sea }

with test_tabs

// Lets the page run for a moment and pauses it, and returns a sea that has got to the same tick.
fn paused_sea(tab: BrowserTab) -> World {
  wait(1350ms)
  tab.press("p")
  wait(500ms)

  var twin = World()
  counts = visit.counts(tab, ".title")
  for _ in 0..45 {
    twin.step()
    census = Report.of(twin).swarm
    if counts == [census.hidden, census.dark, census.bright] { return twin }
  }

  panic("no tick has the page's counts")
}

// The colors of the five pixels across a place.
fn colors_at(tab: BrowserTab, at: Vec2) -> List<TestColor> {
  (x, y) = visit.to_pixels(F64(at.x), F64(at.y))
  List.filled_by(5, k => tab.color_at(css(".sea"), x + F64(k - 2), y))
}

fn reddest(colors: [TestColor]) -> TestColor {
  colors.max_by(color => color.r) else panic("no colors")
}

test "trails draw purple and gold threads and mark their causes, and leave the inset as it was" {
  set_time_limit(5m)
  tab = open_sea()
  twin = paused_sea(tab)

  // The middle of the longest thread of each shade, and a place just over a cause.
  expected = Roots.of(tracing.showing(twin))
  var places = List<Vec2>()
  for shade in Shade.all {
    ends = expected.threads
      .filter(thread => thread.shade == shade)
      .map(thread => (drawing.place_of(thread.from, twin, 0), drawing.place_of(thread.to, twin, 0)))
      .filter(((from, _)) => 25 < from.x < 175 and from.y < 50)
    (from, to) = ends.max_by(((from, to)) => from.y - to.y) else panic("there's no thread")
    places.push(from.mix(to, 0.5))
  }

  causes = expected.marks.map(mark => drawing.place_of(mark.on, twin, 0))
  places.push((causes.min_by(at => (at.x - 100).abs()) else panic("there's no mark")) - vec2(0, 1))

  look(tab)
  (before, inset_before) = (places.map(at => colors_at(tab, at)), visit.across_inset_ring(tab))
  tab.press("t")
  look(tab)
  [purple, gold, mark] = places.map(at => reddest(colors_at(tab, at))) else panic("three places")
  expect purple.r > reddest(before[0]).r + 25 and purple.b > purple.r > purple.g
  expect gold.r > reddest(before[1]).r + 10 and gold.r > gold.g > gold.b
  expect brightness(mark) > 600 and not before[2].any(color => brightness(color) > 600)
  expect visit.across_inset_ring(tab) == inset_before

  tab.press("t")
  look(tab)
  expect places.map(at => colors_at(tab, at)) == before
}

test "with trails on, F follows my hunter's target, and the message says why it was eaten" {
  set_time_limit(5m)
  tab = open_sea()
  wait(300ms)
  tab.press("t")
  if each(true, false) { tab.press("f") } else { tab.click("Follow a squid") }
  error = tab.texts(css(".doing"))[0].replace("Staring at one ", "")
  expect tab.texts(css(".verdict")) == ["{error}: it's out of energy"]
  expect tab.texts(css(".origin")).all(text => text == "")
    and not tab.is_visible("Follow the cause")

  expect becomes_true(4s, () => tab.count(css(".diary")) == 0)
  expect tab.texts(css(".meals")) == ["1 caught"]
  expect tab.is_visible("Your squid stood out, and was eaten. It was out of energy.")
}

test "with no target, F follows the nearest squid, whose card only tells of trails while they're on" {
  tab = open_tab("/")
  tab.press("f")
  plain = tab.texts(css(".diary p, .diary .amount"))
  tab.press("f")

  tab.press("t")
  tab.press("f")
  expect tab.texts(css(".diary p:not(.origin), .diary .amount")) == plain + ["It misleads none"]
  tab.press("t")
  expect tab.texts(css(".diary p, .diary .amount")) == plain
}

fn cause_of(trail: Trail) -> Caster { trail.steps.last()?.by else :squid(trail.squid) }

// The trail that reaches the farthest up, of those that have several steps and end at a squid.
fn tallest_trail(twin: World) -> Trail {
  tracing.showing(twin)
      .filter(trail => trail.steps.size >= 3 and cause_of(trail) is :squid(_))
      .max_by(
        trail => twin.swarm.squid[trail.squid].at.y - drawing.place_of(cause_of(trail), twin, 0).y
      )
    else panic("there's no such trail")
}

fn shift_click(tab: BrowserTab, at: Vec2) {
  visit.point_at(tab, F64(at.x), F64(at.y))
  tab.key_down("shift")
  tab.pointer_down()
  tab.pointer_up()
  tab.key_up("shift")
}

test "the card of a squid that's copying leads to its cause, and the sea stays paused" {
  set_time_limit(5m)
  tab = open_sea()
  twin = paused_sea(tab)
  trail = tallest_trail(twin)
  tab.press("t")
  shift_click(tab, twin.swarm.squid[trail.squid].at)
  expect tab.has_text(css(".verdict"), "it's copying what's above it")
  expect tab.has_text(css(".origin"), "It began {trail.steps.size} steps up, with a squid")

  tab.click("Follow the cause")
  :squid(cause) = cause_of(trail) else panic("it's a squid")
  misled =
    tracing.showing(twin).count(other => cause_of(other) == :squid(cause) and other.squid != cause)
  expect misled >= 1 and tab.texts(css(".reach")) == ["It misleads {misled} squid"]
  expect tab.texts(css(".verdict")) == [Diary.of(twin, cause, none).verdict()]
  expect tab.is_visible("Play") and not tab.is_visible("Follow the cause")

  // The keys still work, though the button that had the focus has gone.
  tab.press("p")
  expect tab.is_visible("Pause")
}
