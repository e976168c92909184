import test_tabs { BrowserTab, TestColor, css, wait }
import ./draw/roots as drawing
import ./rules/source { Shade }
import ./visit { brightness, look, open_sea }

with test_tabs

// Lets the page run for a moment and pauses it, and returns a sea that has got to the same tick.
fn paused_sea(tab: BrowserTab) -> World {
  wait(1350ms)
  tab.press("p")
  wait(500ms)

  var twin = World()
  counts = visit.counts(tab, ".title")
  for _ in 0..45 {
    twin.step()
    census = Report.of(twin).swarm
    if counts == [census.hidden, census.dark, census.bright] { return twin }
  }

  panic("no tick has the page's counts")
}

// The colors of the five pixels across a place.
fn colors_at(tab: BrowserTab, at: Vec2) -> List<TestColor> {
  (x, y) = visit.to_pixels(F64(at.x), F64(at.y))
  List.filled_by(5, k => tab.color_at(css(".sea"), x + F64(k - 2), y))
}

fn reddest(colors: [TestColor]) -> TestColor {
  colors.max_by(color => color.r) else panic("no colors")
}

test "trails draw purple and gold threads and mark their causes, and leave the inset as it was" {
  set_time_limit(5m)
  tab = open_sea()
  twin = paused_sea(tab)

  // The middle of the longest thread of each shade, and a place just over a cause.
  expected = Roots.of(tracing.showing(twin))
  var places = List<Vec2>()
  for shade in Shade.all {
    ends = expected.threads
      .filter(thread => thread.shade == shade)
      .map(thread => (drawing.place_of(thread.from, twin, 0), drawing.place_of(thread.to, twin, 0)))
      .filter(((from, _)) => 25 < from.x < 175 and from.y < 50)
    (from, to) = ends.max_by(((from, to)) => from.y - to.y) else panic("there's no thread")
    places.push(from.mix(to, 0.5))
  }

  causes = expected.marks.map(mark => drawing.place_of(mark.on, twin, 0))
  places.push((causes.min_by(at => (at.x - 100).abs()) else panic("there's no mark")) - vec2(0, 1))

  look(tab)
  (before, inset_before) = (places.map(at => colors_at(tab, at)), visit.across_inset_ring(tab))
  tab.press("t")
  look(tab)
  [purple, gold, mark] = places.map(at => reddest(colors_at(tab, at))) else panic("three places")
  expect purple.r > reddest(before[0]).r + 25 and purple.b > purple.r > purple.g
  expect gold.r > reddest(before[1]).r + 10 and gold.r > gold.g > gold.b
  expect brightness(mark) > 600 and not before[2].any(color => brightness(color) > 600)
  expect visit.across_inset_ring(tab) == inset_before

  tab.press("t")
  look(tab)
  expect places.map(at => colors_at(tab, at)) == before
}
