import test_tabs { BrowserTab, TestColor, becomes_true, css, open_tab, wait }
import ./draw/roots as drawing
import ./pixels { brightness, look }
import ./rules/source { Caster, Shade }
import ./visit {
  counts_in, is_following, is_hunting, is_paused, open_paused, open_sea, pixel_of, press_at, usual,
}

with test_tabs

// A page that has run for a moment and is paused, and a sea that has got to the same tick.
fn open_with_twin() -> (BrowserTab, World) {
  tab = open_paused(after: 1350ms, window: usual)
  wait(500ms)

  var twin = World()
  counts = counts_in(tab, ".title")
  for _ in 0..45 {
    twin.step()
    census = Report.of(twin).swarm
    if counts == [census.hidden, census.dark, census.bright] { return (tab, twin) }
  }

  panic("no tick has the page's counts")
}

// The colors of the five pixels across a place.
fn colors_at(tab: BrowserTab, at: Vec2) -> List<TestColor> {
  (x, y) = pixel_of(at)
  List.filled_by(5, k => tab.color_at(css(".sea"), x + F64(k - 2), y))
}

fn reddest(colors: [TestColor]) -> TestColor {
  colors.max_by(color => color.r) else panic("no colors")
}

test "trails draw purple and gold threads and mark their causes, and leave the inset as it was" {
  set_time_limit(5m)
  (tab, twin) = open_with_twin()

  // The middle of the longest thread of each shade, and a place just over a cause.
  expected = Roots.of(tracing.showing(twin))
  var places = List<Vec2>()
  for shade in Shade.all {
    ends = expected.threads
      .filter(thread => thread.shade == shade)
      .map(thread => (drawing.place_of(thread.from, twin, 0), drawing.place_of(thread.to, twin, 0)))
      .filter(((from, _)) => 25 < from.x < 175 and from.y < 50)
    (from, to) = ends.max_by(((from, to)) => from.y - to.y) else panic("there's no thread")
    places.push(from.mix(to, 0.5))
  }

  causes = expected.marks.map(mark => drawing.place_of(mark.on, twin, 0))
  places.push((causes.min_by(at => (at.x - 100).abs()) else panic("there's no mark")) - vec2(0, 1))

  look(tab)
  (before, inset_before) = (places.map(at => colors_at(tab, at)), pixels.across_inset_ring(tab))
  tab.press("t")
  look(tab)
  [purple, gold, mark] = places.map(at => reddest(colors_at(tab, at))) else panic("three places")
  expect purple.r > reddest(before[0]).r + 25 and purple.b > purple.r > purple.g
  expect gold.r > reddest(before[1]).r + 10 and gold.r > gold.g > gold.b
  expect brightness(mark) > 600 and not before[2].any(color => brightness(color) > 600)
  expect pixels.across_inset_ring(tab) == inset_before

  tab.press("t")
  look(tab)
  expect places.map(at => colors_at(tab, at)) == before
}

test "with trails on, F follows my hunter's target, and the message says why it was eaten" {
  set_time_limit(5m)
  tab = open_sea()
  wait(300ms)
  tab.press("t")
  if each(true, false) { tab.press("f") } else { tab.click("Follow a squid") }
  error = tab.texts(css(".doing"))[0].replace("Staring at one ", "")
  expect tab.texts(css(".verdict")) == ["{error}: it's out of energy"]
  expect tab.texts(css(".origin")).all(text => text == "")
    and not tab.is_visible("Follow the cause")

  expect becomes_true(4s, () => not is_following(tab))
  expect tab.texts(css(".meals")) == ["1 caught"]
  expect tab.is_visible("Your squid stood out, and was eaten. It was out of energy.")
}

test "with no target, F follows the nearest squid, whose card only tells of trails while they're on" {
  tab = open_tab("/")
  tab.press("f")
  plain = tab.texts(css(".diary p, .diary .amount"))
  tab.press("f")

  tab.press("t")
  tab.press("f")
  expect tab.texts(css(".diary p:not(.origin), .diary .amount")) == plain + ["It misleads none"]
  tab.press("t")
  expect tab.texts(css(".diary p, .diary .amount")) == plain
}

fn cause_of(trail: Trail) -> Caster { trail.steps.last()?.by else :squid(trail.squid) }

// The trail that reaches the farthest up, of those that have several steps and end at a squid.
fn tallest_trail(twin: World) -> Trail {
  tracing.showing(twin)
      .filter(trail => trail.steps.size >= 3 and cause_of(trail) is :squid(_))
      .max_by(
        trail => twin.swarm.squid[trail.squid].at.y - drawing.place_of(cause_of(trail), twin, 0).y
      )
    else panic("there's no such trail")
}

test "the card of a squid that's copying leads to its cause, and the sea stays paused" {
  set_time_limit(5m)
  (tab, twin) = open_with_twin()
  trail = tallest_trail(twin)
  tab.press("t")
  press_at(tab, :shift_click, pixel_of(twin.swarm.squid[trail.squid].at))
  expect tab.has_text(css(".verdict"), "it's copying what's above it")
  expect tab.has_text(css(".origin"), "It began {trail.steps.size} steps up, with a squid")

  tab.click("Follow the cause")
  :squid(cause) = cause_of(trail) else panic("it's a squid")
  misled =
    tracing.showing(twin).count(other => cause_of(other) == :squid(cause) and other.squid != cause)
  expect misled >= 1 and tab.texts(css(".reach")) == ["It misleads {misled} squid"]
  expect tab.texts(css(".verdict")) == [Diary.of(twin, cause, none).verdict()]
  expect is_paused(tab) and not tab.is_visible("Follow the cause")

  // The keys still work, though the button that had the focus has gone.
  tab.press("p")
  expect not is_paused(tab)
}

test "the window comes to hold a followed squid and its cause, with a bold trail between them" {
  set_time_limit(5m)
  (tab, twin) = open_with_twin()
  trail = tallest_trail(twin)
  squid = twin.swarm.squid[trail.squid].at
  tab.press("t")
  press_at(tab, :shift_click, pixel_of(squid))
  wait(4s)
  look(tab)

  // The same lens as the page's, to say where the trail is in the window.
  (box, window) = (tab.bounding_box(css(".clearing")), vec2(960, 630))
  (corner, size) = (vec2(F32(box.x), F32(box.y)), vec2(F32(box.width), F32(box.height)))
  places = [squid] + trail.steps.map(step => drawing.place_of(step.by, twin, 0))
  var same_lens = Lens()
  same_lens.clearing = Span { low: corner / window, high: (corner + size) / window }
  same_lens.track(squid, 4)
  same_lens.frame(places.map(at => at - squid), 4)
  view_now = same_lens.camera(window.x / window.y)
  pixels = places.map(at => (at - view_now.top_left) / view_now.size * window)

  // The close view alone is 29 units tall, with the squid in its middle.
  expect squid.y - (places.last() else squid).y > 20
  expect pixels.all(at => at == at.max(corner).min(corner + size))
  for k in 1..pixels.size {
    middle = pixels[k - 1].mix(pixels[k], 0.5)
    across =
      List.filled_by(9, x => tab.color_at(css(".sea"), F64(middle.x) + F64(x - 4), F64(middle.y)))
    expect across.any(color => brightness(color) > 550)
      and across.any(color => brightness(color) < 150)
  }
}

test "with trails on, the button, the table and the longer card fit any window, and cover nothing" {
  set_time_limit(5m)
  (tab, twin) = open_with_twin()
  tab.press("t")
  has_card = each(true, false)
  if has_card {
    press_at(tab, :shift_click, pixel_of(twin.swarm.squid[tallest_trail(twin).squid].at))
  }

  expect tab.is_visible("Follow the cause") == has_card

  // These include the sizes on each side of the style sheet's limits.
  for width in [320, 460, 461, 568, 860, 861, 899, 900, 1280] {
    for height in [320, 540, 541, 568, 599, 600, 720, 1000] {
      if max(width, height) >= 568 { expect_room(tab, width, height, has_card) }
    }
  }
}

fn expect_room(tab: BrowserTab, width: Int, height: Int, has_card: Bool) {
  tab.resize(width, height)
  names = [".title", ".inset", ".causes", ".tools", ".trails"]
  panels = names.map(name => tab.bounding_box(css(name)))
  for k, panel in panels {
    expect panel.x >= 0.0 and panel.x + panel.width <= F64(width)
    expect panel.y >= 0.0 and panel.y + panel.height <= F64(height)
    expect not panels[..k].any(other => other.overlaps(panel))
  }

  expect not tab.bounding_box(css(".moon")).overlaps(panels[4])
  expect not [".causes", ".causes table"].any(name => tab.overflows_horizontally(css(name)))
  if has_card {
    expect not tab.overflows_horizontally(css(".diary"))
    expect not tab.bounding_box("Hunt it").overlaps(tab.bounding_box("Follow the cause"))
    clear = tab.bounding_box(css(".clearing"))
    expect clear.width >= 50.0 and clear.height >= 150.0
    covers = tab.bounding_boxes(css(".diary, .causes, .tools, .trails, .inset > *"))
    expect not covers.any(cover => cover.overlaps(clear))
  } else if tab.is_visible(css(".hint")) {
    hint = tab.bounding_box(css(".hint"))
    expect not panels.any(panel => panel.overlaps(hint))
  }
}

test "both of the card's buttons can be pressed in a small window, and Follow the cause ends a hunt" {
  set_time_limit(5m)
  (width, height) = each((1280, 720), (320, 568), (568, 320))
  (tab, twin) = open_with_twin()
  tab.press("t")
  press_at(tab, :shift_click, pixel_of(twin.swarm.squid[tallest_trail(twin).squid].at))
  tab.resize(width, height)

  tab.click("Hunt it")
  tab.press("p")
  expect is_hunting(tab)
  expect_room(tab, width, height, true)
  tab.click("Follow the cause")
  expect not is_hunting(tab) and is_paused(tab)

  // With trails off, the card's words are larger.
  tab.press("t")
  card = tab.bounding_box(css(".diary"))
  expect not tab.bounding_boxes(css(".tools, .trails, .moon, .inset"))
    .any(box => box.overlaps(card))
}
