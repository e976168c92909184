// Which of the things that lie over the sea stop a press, and which let it through.
import test_tabs { BoundingBox, BrowserTab, css }
import ./visit { open_sea }

with test_tabs

type Press = click | shift_click | touch

// Presses at a pixel of the window, and says whether the page was left just as it was.
fn is_ignored(tab: BrowserTab, press: Press, x: F64, y: F64) -> Bool {
  before = tab.screen()
  if press == :touch {
    tab.finger_down(css("body"), x, y)
    tab.finger_up()
  } else {
    tab.point_at(css("body"), x, y)
    if press == :shift_click { tab.key_down("shift") }
    tab.pointer_down()
    tab.pointer_up()
    if press == :shift_click { tab.key_up("shift") }
  }

  tab.screen() == before
}

// The middle of a box, and eight places around the largest oval that's two pixels inside it.
fn places_in(box: BoundingBox) -> List<(F64, F64)> {
  (across, down) = (box.width / 2.0, box.height / 2.0)
  List.filled_by(9, k => {
    (reach, angle) = (if k == 8 { 0.0 } else { 1.0 }, F64(k) * 0.7854)
    (
      box.x + across + (across - 2.0) * reach * angle.cos(),
      box.y + down + (down - 2.0) * reach * angle.sin(),
    )
  })
}

fn open_paused(width: Int, height: Int) -> BrowserTab {
  tab = open_sea()
  tab.resize(width, height)
  tab.press("p")
  tab
}

test "no kind of press on a panel that hides the sea changes a paused hunt, even at the panel's edge" {
  set_time_limit(5m)
  (width, height) = each((1280, 720), (320, 568), (568, 320))
  tab = open_paused(width, height)
  for key in ["t", "f", "h", "p"] { tab.press(key) }
  expect tab.is_visible("Play") and tab.attribute("Hunt it", "aria-pressed") == "true"

  // A browser gives a button any touch that comes close to it.
  button = tab.bounding_box("Hunt it")
  for panel in tab.bounding_boxes(css(".diary, .inset canvas, .causes")) {
    for (x, y) in places_in(panel) {
      if button.overlaps(BoundingBox { x: x - 12.0, y: y - 12.0, width: 24.0, height: 24.0 }) {
        continue
      }

      for press in Press.all { expect is_ignored(tab, press, x, y) }
    }
  }
}

test "the title, the hint, the inset's caption and the corners around its picture let a press through" {
  set_time_limit(5m)
  (width, height) = each((1280, 720), (320, 568), (568, 320))
  tab = open_paused(width, height)
  picture = tab.bounding_box(css(".inset canvas"))
  words = tab.bounding_boxes(css(".title, .hint, figcaption")).map(box => places_in(box)[8])
  for (x, y) in words + [(picture.x + 2.0, picture.y + 2.0)] {
    for press in [Press.click, :touch] {
      expect not is_ignored(tab, press, x, y) and tab.is_visible("Pause")
      tab.press("p")
    }
  }
}
