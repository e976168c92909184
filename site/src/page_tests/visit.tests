// Helpers for the page's tests, which open it, press on it and read its words.
import shading { Vec2 }
import test_tabs { BrowserTab, css, open_blank_tab, wait }

// ## Opening the page

// Windows, by their width and height.
pub const usual = (960, 630)
pub const laptop = (1280, 720)
pub const small_phone = (320, 568)
pub const small_phone_on_side = (568, 320)

// The tab has a GPU and a touch screen. Drawing in software is slow, so only `look` turns it on.
pub fn open_sea(window: (Int, Int) = usual) -> BrowserTab {
  tab = open_blank_tab()
  tab.add_gpu()
  tab.add_touch_screen()
  tab.resize(window.0, window.1)
  tab.set_frame_rate(10)
  tab.visit("/")
  tab.set_gpu_drawing(false)
  tab
}

pub fn open_paused(after: Duration, window: (Int, Int) = laptop) -> BrowserTab {
  tab = open_sea(window)
  wait(after)
  tab.press("p")
  tab
}

// With no GPU the sea never moves, which is quicker for a test that only needs the panels.
pub fn open_without_gpu(window: (Int, Int), has_touch: Bool) -> BrowserTab {
  tab = open_blank_tab()
  if has_touch { tab.add_touch_screen() }
  tab.resize(window.0, window.1)
  tab.visit("/")
  tab
}

// ## Pressing, always at a pixel of the window

pub type Press = click | shift_click | touch

// Where a place in the sea is in the `usual` window, until the view closes in on a squid.
pub fn to_pixels(x: F64, y: F64) -> (F64, F64) { ((x - 20.0) * 6.0, (y + 25.0) * 6.0) }

pub fn pixel_of(at: Vec2) -> (F64, F64) { to_pixels(F64(at.x), F64(at.y)) }

pub fn point_at(tab: BrowserTab, at: (F64, F64), on: Str = ".sea") {
  tab.point_at(css(on), at.0, at.1)
}

// This fails if anything covers the sea there. To press whatever is there, press on the "body".
pub fn hold_at(tab: BrowserTab, how: Press, at: (F64, F64), on: Str = ".sea", finger: Int = 1) {
  if how == :touch { return tab.finger_down(css(on), at.0, at.1, finger) }

  point_at(tab, at, on)
  if how == :shift_click { tab.key_down("shift") }
  tab.pointer_down()
}

pub fn press_at(tab: BrowserTab, how: Press, at: (F64, F64), on: Str = ".sea") {
  hold_at(tab, how, at, on)
  if how == :touch { tab.finger_up() } else { tab.pointer_up() }
  if how == :shift_click { tab.key_up("shift") }
}

// Presses whatever is there, and says whether the page was left just as it was.
pub fn is_ignored(tab: BrowserTab, how: Press, at: (F64, F64)) -> Bool {
  before = tab.screen()
  press_at(tab, how, at, on: "body")
  tab.screen() == before
}

// Leaves the pointer down.
pub fn drag(tab: BrowserTab, from: (F64, F64), to: (F64, F64)) {
  hold_at(tab, :click, from)
  point_at(tab, to)
}

// ## Reading the page

pub const moon_slider = "Fullness of the moon"

pub fn is_paused(tab: BrowserTab) -> Bool {
  expect tab.is_visible("Play") != tab.is_visible("Pause")
  tab.is_visible("Play")
}

pub fn is_following(tab: BrowserTab) -> Bool {
  cards = tab.count(css(".diary"))
  expect cards <= 1
  cards == 1
}

// Whether Hunt it shows as pressed.
pub fn is_hunting(tab: BrowserTab) -> Bool {
  pressed = tab.attribute("Hunt it", "aria-pressed")
  expect pressed == "true" or pressed == "false"
  pressed == "true"
}

pub fn numbers(tab: BrowserTab, selector: Str) -> List<Int> {
  tab.texts(css(selector)).map(text => text.replace(",", "").to_int() else panic("not a number"))
}

// The three numbers of a caption: hidden, too dark and too bright.
pub fn counts_in(tab: BrowserTab, panel: Str) -> List<Int> { numbers(tab, "{panel} .counts b") }
