// Which part of the sea the window shows.
import shading { Camera2d, Vec2, exp, mix, saturate, smoothstep, vec2 }
import ../sea/extent

const narrowest: F32 = 70
const magnification: F32 = 3.6

// The view from the sky to the deep. `aspect` is the window's width over its height. A tall window
// has room to spare, most of which goes below the squid.
fn whole_sea(aspect: F32) -> Camera2d {
  needed = extent.sky_height + extent.depth
  size = vec2(aspect, 1) * max(needed, narrowest / aspect)
  top = -extent.sky_height - (size.y - needed) * 0.3
  Camera2d { top_left: vec2((extent.width - size.x) / 2, top), size }
}

// A rectangle, by its top left and bottom right corners.
pub data Span { low: Vec2 = Vec2.zero(), high: Vec2 = Vec2.zero() }
Span is vector

// A clearing is the part of the window that no panel covers, in shares of the whole.
pub const whole_window = Span { high: vec2(1, 1) }

// The water that's kept in view around a trail.
const margin = vec2(2.5, 3.5)

// The radius of the white ring around the subject.
pub const ring_radius: F32 = 1.25

// `closeness` runs from 0, for the whole sea, to 1, for a close view of `focus`. As `framing` goes
// from 0 to 1, which it does when trails are turned on, that view also takes in `span`, which is
// measured from the focus. The focus lags behind a subject that swims, by `lead`.
//
// Trails change the panels at once, and the view only gradually. So the lens keeps the clearing
// that it was last given with trails and the last without them, and glides from one to the other.
pub type Lens {
  focus: Vec2 = Vec2.zero(),
  lead: Vec2 = Vec2.zero(),
  last_place: Vec2? = none,
  closeness: F32 = 0,
  framing: F32 = 0,
  span: Span = Span {},
  wanted: Span = Span {},
  clearing_with_trails: Span = whole_window,
  clearing_without_trails: Span = whole_window,
}

pub fn Lens.new() -> Lens { Lens {} }

// Glides toward the subject, or back out if there's none.
pub fn Lens.track(edit self, subject: Vec2?, seconds: F32) {
  if subject is some(place) {
    left_to_go: F32 = if @closeness == 0 { 0 } else { exp(-seconds * 3) }
    @focus = place.mix(@focus, left_to_go)
    @lead = (@lead + place - (@last_place else place)) * left_to_go
  }

  @last_place = subject
  @closeness = saturate(@closeness + (if subject is none { -seconds } else { seconds }) / 1.5)
}

// Fits the subject into the page's `clearing`, and widens to hold a `trail` too, which is none
// while trails are off. Its places are measured from the subject. The lens is slow to give up room,
// so it holds steady while the trail keeps changing.
pub fn Lens.frame(edit self, trail: List<Vec2>?, clearing: Span, seconds: F32) {
  if trail is none { @clearing_without_trails = clearing } else { @clearing_with_trails = clearing }
  @framing = saturate(@framing + (if trail is none { -seconds } else { seconds }) / 1.5)
  @wanted = @wanted * exp(-seconds * 0.25)
  for place in trail else [] {
    @wanted = Span { low: @wanted.low.min(place), high: @wanted.high.max(place) }
  }

  @span += (@wanted - @span) * (1 - exp(-seconds * 2))
}

// A new subject has no need of the room that the last one's trail took. The way over to it
// isn't counted as a lead, so the view glides there.
pub fn Lens.forget_subject(edit self) {
  @wanted = Span {}
  @last_place = none
}

pub fn Lens.camera(self, aspect: F32) -> Camera2d {
  far = whole_sea(aspect)
  near_size = far.size / magnification
  centered = Camera2d { top_left: @focus - near_size / 2, size: near_size }
  without_trails = @with_ring_in(@clearing_without_trails, centered)
  with_trails = @with_ring_in(@clearing_with_trails, @widened_for(@clearing_with_trails, near_size))
  blend(far, blend(without_trails, with_trails, @framing), @closeness)
}

// Moves a view by as little as brings the subject's ring, and the line around it, into a clearing.
fn Lens.with_ring_in(self, clearing: Span, view: Camera2d) -> Camera2d {
  (at, reach) = (@focus + @lead, ring_radius + view.size.y * 0.008)
  (least, most) = (at + reach - clearing.high * view.size, at - reach - clearing.low * view.size)
  Camera2d { ..view, top_left: view.top_left.max(least).min(most) }
}

fn Lens.widened_for(self, clearing: Span, near_size: Vec2) -> Camera2d {
  room = (clearing.high - clearing.low).max(vec2(0.1, 0.1))
  needed = (@span.high - @span.low + margin * 2) / (near_size * room)
  size = near_size * max(1, max(needed.x, needed.y))
  Camera2d { top_left: @focus + @span.middle() - clearing.middle() * size, size }
}

fn Span.middle(self) -> Vec2 { @low.mix(@high, 0.5) }

fn blend(from: Camera2d, to: Camera2d, progress: F32) -> Camera2d {
  eased = smoothstep(0, 1, progress)
  Camera2d { top_left: from.top_left.mix(to.top_left, eased), size: from.size.mix(to.size, eased) }
}

test "the lens closes in on its subject, and goes back to the whole sea" {
  var lens = Lens()
  lens.track(vec2(30, 50), 2)
  close = lens.camera(1.6)
  expect close.size.y < 30 and (close.top_left + close.size / 2 - vec2(30, 50)).length() < 0.01

  lens.track(none, 2)
  expect lens.camera(1.6) == Camera2d { top_left: vec2(16, -25), size: vec2(168, 105) }
}
