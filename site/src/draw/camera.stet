// Which part of the sea the window shows.
import shading { Camera2d, Vec2, exp, mix, smoothstep, vec2 }
import ../sea/extent

const narrowest: F32 = 70
const magnification: F32 = 3.6

// The view from the sky to the deep. `aspect` is the window's width over its height. A tall window
// has room to spare, most of which goes below the squid.
fn whole_sea(aspect: F32) -> Camera2d {
  needed = extent.sky_height + extent.depth
  size = vec2(aspect, 1) * max(needed, narrowest / aspect)
  top = -extent.sky_height - (size.y - needed) * 0.3
  Camera2d { top_left: vec2((extent.width - size.x) / 2, top), size }
}

// `closeness` runs from 0, for the whole sea, to 1, for a close view of `focus`.
pub type Lens { focus: Vec2 = Vec2.zero(), closeness: F32 = 0 }

pub fn Lens.new() -> Lens { Lens {} }

// Glides toward the subject, or back out if there's none.
pub fn Lens.track(edit self, subject: Vec2?, seconds: F32) {
  if subject is some(place) {
    @focus = if @closeness == 0 { place } else { place.mix(@focus, exp(-seconds * 3)) }
  }

  @closeness =
    shading.saturate(@closeness + (if subject is none { -seconds } else { seconds }) / 1.5)
}

pub fn Lens.camera(self, aspect: F32) -> Camera2d {
  far = whole_sea(aspect)
  near_size = far.size / magnification
  eased = smoothstep(0, 1, @closeness)
  Camera2d {
    top_left: far.top_left.mix(@focus - near_size / 2, eased),
    size: far.size.mix(near_size, eased),
  }
}

test "the lens closes in on its subject, and goes back to the whole sea" {
  var lens = Lens()
  lens.track(vec2(30, 50), 2)
  close = lens.camera(1.6)
  expect close.size.y < 30 and (close.top_left + close.size / 2 - vec2(30, 50)).length() < 0.01

  lens.track(none, 2)
  expect lens.camera(1.6) == Camera2d { top_left: vec2(16, -25), size: vec2(168, 105) }
}
