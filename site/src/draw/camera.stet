// Which part of the sea the window shows.
import shading { Camera2d, vec2 }
import ../sea/extent

const narrowest: F32 = 70

// The view from the sky to the deep. `aspect` is the window's width over its height. A tall window
// has room to spare, most of which goes below the squid.
pub fn whole_sea(aspect: F32) -> Camera2d {
  needed = extent.sky_height + extent.depth
  size = vec2(aspect, 1) * max(needed, narrowest / aspect)
  top = -extent.sky_height - (size.y - needed) * 0.3
  Camera2d { top_left: vec2((extent.width - size.x) / 2, top), size }
}
