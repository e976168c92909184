// The size of the sea and the pace of its clock. A place's x runs to the right, and its y runs down
// from the surface, so the sky has a negative y.
import shading { Vec2, vec2 }
import ../rules/glare

pub const width: F32 = F32(glare.columns)
pub const depth: F32 = F32(glare.rows)
pub const sky_height: F32 = 25

pub const ticks_per_second = 30
pub const tick_seconds: F32 = 1 / F32(ticks_per_second)

// Each cell of glare is one unit square.
pub fn cell_of(at: Vec2) -> glare.Cell {
  glare.cell_at(at.x.to_int_clamped(), at.y.to_int_clamped())
}

// The nearest place that's under the waves and within the sea.
pub fn inside(at: Vec2) -> Vec2 { at.max(vec2(0, 1)).min(vec2(width, depth)) }
