// The size of the sea and the pace of its clock. A place's x runs to the right, and its y runs down
// from the surface, so the sky has a negative y.
import shading { Vec2, vec2 }
import ../rules/glare

pub const width: F32 = F32(glare.columns)
pub const depth: F32 = F32(glare.rows)
pub const sky_height: F32 = 25

pub const ticks_per_second = 30
pub const tick_seconds: F32 = 1 / F32(ticks_per_second)

// Where something is in a frame that's `lag` seconds behind the latest tick, which left it `at`
// here.
pub fn between_ticks(at: Vec2, velocity: Vec2, lag: F32) -> Vec2 { at - velocity * lag }

// The row of glare's cells that's at this depth.
pub spec fn row_at(y: F32) -> Int { y.to_int_clamped().clamp(0, glare.rows - 1) }

// Each cell of glare is one unit square.
pub fn cell_of(at: Vec2) -> glare.Cell {
  claim result / glare.columns == row_at(at.y)

  glare.cell_at(at.x.to_int_clamped(), at.y.to_int_clamped())
}

pub fn middle_of(cell: glare.Cell) -> Vec2 {
  vec2(F32(cell % glare.columns), F32(cell / glare.columns)) + 0.5
}

// The nearest place that's under the waves and within the sea.
pub fn inside(at: Vec2) -> Vec2 { at.max(vec2(0, 1)).min(vec2(width, depth)) }

expect between_ticks(vec2(10, 20), vec2(8, -4), 0.25) == vec2(8, 21)
expect cell_of(vec2(0.9, 0.9)) == 0
expect cell_of(vec2(3.5, 2)) == 403
expect middle_of(403) == vec2(3.5, 2.5)
expect cell_of(vec2(-4, 1.5)) == 200
expect cell_of(vec2(width, depth)) == glare.cell_count - 1
