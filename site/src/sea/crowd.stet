// A coarse map of where the squid are and how they're moving. Each squid steers by this, which is
// far cheaper than looking at its neighbors one by one.
import shading { Vec2, clamp, vec2 }

const spacing: F32 = 3
const columns = 69
const rows = 29

// `flow` is the sum of the velocities of the squid that `density` counts.
data Node { density: F32 = 0, flow: Vec2 = Vec2.zero() }
Node is vector

pub type Crowd { nodes: List<Node> } where nodes.size == columns * rows

// `thicker` points to where there are more squid, and `flow` is their average velocity.
pub data Neighbors { density: F32, thicker: Vec2, flow: Vec2 }

pub fn Crowd.new() -> Crowd { Crowd { nodes: List.filled(columns * rows, Node {}) } }

// The node above and to the left of a place, and how far the place is toward the next ones.
fn locate(at: Vec2) -> (Int, Vec2) {
  column = (at.x / spacing).to_int_clamped(0, columns - 2)
  row = (at.y / spacing).to_int_clamped(0, rows - 2)
  (
    row * columns + column,
    (at / spacing - vec2(F32(column), F32(row))).map(part => clamp(part, 0, 1)),
  )
}

// Shares a squid among the four nodes around it.
pub fn Crowd.add(edit self, at: Vec2, velocity: Vec2) {
  (corner, part) = locate(at)
  one = Node { density: 1, flow: velocity }
  @nodes[corner] += one * ((1 - part.x) * (1 - part.y))
  @nodes[corner + 1] += one * (part.x * (1 - part.y))
  @nodes[corner + columns] += one * ((1 - part.x) * part.y)
  @nodes[corner + columns + 1] += one * (part.x * part.y)
}

pub fn Crowd.around(self, at: Vec2) -> Neighbors {
  (corner, part) = locate(at)
  (top_left, top_right) = (@nodes[corner], @nodes[corner + 1])
  (low_left, low_right) = (@nodes[corner + columns], @nodes[corner + columns + 1])
  top = top_left + (top_right - top_left) * part.x
  low = low_left + (low_right - low_left) * part.x
  here = top + (low - top) * part.y
  rightward = (top_right.density - top_left.density) * (1 - part.y)
    + (low_right.density - low_left.density) * part.y
  Neighbors {
    density: here.density,
    thicker: vec2(rightward, low.density - top.density),
    flow: here.flow / max(here.density, 0.01),
  }
}

test "a squid can tell which way a crowd lies, and how it's moving" {
  var crowd = Crowd()
  crowd.add(vec2(33, 33), vec2(2, 0))
  crowd.add(vec2(33, 33), vec2(0, -4))

  expect crowd.around(vec2(31.5, 31.5))
    == Neighbors { density: 0.5, thicker: vec2(1, 1), flow: vec2(1, -2) }
  expect crowd.around(vec2(60, 33)).density == 0
}
