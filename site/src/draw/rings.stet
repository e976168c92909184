// The rings around the hunters' targets, and around the squid that's followed.
import gpu
import graphics { RenderPass }
import shading { Quad, Rgb, Rgba, Vec2, abs, rgb, saturate, sin }
import ../sea/extent { between_ticks }
import ../sea/hunter { Hunter, viewers_hunter }
import ../sea/squid { Squid }
import ./palette { hunter_green }
import ./scene { Scene }

// A ring's line lies outside its `radius`, so it doesn't cover what it marks.
pub data Ring { at: Vec2, radius: F32, line: Line }

// The line's `width`, and that of the black `border` on each side of it, are in pixels.
pub data Line { color: Rgb, width: F32, border: F32 = 0, is_dashed: Bool = false }

// The viewer's hunter has the bold ring, whose border keeps it plain among gold squid.
pub const bold = Line { color: hunter_green, width: 3, border: 1.5 }
const dashed = Line { color: rgb(0.5, 0.55, 0.65), width: 1.6, is_dashed: true }

// A ring closes on its target as the hunter stares, and is tight by the time it strikes.
pub fn ring_size(hunter: Hunter) -> F32 {
  if hunter.move == :staring {
    1 + saturate(hunter.timer / hunter.move.seconds).powi(2) * 1.3
  } else {
    1
  }
}

// The viewer's ring comes last, so it's on top when another hunter is after the same squid.
pub fn around_targets(hunters: [Hunter], swarm: [Squid], scene: Scene) -> List<Ring> {
  proved require every hunter in hunters { hunter.is_not_fooled(swarm) }

  var rings = List<Ring>()
  for k, hunter in reverse hunters {
    prey = swarm[(hunter.target else continue).squid]
    rings.push(Ring {
      at: between_ticks(prey.at, prey.velocity, scene.lag),
      radius: 1.4 * ring_size(hunter),
      line: if k == viewers_hunter { bold } else { dashed },
    })
  }

  rings
}

pub fn draw(edit pass: RenderPass, scene: Scene, rings: [Ring]) {
  pass.draw_quads(
    gpu.Buffer.of(rings),
    :alpha,
    ring => Quad.square(
      ring.at,
      ring.radius + scene.pixel * (ring.line.width + ring.line.border * 2 + 2),
    ),
    (pixel, ring) => ring.color_at(pixel.position_2d(), scene),
  )
}

pub fn Ring.color_at(self, at: Vec2, scene: Scene) -> Rgba {
  offset = at - @at
  (half_width, border) = (@line.width / 2 * scene.pixel, @line.border * scene.pixel)
  outside = abs(offset.length() - (@radius + border + half_width)) - half_width
  is_gap = @line.is_dashed and sin(offset.y.atan2(offset.x) * 8) < -0.3
  color = if border > 0 { @line.color * scene.coverage(outside) } else { @line.color }
  color.with_alpha(if is_gap { 0 } else { scene.coverage(outside - border) })
}
