// The signs of a hunt: the wedge that a hunter watches, the ring around its target, and the ink
// that a catch leaves.
import gpu
import graphics { Fragment, RenderPass }
import shading { Quad, Rgb, Rgba, Vec2, abs, exp, rgb, saturate, sin, smoothstep, vec2 }
import ../sea/hunter { Hunter, half_view, range }
import ../sea/ink { Puff }
import ../sea/squid { Squid }
import ./palette { hunter_green, too_bright }
import ./scene { Scene, billows }

data Wedge { eyes: Vec2, strength: F32 }

// A ring's line lies outside its `radius`, so it doesn't cover what it marks.
pub data Ring { at: Vec2, radius: F32, line: Line }

// The line's `width`, and that of the black `border` on each side of it, are in pixels.
pub data Line { color: Rgb, width: F32, border: F32 = 0, is_dashed: Bool = false }

// The viewer's hunter has the bold ring, whose border keeps it plain among gold squid.
pub const bold = Line { color: hunter_green, width: 3, border: 1.5 }
const dashed = Line { color: rgb(0.5, 0.55, 0.65), width: 1.6, is_dashed: true }

// The first hunter is the viewer's, so its wedge is the plainest.
pub fn draw_wedges(edit pass: RenderPass, scene: Scene, hunters: [Hunter]) {
  wedges = List.filled_by(hunters.size, k => Wedge {
    eyes: hunters[k].at - hunters[k].velocity * scene.lag,
    strength: if k == 0 { 1 } else { 0.22 },
  })

  pass.draw_quads(
    gpu.Buffer.of(wedges),
    :add,
    wedge => Quad.rectangle(
      wedge.eyes - vec2(0, range / 2),
      vec2(half_view(range) * 2 + 1, range),
      0,
    ),
    (pixel, wedge) => wedge.color_at(pixel.position_2d(), scene),
  )
}

fn Wedge.color_at(self, at: Vec2, scene: Scene) -> Rgba {
  rise = @eyes.y - at.y
  outside = abs(at.x - @eyes.x) - half_view(rise)
  edge = scene.coverage(abs(outside) - 0.05) * 0.07
  haze = scene.coverage(outside) * (0.008 + exp(min(outside, 0) * 0.5) * 0.014)
  ends = smoothstep(0, 5, rise) * smoothstep(range, range * 0.6, rise) * smoothstep(0, 4, at.y)
  rgb(0.1, 0.9, 0.65).with_alpha((edge + haze) * ends * @strength)
}

// A ring closes on its target as the hunter stares, and is tight by the time it strikes.
pub fn ring_size(hunter: Hunter) -> F32 {
  if hunter.move == :staring {
    1 + saturate(hunter.timer / hunter.move.seconds).powi(2) * 1.3
  } else {
    1
  }
}

// The viewer's ring comes last, so it's on top when another hunter is after the same squid.
pub fn target_rings(hunters: [Hunter], swarm: [Squid], scene: Scene) -> List<Ring> {
  proved require every hunter in hunters { hunter.is_not_fooled(swarm) }

  var rings = List<Ring>()
  for k, hunter in reverse hunters {
    prey = swarm[(hunter.target else continue).squid]
    rings.push(Ring {
      at: prey.at - prey.velocity * scene.lag,
      radius: 1.4 * ring_size(hunter),
      line: if k == 0 { bold } else { dashed },
    })
  }

  rings
}

pub fn draw_rings(edit pass: RenderPass, scene: Scene, rings: [Ring]) {
  pass.draw_quads(
    gpu.Buffer.of(rings),
    :alpha,
    ring => Quad.square(
      ring.at,
      ring.radius + scene.pixel * (ring.line.width + ring.line.border * 2 + 2),
    ),
    (pixel, ring) => ring.color_at(pixel.position_2d(), scene),
  )
}

pub fn Ring.color_at(self, at: Vec2, scene: Scene) -> Rgba {
  offset = at - @at
  (half_width, border) = (@line.width / 2 * scene.pixel, @line.border * scene.pixel)
  outside = abs(offset.length() - (@radius + border + half_width)) - half_width
  is_gap = @line.is_dashed and sin(offset.y.atan2(offset.x) * 8) < -0.3
  color = if border > 0 { @line.color * scene.coverage(outside) } else { @line.color }
  color.with_alpha(if is_gap { 0 } else { scene.coverage(outside - border) })
}

pub fn draw_ink(edit pass: RenderPass, puffs: [Puff]) {
  pass.draw_quads(
    gpu.Buffer.of(puffs),
    :add,
    puff => Quad.square(puff.at, puff.radius() * 1.6),
    (pixel, puff) => ink_color(pixel.uv * 2 - 1, puff),
  )
}

// It starts as a white flash, and thins into golden wisps.
fn ink_color(offset: Vec2, puff: Puff) -> Rgba {
  wisps = billows(offset * 3 + puff.at + vec2(0, puff.age * 1.5))
  cloud = smoothstep(0.95, 0, offset.length() + (1 - wisps) * (0.2 + puff.age * 0.6))
  (too_bright * 2.6 + exp(-puff.age * 9) * 4).with_alpha(cloud * cloud * (1 - puff.age))
}
