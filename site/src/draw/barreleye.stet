// How a hunter looks. It's a barreleye: a dark fish whose green eyes look up through its clear
// head. Its shapes are measured from its eyes, with x toward its snout and y toward its belly.
import gpu
import graphics { RenderPass }
import shading {
  Quad, Rgb, Rgba, Vec2, abs, clamp, direction, exp, fract, floor, mix, rgb, saturate, sin,
  smoothstep, sqrt, vec2,
}
import ../sea/extent { between_ticks }
import ../sea/hunter { Hunter, viewers_hunter }
import ../sea/sky { Sky }
import ./palette { hunter_green, tint }
import ./scene { Scene }

// The middle of its quad, and half of the quad's size.
const middle = vec2(-4.2, 1)
const half_size = vec2(8, 5.5)

// `pitch` is positive when its snout is raised. `interest` is 1 while it has a target.
data Figure {
  at: Vec2,
  size: F32,
  facing: F32,
  pitch: F32,
  stroke: F32,
  effort: F32,
  interest: F32,
  light: F32,
}

// They're drawn from last to first, which puts the viewer's in front.
pub fn draw(edit pass: RenderPass, scene: Scene, hunters: [Hunter], above: Sky) {
  figures = List.filled_by(
    hunters.size,
    k => figure_of(hunters[k], if k == viewers_hunter { 1 } else { 0.7 }, scene, above),
  )
  pass.draw_quads(
    gpu.Buffer.of(figures.reversed()),
    :premultiplied,
    figure => figure.quad(),
    (pixel, figure) => figure.color_at(middle + (pixel.uv * 2 - 1) * half_size, scene),
  )
}

fn figure_of(hunter: Hunter, size: F32, scene: Scene, above: Sky) -> Figure {
  Figure {
    at: between_ticks(hunter.at, hunter.velocity, scene.lag),
    size,
    facing: hunter.facing,
    pitch: (-hunter.velocity.y).atan2(abs(hunter.velocity.x) + 9),
    stroke: scene.time * 4 + hunter.at.x * 0.5 + hunter.at.y * 0.4,
    effort: 0.35 + saturate(hunter.velocity.length() / 14),
    interest: if hunter.target is none { 0 } else { 1 },
    light: F32(above.water_light(hunter.at)) / sky.full_moonlight,
  }
}

// It looks shorter as it turns round.
fn Figure.quad(self) -> Quad {
  side = vec2(if @facing < 0 { -1 } else { 1 }, 1)
  forward = direction(-@pitch) * side * (@size * max(abs(@facing), 0.3))
  down = direction(-@pitch).perpendicular() * side * @size
  Quad {
    center: @at + forward * middle.x + down * middle.y,
    across: forward * half_size.x,
    down: down * half_size.y,
  }
}

fn Figure.color_at(self, place: Vec2, scene: Scene) -> Rgba {
  // A wave runs down the body, and grows toward the tail.
  at = place + vec2(0, sin(@stroke + place.x * 0.45) * min(place.x, 0).powi(2) * 0.006 * @effort)
  glow = tint(min(@light, 0.3)) * 1.2 + rgb(0.035, 0.085, 0.15)
  pectoral = fin(at, vec2(-1.2, 1.7), 2.75 + sin(@stroke * 0.6) * 0.22, vec2(4.4, 0.3), scene)
  flesh = over(pectoral, over(body(at, scene), far_fins(at, scene))) * glow.opaque()
  (near_eye, far_eye) = (@eye(at - vec2(-0.35, 0.5), scene), @eye(at - vec2(0.6, 0.4), scene))
  over(dome(at, glow, scene), over(near_eye, over(flesh, far_eye)))
}

fn far_fins(at: Vec2, scene: Scene) -> Rgba {
  tail = fin(at, vec2(-8, 1.2), 3.14, vec2(3.7, 0.62), scene)
  dorsal = fin(at, vec2(-4.6, 0.3), -2.35, vec2(2.9, 0.42), scene)
  anal = fin(at, vec2(-6, 1.9), 2.5, vec2(2.1, 0.36), scene)
  pelvic = fin(at, vec2(-3, 2.7), 2.4, vec2(3, 0.3), scene)
  over(over(tail, dorsal), over(anal, pelvic))
}

// Lays one premultiplied color over another.
fn over(front: Rgba, back: Rgba) -> Rgba { front + back * (1 - front.a) }

// How much of the light around it each part of the body gives back.
fn body(at: Vec2, scene: Scene) -> Rgba {
  girth = 0.45 + 1.55 * smoothstep(-9.5, -2, at.x)
  snout = sqrt(saturate(1 - (max(at.x + 1.2, 0) / 4.1).powi(2)))
  across = (at.y - 1.2) / max(girth * snout, 0.01)
  trunk = max(abs(at.y - 1.2) - girth * snout, max(at.x - 2.85, -8.7 - at.x))
  hollow = 1.75 - ((at - vec2(0.4, -0.75)) * vec2(0.75, 1)).length()

  // Each row of scales is shifted by half a scale from the last.
  row = across * 3.2
  scale = vec2(fract(at.x * 1.25 + floor(row) * 0.5) - 1, fract(row) - 0.5).length()
  scales = smoothstep(0.55, 1, scale) * smoothstep(-1.3, -2, at.x)
  gill = smoothstep(0.14, 0, abs((at - vec2(0.9, 1.3)).length() - 2)) * smoothstep(0.5, 0, at.x)
  mouth = smoothstep(0.1, 0.03, abs(at.y - 1.5 - (2.8 - at.x) * 0.25)) * smoothstep(1.7, 2.1, at.x)
  sheen = 0.1
    + smoothstep(0.9, -1, across).powi(2) * (0.45 + scales * 0.6)
    + smoothstep(-0.25, 0, trunk) * 0.7
  shading.gray((sheen + gill * 0.25) * (1 - mouth)).opaque() * scene.coverage(max(trunk, hollow))
}

// A fan of rays. `size` is its length, and half the angle that it spreads over.
fn fin(at: Vec2, root: Vec2, angle: F32, size: Vec2, scene: Scene) -> Rgba {
  offset = (at - root).rotate(direction(-angle))
  turn = offset.y.atan2(offset.x + 0.001)
  length = offset.length()

  // A wide fin is forked.
  tip = size.x * (1 - smoothstep(0.45, 0.6, size.y) * 0.35 * saturate(1 - abs(turn) / size.y))
  inside = scene.coverage(max((abs(turn) - size.y) * length, length - tip))
  shading.gray(0.75 + sin(turn * 42) * 0.45).opaque()
    * (inside * mix(0.85, 0.35, saturate(length / size.x)))
}

// A tube with a lens on top, which swivels to keep looking up however the body is pitched.
fn Figure.eye(self, offset: Vec2, scene: Scene) -> Rgba {
  at = offset.rotate(direction(-@pitch))
  tube = vec2(at.x, at.y - clamp(at.y, -0.85, 0)).length() - 0.55
  lens = smoothstep(-0.55, -0.95, at.y)
  glint = exp(-(at - vec2(0.12, -1.1)).length() * 6)
  color =
    hunter_green * (0.025 + lens * (0.5 + @interest * 0.9) * saturate(0.3 - tube * 2)) + glint * 1.4
  color.opaque() * scene.coverage(tube)
}

fn dome(at: Vec2, glow: Rgb, scene: Scene) -> Rgba {
  outside = ((at - vec2(0.15, 0.5)) * vec2(0.86, 1)).length() - 2.2
  shine = 0.12 + exp(min(outside, 0) * 5) * 2
  (glow * shine).with_alpha(0.1) * (scene.coverage(outside) * smoothstep(1.1, 0.3, at.y))
}
