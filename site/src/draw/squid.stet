// How a squid looks from the side. One that's hidden is a cool glimmer, one that's too bright burns
// gold, and one that's too dark is a wine-red shadow.
import gpu
import graphics { Fragment, RenderPass }
import shading {
  Quad, Rgb, Rgba, Vec2, abs, clamp, cos, exp, mix, rgb, saturate, sin, smoothstep, sqrt, vec2,
}
import ../rules/energy { SquidId }
import ../sea/extent { between_ticks }
import ../sea/sky
import ../sea/swarm { Swarm }
import ./palette { matched, plainness, tint, too_bright, too_dark }
import ./scene { Scene }

// `forward` reaches from the middle of the quad to its front. `lamp` is 1 for a full moon's light.
data Figure { at: Vec2, forward: Vec2, facing: F32, lamp: F32, error: F32, stroke: F32 }

pub fn draw(edit pass: RenderPass, scene: Scene, swarm: Swarm, target: SquidId?) {
  pass.draw_quads(
    gpu.Buffer.of(figures_of(swarm, target, scene)),
    :premultiplied,
    figure => Quad {
      center: figure.at,
      across: figure.forward * 1.1,
      down: figure.forward.perpendicular() * (figure.facing * 0.66),
    },
    (pixel, figure) => figure.color_at(pixel, scene),
  )
}

// The `target` comes last, so no crowd covers it.
fn figures_of(swarm: Swarm, target: SquidId?, scene: Scene) -> List<Figure> {
  var figures = List.filled_by(swarm.squid.size, id => {
    squid = swarm.squid[id]
    Figure {
      at: between_ticks(squid.at, squid.velocity, scene.lag),
      forward: vec2(squid.facing * (abs(squid.velocity.x) + 2.2), squid.velocity.y)
          .normalize_or_zero()
        * mix(0.75, 1.1, squid.nerve),
      facing: if squid.facing < 0 { -1 } else { 1 },
      lamp: F32(swarm.ledger.squid[id].lamp) / sky.full_moonlight,
      error: plainness(squid.contrast),
      stroke: scene.time * 5 + squid.quirk,
    }
  })

  if target is some(id) { figures.push(figures.remove(id)) }
  figures
}

// The distance from a squid's outline, which is negative inside. The tip of its mantle is near
// x = 1, its arms trail to near x = -1, and its belly is toward a positive y.
pub fn outline(at: Vec2, stroke: F32) -> F32 {
  min(trunk(at, stroke), min(fins(at, stroke), arms(at, stroke)))
}

fn trunk(at: Vec2, stroke: F32) -> F32 {
  along = (at.x - 0.05) / 0.97
  girth = (0.185 + sin(stroke) * 0.012) * (1 - along * along)
  mantle = max(abs(at.y) - girth, -0.17 - at.x + at.y * at.y)
  head = ((at - vec2(-0.27, 0)) * vec2(0.85, 1)).length() - 0.135
  min(mantle, head)
}

// A heart-shaped pair of fins, which flap at the tip of the mantle.
fn fins(at: Vec2, stroke: F32) -> F32 {
  spread = abs(at.y) * (1 + sin(stroke * 1.7) * 0.18)
  (vec2((at.x - 0.77 + spread * 0.6) * 1.15, spread).length() - 0.27) * 0.7
}

// The arms open and close, and a wave runs down them.
fn arms(at: Vec2, stroke: F32) -> F32 {
  reach = saturate((-0.3 - at.x) / 0.72)
  aside = abs(at.y + sin(reach * 4 - stroke) * reach * 0.06)
  gap = 0.075 + reach * (0.04 + cos(stroke) * 0.06)
  max(min(aside, abs(aside - gap)) - 0.045 * (1 - reach), max(at.x + 0.3, -1.02 - at.x))
}

fn Figure.color_at(self, pixel: Fragment, scene: Scene) -> Rgba {
  at = (pixel.uv * 2 - 1) * vec2(1.1, 0.66)
  (glare, shadow) = (saturate(@error), saturate(-@error))
  solid = min(trunk(at, @stroke), arms(at, @stroke))
  shape = max(scene.coverage(solid), scene.coverage(fins(at, @stroke)) * 0.5)
  opacity = shape * mix(0.75, 0.95, abs(@error))

  // The skin is like glass, and catches the light at its edges.
  rim = smoothstep(-0.09, 0.02, solid)
  glass = tint(@lamp) * 0.8 + rgb(0.05, 0.13, 0.22) * ((0.25 + sqrt(@lamp)) * (0.2 + rim * 1.5))
  skin =
    glass.mix(too_dark * (0.015 + rim * 0.34), shadow).mix(too_bright * (0.16 + rim * 0.4), glare)

  lamp =
    matched.mix(too_bright * 2, glare).mix(too_dark * 0.25, shadow) * (0.14 + @lamp.pow(0.6) * 1.5)
  (skin * (opacity * eye(at, scene)) + lamp * lamplight(at, scene)).with_alpha(opacity)
}

// What to multiply the skin by, for a black pupil in a silver ring.
fn eye(at: Vec2, scene: Scene) -> F32 {
  from_middle = (at - vec2(-0.28, -0.02)).length()
  mix(1, 5, scene.coverage(from_middle - 0.085)) * (1 - scene.coverage(from_middle - 0.055))
}

// A row of photophores along the belly, and the haze that they make below it.
fn lamplight(at: Vec2, scene: Scene) -> F32 {
  nearest = clamp(shading.round(at.x / 0.15), 0, 4) * 0.15
  photophore = vec2(nearest, 0.135 - nearest * nearest * 0.17)
  haze = smoothstep(1, 0, ((at - vec2(0.2, 0.22)) / vec2(0.85, 0.44)).length())
  scene.coverage((at - photophore).length() - 0.035) * 2.1 + haze * haze * 0.28
}
