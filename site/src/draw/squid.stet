// How a squid looks from the side. One that's hidden is a cool glimmer, one that's too bright burns
// gold, and one that's too dark is a wine-red shadow.
import gpu
import graphics { Fragment, RenderPass }
import shading {
  Quad, Rgb, Rgba, Vec2, abs, clamp, cos, exp, mix, rgb, saturate, sin, smoothstep, sqrt, vec2,
}
import ../sea/sky
import ../sea/swarm { Swarm }
import ./palette { matched, plainness, tint, too_bright, too_dark }
import ./scene { Scene }

// `forward` reaches from the middle of the quad to its front. `lamp` is 1 for a full moon's light.
data Figure { at: Vec2, forward: Vec2, facing: F32, lamp: F32, error: F32, stroke: F32 }

pub fn draw(edit pass: RenderPass, scene: Scene, swarm: Swarm) {
  figures = List.filled_by(swarm.squid.size, id => {
    squid = swarm.squid[id]
    Figure {
      at: squid.at - squid.velocity * scene.lag,
      forward: vec2(squid.facing * (abs(squid.velocity.x) + 2.2), squid.velocity.y)
          .normalize_or_zero()
        * mix(0.75, 1.1, squid.nerve),
      facing: if squid.facing < 0 { -1 } else { 1 },
      lamp: F32(swarm.ledger.squid[id].lamp) / sky.full_moonlight,
      error: plainness(squid.contrast),
      stroke: scene.time * 5 + squid.quirk,
    }
  })

  pass.draw_quads(
    gpu.Buffer.of(figures),
    :premultiplied,
    figure => Quad {
      center: figure.at,
      across: figure.forward * 1.1,
      down: figure.forward.perpendicular() * (figure.facing * 0.66),
    },
    (pixel, figure) => figure.color_at(pixel, scene),
  )
}

// The distance from a squid's outline, which is negative inside. The tip of its mantle is near
// x = 1, its arms trail to near x = -1, and its belly is toward a positive y.
pub fn outline(at: Vec2, stroke: F32) -> F32 {
  along = saturate((at.x + 0.15) / 1.1)
  girth = (0.19 + sin(stroke) * 0.015) * sqrt(max(1 - along * along, 0))
  mantle = max(abs(at.y) - girth, max(-0.15 - at.x, at.x - 0.95))
  fins = (abs(at.x - 0.66) + abs(at.y) * (0.95 + sin(stroke * 1.7) * 0.2) - 0.31) * 0.7
  head = (at - vec2(-0.25, 0)).length() - 0.145

  // The arms open and close, and a wave runs down them.
  reach = saturate((-0.3 - at.x) / 0.72)
  aside = abs(at.y + sin(reach * 4 - stroke) * reach * 0.06)
  gap = 0.075 + reach * (0.04 + cos(stroke) * 0.06)
  arms = max(min(aside, abs(aside - gap)) - 0.045 * (1 - reach), max(at.x + 0.3, -1.02 - at.x))
  min(min(mantle, fins), min(head, arms))
}

fn Figure.color_at(self, pixel: Fragment, scene: Scene) -> Rgba {
  at = (pixel.uv * 2 - 1) * vec2(1.1, 0.66)
  (glare, shadow) = (saturate(@error), saturate(-@error))
  outside = outline(at, @stroke) * @forward.length()
  (body, rim) = (scene.coverage(outside), smoothstep(-0.09, 0.02, outside))

  // The skin is see-through, until a failing lamp leaves it as a silhouette.
  ambient = tint(@lamp)
  skin = (ambient * 1.7 + rgb(0.03, 0.06, 0.1) * (0.25 + sqrt(@lamp)))
    .mix(too_dark * (0.015 + rim * 0.3), shadow)
    .mix(too_bright * (0.16 + rim * 0.3), glare)
  eye = scene.coverage((at - vec2(-0.25, -0.02)).length() - 0.055)
  opacity = body * mix(0.7, 0.95, abs(@error))

  lamp =
    matched.mix(too_bright * 2, glare).mix(too_dark * 0.25, shadow) * (0.14 + @lamp.pow(0.6) * 1.5)
  (skin * (opacity * (1 - eye * 0.9)) + lamp * lamplight(at, scene)).with_alpha(opacity)
}

// A row of photophores along the belly, and the haze that they make below it.
fn lamplight(at: Vec2, scene: Scene) -> F32 {
  nearest = clamp(shading.round(at.x / 0.17), -1, 3) * 0.17
  photophore = vec2(nearest, 0.15 - max(nearest, 0).powi(2) * 0.25)
  haze = smoothstep(1, 0, ((at - vec2(0.15, 0.22)) / vec2(0.9, 0.44)).length())
  scene.coverage((at - photophore).length() - 0.04) * 1.3 + haze * haze * 0.4
}
