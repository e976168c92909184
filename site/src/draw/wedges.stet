// The wedge of water that each hunter watches.
import gpu
import graphics { RenderPass }
import shading { Quad, Rgba, Vec2, abs, exp, rgb, smoothstep, vec2 }
import ../sea/extent { between_ticks }
import ../sea/hunter { Hunter, half_view, range, viewers_hunter }
import ./scene { Scene }

data Wedge { eyes: Vec2, strength: F32 }

pub fn draw(edit pass: RenderPass, scene: Scene, hunters: [Hunter]) {
  wedges = List.filled_by(hunters.size, k => Wedge {
    eyes: between_ticks(hunters[k].at, hunters[k].velocity, scene.lag),
    strength: if k == viewers_hunter { 1 } else { 0.22 },
  })

  pass.draw_quads(
    gpu.Buffer.of(wedges),
    :add,
    wedge => Quad.rectangle(
      wedge.eyes - vec2(0, range / 2),
      vec2(half_view(range) * 2 + 1, range),
      0,
    ),
    (pixel, wedge) => wedge.color_at(pixel.position_2d(), scene),
  )
}

fn Wedge.color_at(self, at: Vec2, scene: Scene) -> Rgba {
  rise = @eyes.y - at.y
  outside = abs(at.x - @eyes.x) - half_view(rise)
  edge = scene.coverage(abs(outside) - 0.05) * 0.07
  haze = scene.coverage(outside) * (0.008 + exp(min(outside, 0) * 0.5) * 0.014)
  ends = smoothstep(0, 5, rise) * smoothstep(range, range * 0.6, rise) * smoothstep(0, 4, at.y)
  rgb(0.1, 0.9, 0.65).with_alpha((edge + haze) * ends * @strength)
}
