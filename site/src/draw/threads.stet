// The threads that run along the trails, and the marks over their causes.
import gpu
import graphics { RenderPass }
import shading { Quad, Rgb, Rgba, Vec2, abs, black, clamp, ln, rgb, saturate, vec2, white }
import ../rules/roots { Roots }
import ../rules/source { Caster, Shade }
import ../sea/extent { between_ticks }
import ../sea/world { World }
import ./palette { too_bright }
import ./scene { Scene }

// The purple is bluer than a dark squid's, so the squid can be told from its thread.
table color_of(shade: Shade) -> Rgb {
  :dark   => rgb(0.55, 0.12, 1)
  :bright => too_bright
}

fn pale(shade: Shade) -> Rgb { color_of(shade).mix(white, 0.25) }

// `radius` is half of its width.
data Stroke { from: Vec2, to: Vec2, radius: F32, color: Rgba }

// It points down at its `tip`.
data Arrowhead { tip: Vec2, height: F32, color: Rgba }

// The trails may be a few ticks old, but their threads keep hold of whatever has moved since.
pub fn place_of(caster: Caster, world: World, lag: F32) -> Vec2 {
  match caster {
    :squid(id) => between_ticks(world.swarm.squid[id].at, world.swarm.squid[id].velocity, lag)
    :hunter(k) => {
      hunter = world.hunters[k]
      between_ticks(hunter.at, hunter.velocity, lag) + vec2(hunter.facing * -1.5, 1)
    }
    :eaten(_, cell) | :ink(_, cell) => extent.middle_of(cell)
  }
}

// These go under the squid, and are fainter than they are. A thread is thicker the more trails run
// along it.
pub fn draw(edit pass: RenderPass, scene: Scene, roots: Roots, world: World, strength: F32) {
  finest = clamp(0.055, scene.pixel * 0.25, scene.pixel * 0.9)
  draw_strokes(edit pass, scene, roots.threads.map(thread => Stroke {
    from: place_of(thread.from, world, scene.lag),
    to: place_of(thread.to, world, scene.lag),
    radius: finest * (1 + ln(F32(thread.load)) * 0.3),
    color: (color_of(thread.shade) * 0.5).with_alpha(0.65 * strength),
  }))
}

// The followed squid's threads are pale, with a black border that keeps them plain in a crowd.
pub fn draw_bold(edit pass: RenderPass, scene: Scene, roots: Roots, world: World) {
  lines = roots.threads.map(thread => Stroke {
    from: place_of(thread.from, world, scene.lag),
    to: place_of(thread.to, world, scene.lag),
    radius: (0.025 + scene.pixel * 0.6) * (1 + ln(F32(thread.load)) * 0.15),
    color: pale(thread.shade).opaque(),
  })

  borders = lines.map(line => Stroke {
    ..line,
    radius: line.radius + scene.pixel * 1.5,
    color: black.opaque(),
  })

  draw_strokes(edit pass, scene, borders + lines)
}

fn draw_strokes(edit pass: RenderPass, scene: Scene, strokes: [Stroke]) {
  if strokes.is_empty() { return }
  pass.draw_quads(
    gpu.Buffer.of(strokes),
    :alpha,
    stroke => Quad.stroke(stroke.from, stroke.to, stroke.radius + scene.pixel),
    (pixel, stroke) => stroke.color_at(pixel.position_2d(), scene),
  )
}

fn Stroke.color_at(self, at: Vec2, scene: Scene) -> Rgba {
  (along, offset) = (@to - @from, at - @from)
  nearest = along * saturate(offset.dot(along) / max(along.length_squared(), 0.0001))
  @color.rgb().with_alpha(@color.a * scene.coverage((offset - nearest).length() - @radius))
}

// Each mark hangs just over its cause, and leaves that in sight.
pub fn draw_marks(edit pass: RenderPass, scene: Scene, roots: Roots, world: World, strength: F32) {
  if roots.marks.is_empty() { return }
  arrowheads = roots.marks.map(mark => Arrowhead {
    tip: place_of(mark.on, world, scene.lag) - vec2(0, 0.45),
    height: 0.35 + scene.pixel * 3.5,
    color: pale(mark.shade).mix(white, 0.25).with_alpha(strength),
  })

  pass.draw_quads(
    gpu.Buffer.of(arrowheads),
    :alpha,
    head => Quad.square(head.tip - vec2(0, head.height / 2), head.height * 0.6 + scene.pixel * 4),
    (pixel, head) => head.color_at(pixel.position_2d(), scene),
  )
}

// A black edge keeps it plain in bright water.
fn Arrowhead.color_at(self, at: Vec2, scene: Scene) -> Rgba {
  offset = at - @tip
  outside = max(abs(offset.x) * 0.866 + offset.y * 0.5, -offset.y - @height)
  (@color.rgb() * scene.coverage(outside)).with_alpha(
    @color.a * scene.coverage(outside - scene.pixel)
  )
}
