// The inset: the view straight up from the viewer's hunter. A squid that stands out enough to be a
// target is drawn in full, and any other leaves no mark at all.
import browser
import gpu
import graphics { Fragment, Frame, Grid, RenderPass }
import shading {
  Camera2d, Quad, Rgb, Rgba, Vec2, abs, black, clamp, direction, exp, mix, noise, random, rgb, sin,
  smoothstep, sqrt, vec2,
}
import ../rules/energy { SquidId }
import ../rules/gaze
import ../sea/extent { between_ticks }
import ../sea/hunter { Hunter, half_view, viewers_hunter }
import ../sea/squid { Squid }
import ../sea/world { World }
import ./palette { too_bright, too_dark }
import ./picture { develop }
import ./rings { Ring }
import ./scene { Scene, grid_of, surface_light }
import ./squid as side_view

// The view is a disk of radius 1.
const camera = Camera2d { top_left: vec2(-1, -1), size: vec2(2, 2) }

const open_water = rgb(0.02, 0.19, 0.36)

// `forward` reaches from a squid's middle to its tip.
data Spot { squid: SquidId, is_dark: Bool, is_target: Bool, at: Vec2, forward: Vec2, stroke: F32 }

pub fn draw(canvas: HTMLCanvasElement, world: World, lag: F32) {
  frame = Frame.new(canvas)
  scene = Scene.new(world, camera, frame.height, lag)
  hunter = world.hunters[viewers_hunter]
  surface = grid_of(world.sky.surface, world.sky.surface.size)
  eyes_x = hunter.at.x
  frame.render_to_screen(black, (edit pass) => {
    pass.camera = camera
    pass.fill(pixel => develop(water_overhead(scene, surface, eyes_x, pixel.position_2d())))
    pass.draw_quads(
      gpu.Buffer.of(spots(hunter, world.swarm.squid, scene)),
      :alpha,
      spot => spot.quad(),
      (pixel, spot) => spot.color_at(pixel.uv, scene),
    )

    if hunter.target is some(target) {
      spot = spot_of(target.squid, world.swarm.squid[target.squid], hunter, scene)
      rings.draw(edit pass, scene, [spot.ring(hunter)])
    }
  })
}

// The squid that show, from far to near, and then the target.
fn spots(hunter: Hunter, swarm: [Squid], scene: Scene) -> List<Spot> {
  proved require every seen in hunter.in_view { seen.squid < swarm.size }

  // There's a spot for each squid that the caption counts as too dark or too bright, and no other.
  claim result.size == hunter.in_view.count(seen => seen.contrast.abs() >= gaze.faintest)
  claim every seen in hunter.in_view {
    if seen.contrast.abs() >= gaze.faintest {
      any spot in result { spot.squid == seen.squid }
    }
  }

  claim every spot in result {
    spot.is_dark == (swarm[spot.squid].contrast < 0) and any seen in hunter.in_view {
      seen.squid == spot.squid and seen.contrast.abs() >= gaze.faintest
    }
  }

  // No spot is drawn over the target's.
  claim if hunter.target is some(target) { result.last()?.squid == target.squid }

  shown = hunter.in_view
    .filter(seen => gaze.stands_out(seen.contrast))
    .map(seen => spot_of(seen.squid, swarm[seen.squid], hunter, scene))
    .sorted_by(spot => spot.forward.length_squared())
    .sorted_by(spot => spot.is_target)
  prove every spot in shown { spot.is_target == (hunter.target?.squid == spot.squid) }
  prove if hunter.target is not none {
    any spot in shown { spot.is_target }
  }

  shown
}

// The sea is flat, so only a spot's x and its size mean anything. Each squid is given a lane of its
// own down the disk, which keeps them from all being drawn in one line.
fn spot_of(id: SquidId, squid: Squid, hunter: Hunter, scene: Scene) -> Spot {
  offset = between_ticks(squid.at - hunter.at, squid.velocity - hunter.velocity, scene.lag)
  half_width = half_view(max(-offset.y, 0))

  // A frame is a little behind the tick, when a squid may have been just outside the wedge.
  x = clamp(offset.x / half_width, -1, 1)
  lane = (random(id) * 2 - 1) * 0.9
  heading = vec2(squid.velocity.x, sin(squid.quirk + scene.time * 0.4) * 1.3).normalize_or_zero()
  Spot {
    squid: id,
    is_dark: squid.contrast < 0,
    is_target: hunter.target?.squid == id,
    at: vec2(x, lane * sqrt(max(1 - x * x, 0))) * 0.94,
    forward: heading * min(1.05 / half_width, 0.24),
    stroke: scene.time * 5 + squid.quirk,
  }
}

fn Spot.ring(self, hunter: Hunter) -> Ring {
  Ring { at: @at, radius: @forward.length() * 1.3 * rings.ring_size(hunter), line: rings.bold }
}

fn Spot.quad(self) -> Quad {
  Quad { center: @at, across: @forward * 1.3, down: @forward.perpendicular() * 0.8 }
}

fn Spot.color_at(self, uv: Vec2, scene: Scene) -> Rgba {
  at = (uv * 2 - 1) * vec2(1.3, 0.8)
  outside = side_view.outline(at, @stroke)
  body = scene.coverage(outside * @forward.length())
  from_middle = (uv * 2 - 1).length()

  // A bright squid is hottest along its middle, which keeps a crowd of them from running together.
  core = smoothstep(0, -0.18, outside)
  skin = if @is_dark {
    too_dark * 0.03
  } else {
    develop(too_bright * (0.75 + core * 2.2) + core * core * 0.5)
  }

  // The target has a margin of water, or it would be lost in a crowd of its own color.
  if @is_target {
    margin = smoothstep(1, 0.85, from_middle) * smoothstep(0.06, 0.04, outside * @forward.length())
    return open_water.mix(skin, body).with_alpha(max(body, margin))
  }

  halo = if @is_dark { 0 } else { smoothstep(1, 0, from_middle).powi(2) * 0.35 }
  skin.with_alpha(max(body, halo))
}

// The moonlit surface, far overhead. The hunter's eyes adapt, so it's never very dark or very
// bright.
fn water_overhead(scene: Scene, surface: Grid<F32>, eyes_x: F32, at: Vec2) -> Rgb {
  x = eyes_x + at.x * half_view(hunter.range)
  light = sqrt(surface_light(surface, x))
  on_surface = vec2(x * 0.16, at.y * 3.3) * (1 + at.length_squared() * 0.05)
  drift = vec2(0.22, 0.15) * scene.time
  ripples =
    (1 - abs(noise(on_surface + drift) - noise(on_surface.rotate(vec2(0.9, 1)) - drift))).powi(7)
  falloff = exp(-at.length_squared() * 1.5)
  rgb(0.006, 0.09, 0.3).mix(rgb(0.035, 0.27, 0.44), falloff)
    * ((0.2 + light) * (0.2 + falloff) * (0.85 + ripples * 0.22))
}
