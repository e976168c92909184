// The main picture: the sea from the side, drawn from back to front and then given a glow.
import browser
import graphics { Fragment, Frame, RenderPass, Texture }
import shading { Camera2d, Rgb, Vec2, black, direction, exp, fract, transparent, vec2 }
import ../rules/energy { SquidId }
import ../rules/glare
import ../rules/roots { Roots }
import ../sea/extent { between_ticks }
import ../sea/hunter { viewers_hunter }
import ../sea/world { World }
import ./barreleye
import ./camera { ring_radius }
import ./night
import ./puffs
import ./rings { Line, Ring }
import ./threads
import ./scene { Scene, grid_of }
import ./specks
import ./squid
import ./water
import ./wedges

const glow_height = 200
const glow_samples = 24

// Turning by this much each time spreads samples evenly around a point.
const golden_angle: F32 = 2.4

// `chosen` has the trails through the followed squid, and the rest of the `roots` fade beside them.
pub fn draw(
  canvas: HTMLCanvasElement,
  world: World,
  camera: Camera2d,
  followed: SquidId?,
  roots: Roots,
  chosen: Roots,
  lag: F32,
) {
  var frame = Frame.new(canvas)
  scene = Scene.new(world, camera, frame.height, lag)
  strength: F32 = if followed is none { 1 } else { 0.35 }
  sharp = frame.render_to_texture(frame.width, frame.height, transparent, (edit pass) => {
    pass.camera = camera
    draw_sea(edit pass, scene, world, roots, strength)
    if followed is some(id) { ring_followed(edit pass, scene, world, id) }
  })

  // The first blur gathers the bright things, and the second smooths and widens the first.
  aspect = camera.size.x / camera.size.y
  halo = blurred(edit frame, sharp, aspect, 0.008, 0.22)
  glow = blurred(edit frame, halo, aspect, 0.03, 0)
  frame.render_to_screen(black, (edit pass) => {
    pass.fill(pixel => {
      light = pixel.sample(sharp, pixel.uv)
        + pixel.sample(halo, pixel.uv) * 0.3
        + pixel.sample(glow, pixel.uv) * 0.5
      vignette = 1.1 - (pixel.uv - vec2(0.5, 0.4)).length_squared() * 0.8
      develop(light.rgb() * (vignette * grain(pixel)))
    })

    pass.camera = camera
    threads.draw_marks(edit pass, scene, roots, world, strength)
    threads.draw_bold(edit pass, scene, chosen, world)
    threads.draw_marks(edit pass, scene, chosen, world, 1)

    // The hunters' rings go over the glow, so the viewer's looks just as it does in the inset.
    rings.draw(edit pass, scene, rings.around_targets(world.hunters, world.swarm.squid, scene))
  })
}

fn draw_sea(edit pass: RenderPass, scene: Scene, world: World, roots: Roots, strength: F32) {
  surface = grid_of(world.sky.surface, world.sky.surface.size)
  plumes = grid_of(world.swarm.glare.map(contrast => F32(contrast) / 1000), glare.columns)
  pass.fill(pixel => water.backdrop(scene, surface, plumes, pixel.position_2d()))
  night.draw_moon_and_clouds(edit pass, scene, world.sky)
  specks.draw(edit pass, scene, surface, world.swarm.ledger)
  wedges.draw(edit pass, scene, world.hunters)
  threads.draw(edit pass, scene, roots, world, strength)
  squid.draw(edit pass, scene, world.swarm, world.hunters[viewers_hunter].target?.squid)
  barreleye.draw(edit pass, scene, world.hunters, world.sky)
  puffs.draw(edit pass, world.ink)
}

fn ring_followed(edit pass: RenderPass, scene: Scene, world: World, id: SquidId) {
  followed = world.swarm.squid[id]
  ring = Ring {
    at: between_ticks(followed.at, followed.velocity, scene.lag),
    radius: ring_radius,
    line: Line { color: shading.gray(0.9), width: 1.6 },
  }

  rings.draw(edit pass, scene, [ring])
}

// A small, blurred copy of whatever is brighter than `threshold`. The radius is a share of the
// height.
fn blurred(
  edit frame: Frame,
  source: Texture,
  aspect: F32,
  radius: F32,
  threshold: F32,
) -> Texture {
  width = (aspect * glow_height).to_int_clamped(1, 1024)
  frame.render_to_texture(width, glow_height, transparent, (edit pass) => pass.fill(pixel => {
    var sum = black
    for k in 0..glow_samples {
      offset = direction(F32(k) * golden_angle) * (radius * (F32(k) + 0.5) / glow_samples)
      sum += (pixel.sample(source, pixel.uv + offset / vec2(aspect, 1)).rgb() - threshold).max(
        black
      )
    }

    sum / glow_samples
  }))
}

// A little grain hides the bands that a screen would show in such dark gradients.
fn grain(pixel: Fragment) -> F32 {
  0.97 + 0.06 * fract(52.98 * fract(pixel.x * 0.0671 + pixel.y * 0.00584))
}

// Lets bright colors fade gently to white, as film does.
pub fn develop(light: Rgb) -> Rgb { light.map(amount => 1 - exp(-amount * 1.25)) }
