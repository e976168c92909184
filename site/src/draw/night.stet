// The stars, the moon and the clouds.
import gpu
import graphics { Fragment, Grid, RenderPass }
import shading {
  Quad, Rgb, Rgba, Vec2, abs, cos, exp, floor, mix, noise, random, rgb, saturate, sin, smoothstep,
  sqrt, vec2,
}
import ../sea/extent { between_ticks }
import ../sea/sky { Cloud, Sky, moon_at, moon_radius }
import ./scene { Scene, billows, surface_light }

const moonlight = rgb(0.5, 0.72, 1)

// Everything above the water but the clouds.
pub fn backdrop(scene: Scene, surface: Grid<F32>, at: Vec2) -> Rgb {
  air = rgb(0.002, 0.004, 0.016).mix(rgb(0.012, 0.028, 0.07), exp(at.y / 11))
  from_moon = (at - moon_at).length()
  halo = exp(-from_moon / 4.5) * 0.7 + exp(-from_moon / 20) * 0.09
  air + moonlight * (
    halo * scene.moonshine + beams(scene, surface, at) + stars(scene, at) + lightning(scene, at)
  )
}

// A forked bolt far out to sea, and the glow that it leaves in the air.
fn lightning(scene: Scene, at: Vec2) -> F32 {
  if scene.flash == 0 { return 0 }

  trunk = moon_at.x - 14 + billows(vec2(at.y * 0.35, 4.2)) * 9 + at.y * 0.3
  fork = trunk + max(at.y + 11, 0) * (0.3 + billows(vec2(at.y * 0.6, 9.1)) * 0.7)
  distance = min(abs(at.x - trunk), abs(at.x - fork) + 0.15)
  (exp(-distance * 5) * 7 + exp(-distance * 0.25) * 0.3) * scene.flash.powi(6)
    + scene.flash.powi(2) * 0.12
}

// Each beam is as bright as the water where it lands, so the shadows can be traced to their clouds.
fn beams(scene: Scene, surface: Grid<F32>, at: Vec2) -> F32 {
  descent = saturate(1 - at.y / moon_at.y)
  landing = moon_at.x + (at.x - moon_at.x) * sky.fan / mix(1, sky.fan, descent)
  streaks = 0.6 + noise(vec2(landing * 0.3, scene.time * 0.15)) * 0.6
  min(surface_light(surface, landing), 1).powi(2) * streaks * smoothstep(0, 0.9, descent) * 0.055
}

// Each square of the sky has one star, and most are too faint to notice.
fn stars(scene: Scene, at: Vec2) -> F32 {
  square = (at / 2.5).map(floor)
  seed = (square.x * 7 + square.y * 3001).to_int_clamped(-1_000_000, 1_000_000)
  star = (square + vec2(random(seed), random(seed + 1)) * 0.8 + 0.1) * 2.5
  twinkle = 0.75 + 0.25 * sin(scene.time * 2 + random(seed + 2) * 90)
  random(seed + 3).powi(9) * twinkle * scene.coverage((at - star).length() - 0.07)
    * smoothstep(0, -9, at.y)
}

pub fn draw_moon_and_clouds(edit pass: RenderPass, scene: Scene, sky: Sky) {
  // A waxing moon is lit from the right.
  side: F32 = if sky.is_waxing { 1 } else { -1 }
  pass.draw_quads(
    gpu.Buffer.of([sky.fullness]),
    :alpha,
    _ => Quad.square(moon_at, moon_radius * 1.1),
    (pixel, fullness) => moon_color(scene, pixel.position_2d(), fullness, side),
  )
  pass.draw_quads(
    gpu.Buffer.of(sky.clouds),
    :alpha,
    cloud => Quad.rectangle(
      between_ticks(cloud.at, vec2(cloud.speed, 0), scene.lag),
      vec2(cloud.half_width * 2.9, 19),
      0,
    ),
    (pixel, cloud) => cloud_color(scene, pixel, cloud),
  )
}

fn moon_color(scene: Scene, at: Vec2, fullness: F32, side: F32) -> Rgba {
  on_disk = (at - moon_at) / moon_radius
  bulge = sqrt(max(1 - on_disk.length_squared(), 0))
  sun_angle = (1 - fullness) * 2.25
  facing_sun = on_disk.x * side * sin(sun_angle) + bulge * cos(sun_angle)
  seas = smoothstep(0.38, 0.62, billows(on_disk * 2.1 + vec2(7.3, 2.1)))
  lit = rgb(1, 0.98, 0.88) * mix(0.55, 1.5, seas) * smoothstep(-0.06, 0.16, facing_sun)
  earthshine = moonlight * (0.04 + seas * 0.025 + scene.moonshine * 0.14)
  (lit + earthshine).with_alpha(scene.coverage((at - moon_at).length() - moon_radius))
}

// How thick a cloud is at this offset from its middle. It's heaped on top, and flatter underneath.
fn thickness(scene: Scene, cloud: Cloud, offset: Vec2) -> F32 {
  below_base = offset.y - 1.6
  body = vec2(offset.x / cloud.half_width, max(below_base / 3.4, -below_base / 6.6))
  lumps = billows(offset * vec2(0.24, 0.36) + vec2(cloud.shape, scene.time * 0.04))
  1 - body.length() + (lumps - 0.5) * 0.75
}

fn cloud_color(scene: Scene, pixel: Fragment, cloud: Cloud) -> Rgba? {
  offset = (pixel.uv - 0.5) * vec2(cloud.half_width * 2.9, 19)
  here = thickness(scene, cloud, offset)
  if here < 0 { return none }

  // A cloud is lit where it thins out toward the moon, and its edges shine when the moon is behind
  // it.
  to_moon = moon_at - pixel.position_2d()
  toward_light = (to_moon + vec2(0, -9)).normalize_or_zero() * 1.7
  facing = saturate((here - thickness(scene, cloud, offset + toward_light)) * 2.3 + 0.25)
  lining = exp(-here * 5.5) * exp(-to_moon.length() / 9) * 4
  nearness = 0.1 + exp(-to_moon.length() / 30) * 0.42
  color = rgb(0.014, 0.023, 0.05) + moonlight * (
    (facing * facing * nearness + lining) * (0.2 + scene.moonshine * 0.8 + scene.flash.powi(2) * 2)
  )

  // In a very wide window, a cloud fades out before it jumps to the other side.
  color.with_alpha(smoothstep(0, 0.24, here) * smoothstep(130, 115, abs(to_moon.x)) * 0.99)
}
