// The water, from the waves to the dark.
import graphics { Grid }
import shading { Rgb, Vec2, abs, exp, mix, noise, rgb, saturate, sin, smoothstep, vec2 }
import ../sea/extent
import ../sea/sky { moon_at }
import ./night
import ./palette { tint, too_bright, too_dark }
import ./scene { Scene, surface_light }

// Both the water and the sky, which meet at the waves.
pub fn backdrop(scene: Scene, surface: Grid<F32>, glare: Grid<F32>, at: Vec2) -> Rgb {
  below_waves = at.y - wave_height(at.x, scene.time)
  if below_waves < -1 { return night.backdrop(scene, surface, at) }

  overhead = surface_light(surface, at.x)
  light = overhead * sky.fading(at.y) * shafts(at, scene.time)
  water = with_plumes(light, glare_at(glare, at))
  if below_waves > 9 { return water }

  shallows = water + rgb(0.35, 0.8, 0.9) * (overhead * shimmer(at, below_waves, scene.time))
  night.backdrop(scene, surface, at).mix(shallows, scene.coverage(-below_waves))
}

// The grid's edges are faded out, since the window may show more water than the grid covers.
fn glare_at(glare: Grid<F32>, at: Vec2) -> F32 {
  uv = at / vec2(extent.width, extent.depth)
  glare.sample(uv, mix) * smoothstep(1, 0.9, uv.y) * smoothstep(0.5, 0.48, abs(uv.x - 0.5))
}

// Mistakes trail plumes of gold or of shadow, which are what the squid below them see.
fn with_plumes(light: F32, glare: F32) -> Rgb {
  (excess, shadow) = (max(glare, 0), saturate(-glare))
  tint(light * (1 - shadow).powi(2))
    + too_bright * (excess.pow(1.4) * (0.05 + light * 0.5))
    + too_dark * (shadow * (0.008 + light * 0.07))
}

fn wave_height(x: F32, time: F32) -> F32 {
  sin(x * 0.21 - time * 0.8) * 0.3
    + sin(x * 0.53 + time * 1.1) * 0.16
    + sin(x * 1.3 - time * 1.7) * 0.06
}

// The waves gather the light into shafts, which blur as they go down. They're only for show, so
// they average 1.
fn shafts(at: Vec2, time: F32) -> F32 {
  across = (at.x - moon_at.x) / (at.y + 600) * 600
  broad = noise(vec2(across * 0.16, time * 0.16))
  fine = noise(vec2(across * 0.62, time * 0.4 + at.y * 0.012))
  mix(1, 0.35 + broad * (0.5 + fine * 1.6), exp(-at.y / 45))
}

// The bright skin of the sea, and the ripples of light just under it.
fn shimmer(at: Vec2, below_waves: F32, time: F32) -> F32 {
  under_moon = exp(-abs(at.x - moon_at.x) / 26)
  glint = noise(vec2(at.x * 1.1 - time * 0.6, time * 1.3)).powi(4)
  skin = exp(-abs(below_waves) * 5) * (0.3 + glint * under_moon * 7)

  squeezed = vec2(at.x * 0.33, (max(below_waves, 0) + 0.4).pow(0.6) * 3.4)
  drift = vec2(time * 0.3, time * 0.22)
  ripples = (1 - abs(noise(squeezed + drift) - noise(squeezed * 1.4 - drift))).powi(12)
  skin + ripples * smoothstep(7, 0, below_waves).powi(3) * (0.07 + under_moon * 0.3)
}
