// The water, from the waves to the dark.
import graphics { Grid }
import shading { Rgb, Vec2, abs, exp, mix, noise, rgb, sin, smoothstep, vec2 }
import ../sea/sky { moon_at }
import ./night
import ./scene { Scene, billows, surface_light }

// The color of water that has this much light, where 1 is a full moon's at the surface.
pub fn tint(light: F32) -> Rgb {
  rgb(0.0008, 0.0016, 0.009)
    + rgb(0.002, 0.04, 0.125) * light.pow(0.62)
    + rgb(0.02, 0.15, 0.15) * light.pow(1.35)
}

// Both the water and the sky, which meet at the waves.
pub fn backdrop(scene: Scene, surface: Grid<F32>, at: Vec2) -> Rgb {
  below_waves = at.y - wave_height(at.x, scene.time)
  if below_waves < -1 { return night.backdrop(scene, surface, at) }

  overhead = surface_light(surface, at.x)
  water = tint(overhead * sky.fading(at.y) * shafts(at, scene.time))
  if below_waves > 9 { return water }

  shallows = water + rgb(0.35, 0.8, 0.9) * (overhead * shimmer(at, below_waves, scene.time))
  night.backdrop(scene, surface, at).mix(shallows, scene.coverage(-below_waves))
}

fn wave_height(x: F32, time: F32) -> F32 {
  sin(x * 0.21 - time * 0.8) * 0.3
    + sin(x * 0.53 + time * 1.1) * 0.16
    + sin(x * 1.3 - time * 1.7) * 0.06
}

// The waves gather the light into shafts, which blur as they go down. They're only for show, so
// they average 1.
fn shafts(at: Vec2, time: F32) -> F32 {
  across = (at.x - moon_at.x) / (at.y + 600) * 600
  broad = noise(vec2(across * 0.16, time * 0.16))
  fine = noise(vec2(across * 0.62, time * 0.4 + at.y * 0.012))
  mix(1, 0.35 + broad * (0.5 + fine * 1.6), exp(-at.y / 45))
}

// The bright skin of the sea, and the ripples of light just under it.
fn shimmer(at: Vec2, below_waves: F32, time: F32) -> F32 {
  under_moon = exp(-abs(at.x - moon_at.x) / 26)
  glint = noise(vec2(at.x * 1.1 - time * 0.6, time * 1.3)).powi(4)
  skin = exp(-abs(below_waves) * 5) * (0.3 + glint * under_moon * 7)

  squeezed = vec2(at.x * 0.33, (max(below_waves, 0) + 0.4).pow(0.6) * 3.4)
  drift = vec2(time * 0.3, time * 0.22)
  ripples = (1 - abs(noise(squeezed + drift) - noise(squeezed * 1.4 - drift))).powi(12)
  skin + ripples * smoothstep(7, 0, below_waves).powi(3) * (0.07 + under_moon * 0.3)
}
