// The moon and the clouds, which settle how much light there is at each place in the open water.
import shading { Vec2, abs, clamp, exp, mix, modulo, random, saturate, smoothstep, vec2 }
import ../rules/light { Light }
import ./extent { tick_seconds }

pub const moon_at: Vec2 = vec2(extent.width / 2, -15)
pub const moon_radius: F32 = 4.2
pub const full_moonlight: F32 = 4000

// The light falls by a factor of e with each of these that it sinks.
const fading_depth: F32 = 18

// Moonbeams fan out, so a cloud's shadow is this many times as wide, and as far from the middle.
pub const fan: F32 = 1.6

const lightning_light: F32 = 6000
const flash_seconds: F32 = 1.8
const waxing_seconds: F32 = 150
const surface_points = extent.width.to_int_clamped() + 1
const cloud_count = 6
const top_speed: F32 = 110

// A cloud that drifts this far past one side of the sea comes back on the other.
const margin: F32 = 45

// `wind` is the speed that a cloud settles to, and `goal` is the x that the viewer is pulling it
// to.
pub data Cloud { at: Vec2, half_width: F32, wind: F32, speed: F32, shape: F32, goal: F32? = none }

// `fullness` runs from 0 for a thin crescent to 1 for a full moon. `flash` fades from 1 after
// lightning. `surface` has the light that reaches the water at each whole x.
pub type Sky {
  pub readonly clouds: List<Cloud>,
  pub readonly fullness: F32 = 0.7,
  pub readonly is_waxing: Bool = true,
  pub readonly flash: F32 = 0,
  pub readonly surface: List<F32> = List.filled(surface_points, 0),
} where surface.size == surface_points and not clouds.is_empty()

pub fn Sky.new() -> Sky {
  clouds = List.filled_by(cloud_count, k => {
    wind = 0.9 + random(k) * 0.9
    Cloud {
      at: moon_at + vec2(F32(k) * 48 - 123, 0.4 - F32(k % 3) * 0.6),
      half_width: 11.5 + random(k + 10) * 4,
      wind,
      speed: wind,
      shape: F32(k) * 17.3,
    }
  })

  var sky = Sky { clouds }
  sky.light_the_surface()
  sky
}

pub fn Sky.step(edit self) {
  for edit cloud in @clouds { cloud.drift() }
  @turn_moon()
  @flash = max(@flash - tick_seconds / flash_seconds, 0)
  @light_the_surface()
}

fn Cloud.drift(edit self) {
  @speed = match @goal {
    some(goal) => clamp((goal - @at.x) * 10, -top_speed, top_speed)
    none => mix(@speed, @wind, tick_seconds * 1.5)
  }

  @at.x = modulo(@at.x + @speed * tick_seconds + margin, extent.width + 2 * margin) - margin
}

fn Sky.turn_moon(edit self) {
  change = tick_seconds / waxing_seconds
  @fullness = saturate(if @is_waxing { @fullness + change } else { @fullness - change })
  if @fullness == 1 or @fullness == 0 { @is_waxing = @fullness == 0 }
}

// ## The viewer's hand

pub fn Sky.nearest_cloud(self, x: F32) -> Size {
  List.filled_by(@clouds.size, k => k).min_by(k => abs(@clouds[k].at.x - x))
    else panic("there are no clouds")
}

// The goal stops short of the margin, where the cloud would jump to the other side.
pub fn Sky.pull_cloud(edit self, cloud: Size, x: F32) {
  proved require cloud < @clouds.size

  @clouds[cloud].goal = clamp(x, 1 - margin, extent.width + margin - 1)
}

// A cloud that's let go of while it's moving glides on for a while.
pub fn Sky.release_cloud(edit self, cloud: Size) {
  proved require cloud < @clouds.size

  @clouds[cloud].goal = none
}

// A gust that carries every cloud some way. `direction` is -1 for left, and 1 for right.
pub fn Sky.blow(edit self, direction: F32) {
  for edit cloud in @clouds { cloud.speed = direction * 24 }
}

// The moon goes on waxing or waning from there.
pub fn Sky.set_fullness(edit self, fullness: F32) { @fullness = saturate(fullness) }

// There's no second flash until the first has faded, so a held key can't make the screen strobe.
pub fn Sky.strike_lightning(edit self) {
  if @flash == 0 { @flash = 1 }
}

// It's just as it `was`, but for where its clouds are being pulled to.
pub spec fn Sky.looks_like(self, was: Sky) -> Bool {
  identical(
    (@fullness, @is_waxing, @flash, @surface),
    (was.fullness, was.is_waxing, was.flash, was.surface),
  )
    and @clouds.size == was.clouds.size
    and every k, cloud in @clouds {
      identical(cloud, Cloud { ..was.clouds[k], goal: cloud.goal })
    }
}

// ## Light

// How much of the sky is open at this x, from 0 behind a cloud to 1.
fn Sky.openness(self, x: F32) -> F32 {
  var open: F32 = 1
  for cloud in @clouds {
    open *= smoothstep(0.5, 1.05, abs(x - cloud.at.x) / cloud.half_width)
  }

  open
}

// The moon's strength, which is 1 when it's full and clear. A cloud across its face dims the whole
// sea.
pub fn Sky.moonshine(self) -> F32 { mix(0.3, 1, @fullness) * mix(0.55, 1, @openness(moon_at.x)) }

fn Sky.light_the_surface(edit self) {
  moonlight = full_moonlight * @moonshine()
  @surface = List.filled_by(surface_points, x => {
    moonlight * mix(0.3, 1, @openness(moon_at.x + (F32(x) - moon_at.x) / fan))
      + lightning_light * @flash * @flash
  })
}

// The share of the surface's light that's left at this depth.
pub fn fading(y: F32) -> F32 { exp(-max(y, 0) / fading_depth) }

// The light of the open water, which is what a squid has to match.
pub fn Sky.water_light(self, at: Vec2) -> Light {
  claim never panics

  left = at.x.to_int_clamped(0, @surface.size - 2)
  overhead = mix(@surface[left], @surface[left + 1], saturate(at.x - F32(left)))
  (overhead * fading(at.y)).to_int_clamped(0, light.brightest)
}
