// One squid: what it wants, and how it swims.
import shading { Vec2, abs, clamp, ln, mix, sign, sin, smoothstep, vec2 }
import ../rules/energy { Account, full_gut, full_reserve }
import ../rules/light { Contrast, Light }
import ./crowd { Neighbors }
import ./extent { tick_seconds }
import ./school { School }

// A feeding squid climbs as high as it can afford to, and a resting one sinks to digest in the
// cheap dark. A starving one climbs whatever it costs, and is soon a silhouette.
pub table Mood | digestion: Size {
  feeding      | 3
  resting      | 14
  starving     | 3
}

// `nerve` runs from 0 to 1, and says how much of its reserve the squid will risk. `quirk` keeps
// squid from all wandering alike. `facing` turns from -1, for left, to 1. `seen` is the light at
// its eyes, and `contrast` is how it looks from below, which it has no way to know. `cast` is
// the contrast that it had before it last set its lamp, which is what those below it saw.
pub data Squid {
  at: Vec2,
  velocity: Vec2,
  nerve: F32,
  quirk: F32,
  mood: Mood = :feeding,
  facing: F32 = 1,
  seen: Light = 0,
  contrast: Contrast = 0,
  cast: Contrast = 0,
}

// Something to get away from. `alarm` is about 1 for a hunter's strike.
pub data Threat { at: Vec2, alarm: F32 }

const climbing_speed: F32 = 2.9
const wary_distance: F32 = 9
const comfortable_density: F32 = 3

// ## Choosing a depth

// A squid does as its school does, unless its own account says otherwise.
pub fn next_mood(mood: Mood, account: Account, is_school_hungry: Bool) -> Mood {
  is_spent = account.reserve < full_reserve / 20
  if is_spent and account.gut == 0 { return :starving }
  if mood == :starving and account.gut < full_gut / 3 { return :starving }
  if is_school_hungry and not is_spent { :feeding } else { :resting }
}

// The brightest light that the squid is willing to match.
fn Squid.budget(self, account: Account) -> F32 {
  match @mood {
    :feeding => 200 + F32(account.reserve) * mix(0.06, 0.24, @nerve)
    :resting => mix(40, 100, @nerve)
    :starving => F32(light.brightest)
  }
}

// A squid has no sense of depth. It sinks if the light that it sees is too dear, and otherwise
// rises.
fn Squid.sinking_speed(self, account: Account) -> F32 {
  clamp(ln((F32(@seen) + 1) / @budget(account)) * 1.1, -1, 1) * climbing_speed
}

// ## Swimming

pub fn Squid.swim(edit self, account: Account, school: School, neighbors: Neighbors, time: F32) {
  @mood = next_mood(@mood, account, school.is_hungry)
  wanted =
    vec2(0, @sinking_speed(account)) + @schooling(school, time) + spacing(neighbors) + @keeping_in()
  @velocity = @velocity.mix(wanted, tick_seconds * 2)
  @at = extent.inside(@at + @velocity * tick_seconds)
  @facing = mix(@facing, sign(@velocity.x), tick_seconds * 6)
}

pub fn Squid.flee(edit self, threat: Threat) {
  away = @at - threat.at
  if away.length_squared() > wary_distance * wary_distance { return }
  @velocity += away.normalize_or_zero()
    * (smoothstep(wary_distance, 2, away.length()) * threat.alarm * 38 * tick_seconds)
}

// It goes where its school is going, and turns back if it strays. A starving squid looks after
// itself.
fn Squid.schooling(self, school: School, time: F32) -> Vec2 {
  wander = vec2(sin(time * 0.37 + @quirk), sin(time * 0.61 + @quirk * 3) * 0.6)
  if @mood == :starving { return wander * 2 }

  inward = school.center - @at
  vec2(school.cruise(time), 0)
    + inward.normalize_or_zero() * (smoothstep(3, 22, inward.length()) * 3.2)
    + wander * 0.65
}

// It's swept along by those nearest to it, whatever their school, and edges away if they crowd it.
fn spacing(neighbors: Neighbors) -> Vec2 {
  pressure = clamp(neighbors.density / comfortable_density - 1, 0, 3) * 5 / (neighbors.density + 2)
  neighbors.flow * 0.36 - neighbors.thicker * pressure
}

fn Squid.keeping_in(self) -> Vec2 {
  vec2(
    smoothstep(14, 0, @at.x) - smoothstep(14, 0, extent.width - @at.x),
    smoothstep(8, 0, @at.y) - smoothstep(10, 0, extent.depth - @at.y),
  ) * 9
}
