// A hunter, which hangs in the dark and looks straight up for anything that doesn't match the
// water.
import shading { Vec2, abs, mix, sign, sin, smoothstep, vec2 }
import ../rules/energy { SquidId, squid_count }
import ../rules/gaze { Sighting }
import ../rules/glare { Belly }
import ../rules/light { Contrast }
import ./extent { cell_of, tick_seconds }
import ./squid { Squid, Threat }

// Which of the world's hunters the viewer leads, sends on hunts and looks up from in the inset.
pub const viewers_hunter = 0

// It sees a wedge of water this tall.
pub const range: F32 = 46

const reach: F32 = 1.7
const striking_speed: F32 = 27
const led_speed: F32 = 55
const swimming_speed: F32 = 9

// On a hunt it keeps this far below its quarry, which is too far to scare it and near enough to be
// in a close view. It has arrived once it's within `leeway` of there.
const stalking_depth: F32 = 10
const leeway: F32 = 5

// How dark its underside is, from its snout to its tail.
const shade: [Contrast; _] = [-300, -600, -750, -750, -650, -450, -200]

// Each move lasts `seconds` at most, and then gives way to the next. A hunter stares for a moment
// before it strikes, which is a squid's chance to mend its lamp.
pub table Move | seconds: F32 {
  watching     | 0
  staring      | 1.6
  striking     | 3
  sated        | 6
}

// `at` is where its eyes are, and `post` is the place that it roams around. `timer` has the seconds
// that are left of its move. `facing` turns from -1, for left, to 1. `quarry` is the squid that it
// has been sent after, which says where it swims and has no say in its `target`.
pub type Hunter {
  pub readonly at: Vec2,
  pub readonly velocity: Vec2 = Vec2.zero(),
  pub readonly facing: F32 = 1,
  pub readonly move: Move = :watching,
  pub readonly timer: F32 = 0,
  pub readonly in_view: List<Sighting> = [],
  pub readonly target: Sighting? = none,
  pub readonly meals: Size = 0,
  post: Vec2,
  roaming: F32 = 0,
  pub readonly is_led: Bool = false,
  is_just_released: Bool = false,
  pub readonly quarry: SquidId? = none,
}
  claim if @move == :sated { @target is none }
  claim if @is_led { @move != :striking and @quarry is none }
  claim if @target is some(target) { @in_view.has(target) and gaze.stands_out(target.contrast) }

pub fn Hunter.new(post: Vec2) -> Hunter { Hunter { at: post, post } }

// While it's led, it looks and picks targets but doesn't strike.
pub fn Hunter.lead(edit self, to: Vec2) {
  @post = extent.inside(to)
  @roaming = 0
  @quarry = none
  if @move == :striking { @begin(:staring) }
  @is_led = true
}

// It stares afresh before it strikes, so it doesn't dart off between two presses of a key. That
// waits for the next tick, since the sea may be paused. It stays where it was left for a while, and
// then begins to roam around there.
pub fn Hunter.release(edit self) {
  @is_led = false
  @is_just_released = true
}

// It gives up a strike at any other squid, so that it can set off at once.
pub fn Hunter.send_after(edit self, quarry: SquidId) {
  proved require not @is_led

  @quarry = quarry
  if @move == :striking and @target?.squid != quarry { @begin(:staring) }
}

// Ends a hunt, as if it had been led to where it is and let go.
pub fn Hunter.call_off(edit self) {
  if @quarry is none { return }

  @quarry = none
  @post = @at
  @roaming = 0
  @release()
}

// Half the width of its view, at this height above its eyes.
pub fn half_view(rise: F32) -> F32 { 2 + rise * 0.4 }

pub fn Hunter.can_see(self, place: Vec2) -> Bool {
  rise = @at.y - place.y
  -1 < rise < range and abs(place.x - @at.x) < half_view(rise)
}

// Swims for one tick, and returns the squid that it catches, if it catches one.
pub fn Hunter.chase(edit self, swarm: [Squid], time: F32) -> SquidId? {
  proved require if @target is some(target) { target.squid < swarm.size }
  proved require if @quarry is some(quarry) { quarry < swarm.size }
  claim @is_led == old @is_led and @quarry == old @quarry
  claim if result is some(prey) {
    @has_caught(old self, prey, swarm)
  } else {
    @has_gone_without(old self) and @target == old @target
  }

  if @is_just_released and @move is (:staring | :striking) { @begin(:staring) }
  @is_just_released = false
  @timer -= tick_seconds
  if @quarry is some(quarry) {
    @post = extent.inside(swarm[quarry].at + vec2(0, stalking_depth))
  }

  @swim(@target.map(target => swarm[target.squid].at), time)

  prey = (try @target).squid
  if @move != :striking or not @can_bite(swarm[prey]) { return none }
  @meals += 1
  @target = none
  @begin(:sated)
  prey
}

fn Hunter.can_bite(self, squid: Squid) -> Bool {
  @can_see(squid.at) and gaze.stands_out(squid.contrast) and (squid.at - @at).length() <= reach
}

// An eaten squid's id goes to a hatchling, which a hunter mustn't take for the one that it was
// after.
pub fn Hunter.lose(edit self, eaten: SquidId) {
  claim @target?.squid == (old self).target_unless([eaten])
  claim @quarry == (old self).quarry_unless([eaten])
  claim (@move == :sated) == old (@move == :sated)
  claim @meals == old @meals and @is_led == old @is_led and identical(@at, old @at)

  if @quarry == eaten { @call_off() }
  if @target?.squid == eaten {
    @target = none
    @begin(:watching)
  }
}

fn Hunter.begin(edit self, move: Move) {
  proved require if move == :sated { @target is none }
  proved require if move == :striking { not @is_led }

  (@move, @timer) = (move, move.seconds)
}

// Takes in the squid above it, and keeps its target or picks another.
pub fn Hunter.look(edit self, swarm: [Squid]) {
  proved require swarm.size <= squid_count
  claim @has_looked((old @target)?.squid, swarm)
  claim (@move == :sated) == old (@move == :sated and @timer > 0)
  claim @quarry == old @quarry
  claim @meals == old @meals and @is_led == old @is_led and identical(@at, old @at)

  before = @target.take()?.squid
  @in_view.clear()
  for id, squid in swarm {
    if @can_see(squid.at) {
      @in_view.push(Sighting { squid: id, contrast: squid.contrast })
    }
  }

  if @move == :sated and @timer > 0 { return }

  target = gaze.aim(before, @in_view)
  if target is none {
    @begin(:watching)
  } else if target?.squid != before {
    @begin(:staring)
  } else if @timer <= 0 and not @is_led and not @is_on_its_way() {
    @begin(if @move == :staring { :striking } else { :staring })
  }

  @target = target
}

// Until it reaches its quarry it begins no strike, just as when it's led.
fn Hunter.is_on_its_way(self) -> Bool {
  @quarry is not none and @move != :striking and (@post - @at).length() > leeway
}

fn Hunter.swim(edit self, prey: Vec2?, time: F32) {
  if not @is_led { @roaming = min(@roaming + tick_seconds / 30, 1) }
  phase = time * 0.11 + @post.x
  haunt = @post + vec2(sin(phase) * 20, sin(phase * 2.3) * 3) * smoothstep(0.3, 1, @roaming)
  is_steered = @is_led or (@quarry is not none and @move != :striking)
  wanted = match (@move, prey) {
    _ if is_steered => toward((@post - @at) * 2.5, led_speed)
    (:striking, some(place)) => ((place - @at) * vec2(2, 1)).normalize_or_zero() * striking_speed
    (:staring, some(place)) => toward(vec2(place.x - @at.x, 0), swimming_speed / 2)
    else => toward(haunt - @at, swimming_speed)
  }

  eagerness: F32 = if is_steered or @move == :striking { 9 } else { 3.5 }
  @velocity = @velocity.mix(wanted, tick_seconds * eagerness)
  @at = extent.inside(@at + @velocity * tick_seconds)
  @facing =
    mix(@facing, sign(if abs(@velocity.x) > 0.7 { @velocity.x } else { @facing }), tick_seconds * 5)
}

// A velocity that covers this offset, and slows down as it gets there.
fn toward(offset: Vec2, top_speed: F32) -> Vec2 {
  offset.normalize_or_zero() * min(offset.length() * 1.2, top_speed)
}

// Squid feel a hunter's bow wave, so they scatter most from one that's moving fast.
pub fn Hunter.threat(self) -> Threat {
  Threat { at: @at, alarm: 0.3 + smoothstep(4, 22, @velocity.length()) }
}

// A hunter has no lamp, so it shades whatever it swims over, and most of all under its middle.
pub fn Hunter.shadow(self) -> List<Belly> {
  claim every belly in result {
    belly.contrast < 0 and belly.cell / glare.columns == extent.row_at(@at.y + 1)
  }

  List.filled_by(shade.size, k => Belly {
    cell: cell_of(@at + vec2(@facing * (1 - F32(k)), 1)),
    contrast: shade[k],
  })
}

// ## The words that the claims use

pub spec fn Hunter.notices(self, squid: Squid) -> Bool {
  @can_see(squid.at) and gaze.stands_out(squid.contrast)
}

// The squid that it's after, unless that's one of the `eaten`.
pub spec fn Hunter.target_unless(self, eaten: [SquidId]) -> SquidId? {
  if @target is some(target) and not eaten.has(target.squid) { target.squid } else { none }
}

// The squid that it has been sent after, unless that's one of the `eaten`.
pub spec fn Hunter.quarry_unless(self, eaten: [SquidId]) -> SquidId? {
  if @quarry is some(quarry) and not eaten.has(quarry) { quarry } else { none }
}

// It has made a meal of the squid that it `was` after, which stood out within its reach, and it
// isn't being led.
pub spec fn Hunter.has_caught(self, was: Hunter, prey: SquidId, swarm: [Squid]) -> Bool {
  was.target?.squid == prey
    and @meals == was.meals + 1
    and not @is_led
    and prey < swarm.size
    and @notices(swarm[prey])
    and (swarm[prey].at - @at).length() <= reach
}

// It has had no meal, so it hasn't begun to rest.
pub spec fn Hunter.has_gone_without(self, was: Hunter) -> Bool {
  @meals == was.meals and if @move == :sated { was.move == :sated }
}

// It's just as it `was`, but for whether it's led or sent after a squid, and where to.
pub spec fn Hunter.looks_like(self, was: Hunter) -> Bool {
  identical(
    (@at, @velocity, @facing, @move, @timer),
    (was.at, was.velocity, was.facing, was.move, was.timer),
  ) and (@in_view, @target, @meals) == (was.in_view, was.target, was.meals)
}

// The sighting is of a squid that's in the wedge, and has that squid's contrast.
pub spec fn Hunter.truly_sees(self, seen: Sighting, swarm: [Squid]) -> Bool {
  seen.squid < swarm.size
    and @can_see(swarm[seen.squid].at)
    and seen.contrast == swarm[seen.squid].contrast
}

// All that it has in view is really there, and its target stands out.
pub spec fn Hunter.is_not_fooled(self, swarm: [Squid]) -> Bool {
  (every seen in @in_view { @truly_sees(seen, swarm) })
    and if @target is some(target) {
      @truly_sees(target, swarm) and gaze.stands_out(target.contrast)
    }
}

// Its view has every squid that's in the wedge.
spec fn Hunter.misses_none(self, swarm: [Squid]) -> Bool {
  every id, squid in swarm {
    if @can_see(squid.at) {
      any seen in @in_view { seen.squid == id }
    }
  }
}

// It keeps the target that it had `before` while that stands out, and otherwise has the starkest
// squid in the wedge. It goes without one only if none stands out.
spec fn Hunter.aims_by_contrast(self, before: SquidId?, swarm: [Squid]) -> Bool {
  if before is some(id) and id < swarm.size and @notices(swarm[id]) {
    @target?.squid == id
  } else if @target is some(target) {
    every squid in swarm {
      if @can_see(squid.at) { squid.contrast.abs() <= target.contrast.abs() }
    }
  } else {
    every squid in swarm { not @notices(squid) }
  }
}

// All the rules for what a hunter sees and chooses.
pub spec fn Hunter.has_looked(self, before: SquidId?, swarm: [Squid]) -> Bool {
  opaque

  @is_not_fooled(swarm)
    and @misses_none(swarm)
    and (@move == :sated or @aims_by_contrast(before, swarm))
}
