// The whole sea, and the order in which things happen in each tick.
import shading { Vec2, abs, vec2 }
import ../rules/energy { SquidId, squid_count }
import ../rules/gaze
import ../rules/glare { Belly }
import ./extent { row_at }
import ./hold { Grip, Hold, Holder }
import ./hunter { Hunter, viewers_hunter }
import ./ink { Puff }
import ./sky { Sky }
import ./squid { Squid }
import ./swarm { Swarm }

// An F32 can't count the seconds of a long visit finely enough, so `time` starts over each hour.
const ticks_per_lap = 3600 * extent.ticks_per_second

// `shadows` has the one that each hunter cast in the latest tick, before it moved.
pub type World {
  pub readonly sky: Sky,
  pub readonly swarm: Swarm,
  pub readonly hunters: [Hunter; 3],
  pub readonly shadows: [List<Belly>; 3] = [[], [], []],
  pub readonly ink: List<Puff> = [],
  pub readonly just_eaten: List<SquidId> = [],
  pub readonly is_paused: Bool = false,
  holds: List<Hold> = [],
  ticks: Int = 0,
}
  // A squid's contrast is never out of date, so it's zero just when its lamp matches the water.
  claim every id in 0..squid_count { @swarm.has_true_contrast(id, @sky) }

  // A hunter is shown only what's there, and never aims at a squid that's hidden.
  claim every hunter in @hunters { hunter.is_not_fooled(@swarm.squid) }

  claim every shadow in @shadows {
    every belly in shadow { belly.contrast < 0 }
  }

  // The viewer's hunter is led, and a cloud is pulled, for just as long as something holds it.
  claim @hunters[viewers_hunter].is_led == @holds.any(one => one.is_on_hunter())
  claim every k, cloud in @sky.clouds {
    (cloud.goal is not none) == @holds.any(one => one.is_on_cloud(k))
  }

  // Only the viewer's hunter is ever sent after a squid.
  claim every k in 0..3 { k == viewers_hunter or @hunters[k].quarry is none }

pub fn World.new() -> World {
  claim result.quarry() is none

  sky = Sky()
  World {
    sky,
    swarm: Swarm(sky),
    hunters: [Hunter(vec2(96, 63)), Hunter(vec2(46, 58)), Hunter(vec2(140, 50))],
  }
}

// The seconds that drive whatever wanders or sways.
pub fn World.time(self) -> F32 { F32(@ticks % ticks_per_lap) * extent.tick_seconds }

// The squid that the viewer's hunter has been sent after, for as long as that hunt lasts.
pub fn World.quarry(self) -> SquidId? { @hunters[viewers_hunter].quarry }

pub fn World.step_unless_paused(edit self) {
  claim if old @is_paused { identical(self, old self) }

  if not @is_paused { @step() }
}

pub fn World.step(edit self) {
  proved require not @is_paused

  // Every lamp is set once, from its own squid's eyes, and is paid for.
  claim every id in 0..squid_count {
    if @just_eaten.has(id) {
      @swarm.is_hatchling(id, energy.supply / 1000)
    } else {
      @swarm.sees_its_own_light(id, @sky) and @swarm.has_shone_once(id, old @swarm)
    }
  }

  // Only mistakes mislead.
  claim every cell in 0..glare.cell_count {
    @swarm.glare[cell] == 0 or has_mistake_above(cell / glare.columns, old self, @swarm, @ink)
  }

  // Hunters choose by contrast alone, from the squid as this tick leaves them.
  claim every k in 0..@hunters.size {
    @hunters[k].has_looked((old @hunters)[k].target_unless(@just_eaten), @swarm.squid)
  }

  // `lit` is the swarm as the hunters found it, which still has the squid that they ate.
  claim any lit: Swarm {
    @swarm.is_same_but_for(lit, @just_eaten)
      and lit.has_true_glare(old @swarm, @shadows_and_glows(old self))
      and @has_eaten_fairly(lit, old self)
      and @swarm.keeps_remains(@just_eaten, lit)
      and are_meals(@just_eaten, old @hunters, @hunters, lit.squid)
  }

  // It keeps what trails are traced from: the error that each squid cast, and each hunter's shadow.
  claim every id in 0..squid_count {
    @just_eaten.has(id) or @swarm.squid[id].cast == (old @swarm).squid[id].contrast
  }

  claim every k in 0..3 { @shadows[k] == (old @hunters)[k].shadow() }

  // Ink only comes from a catch.
  claim @older_ink().size <= old @ink.size
  claim every puff in @older_ink() {
    any was in old @ink { identical(puff.at, was.at) }
  }

  // A hunt goes on until its squid is eaten, by any hunter, and never passes to the hatchling.
  claim @quarry() == (old @hunters)[viewers_hunter].quarry_unless(@just_eaten)
  claim every id in @just_eaten { @quarry() != id }

  // Only the viewer takes hold of anything, lets go of it, or pauses.
  claim identical(@holds, old @holds) and not @is_paused

  @ticks += 1
  time = @time()
  @sky.step()
  ink.spread(edit @ink)

  for k, hunter in @hunters { @shadows[k] = hunter.shadow() }
  others = @hunters.flat_map(hunter => hunter.shadow()) + @ink.flat_map(puff => puff.glow())
  prove every belly in others {
    (any hunter in @hunters { row_at(hunter.at.y + 1) == belly.cell / glare.columns })
      or (any puff in @ink { row_at(puff.at.y) == belly.cell / glare.columns })
  }

  @swarm.step(@sky, @hunters.map(hunter => hunter.threat()), others, time)

  // The claim about glare holds already, and the hunters leave ink in place of each squid that
  // they take.
  prove every cell in 0..glare.cell_count {
    @swarm.glare[cell] == 0 or has_mistake_above(cell / glare.columns, old self, @swarm, @ink)
  }

  spec (uneaten, older) = (@swarm, @ink)
  @just_eaten = take_turns(edit @hunters, edit @swarm, edit @ink, @sky, time)
  prove every k in 0..older.size { identical(@ink[k].at, older[k].at) }
  prove every id in @just_eaten {
    any puff in @ink { identical(puff.at, uneaten.squid[id].at) }
  }
}

// Gives each hunter its turn, and returns the squid that were eaten. The hunters only look once all
// the catches are made, so none is left watching a squid that has gone.
fn take_turns(
  edit hunters: [Hunter; 3],
  edit swarm: Swarm,
  edit puffs: List<Puff>,
  sky: Sky,
  time: F32,
) -> List<SquidId> {
  proved require swarm.remains.is_empty()
  claim every k in 0..hunters.size {
    hunters[k].has_looked((old hunters)[k].target_unless(result), swarm.squid)
  }

  claim every k in 0..hunters.size { hunters[k].quarry == (old hunters)[k].quarry_unless(result) }
  claim are_meals(result, old hunters, hunters, old swarm.squid)
  claim every id in result { gaze.stands_out(old swarm.squid[id].contrast) }
  claim swarm.is_same_but_for(old swarm, result) and swarm.keeps_remains(result, old swarm)
  claim every id in result {
    swarm.is_hatchling(id, energy.supply / 1000) and swarm.has_true_contrast(id, sky)
  }

  claim puffs.size == old puffs.size + result.size
    and identical(puffs[..old puffs.size], old puffs[..])
  claim every k, id in result {
    identical(puffs[old puffs.size + k].at, old swarm.squid[id].at)
  }

  var eaten = List<SquidId>()
  for turn in 0..hunters.size {
    invariant every k in 0..hunters.size {
      hunters[k].target?.squid == (old hunters)[k].target_unless(eaten)
    }

    invariant every k in 0..hunters.size {
      hunters[k].quarry == (old hunters)[k].quarry_unless(eaten)
    }

    invariant are_meals(eaten, old hunters, hunters, old swarm.squid)
    invariant every k in turn..hunters.size { hunters[k].meals == (old hunters)[k].meals }
    invariant swarm.is_same_but_for(old swarm, eaten) and swarm.keeps_remains(eaten, old swarm)
    invariant every id in eaten {
      swarm.is_hatchling(id, (turn - 1) * (energy.full_gut + energy.full_reserve))
        and swarm.has_true_contrast(id, sky)
    }

    prey = hunters[turn].chase(swarm.squid, time) else continue
    spec (chased, earlier) = (hunters, eaten)
    prove are_meals(eaten + [prey], old hunters, hunters, old swarm.squid) by {
      prove hunters[turn].has_caught((old hunters)[turn], prey, old swarm.squid)
    }

    puffs.push(Puff { at: swarm.squid[prey].at })
    eaten.push(prey)
    swarm.replace_eaten(prey, sky)
    for edit hunter in hunters { hunter.lose(prey) }
    prove every k in 0..hunters.size { hunters[k].target?.squid == chased[k].target_unless([prey]) }
    prove every k in 0..hunters.size { hunters[k].quarry == chased[k].quarry_unless([prey]) }
    prove every id: SquidId { eaten.has(id) == (earlier.has(id) or id == prey) }
  }

  for edit hunter in hunters { hunter.look(swarm.squid) }

  eaten
}

// ## The viewer's hand

// A press in the water takes the hunter. One in the sky takes the nearest cloud, which comes to the
// pointer if it isn't already under it.
pub fn World.grip_at(self, at: Vec2) -> Grip {
  if at.y >= 0 { return :hunter }

  number = @sky.nearest_cloud(at.x)
  offset = @sky.clouds[number].at.x - at.x
  :cloud(number, if abs(offset) < @sky.clouds[number].half_width { offset } else { 0 })
}

pub fn World.toggle_pause(edit self) {
  claim identical(self, World { ..old self, is_paused: not old @is_paused })

  @is_paused = not @is_paused
}

// The holder takes this grip, in place of any that it had. That ends a pause, as the wind, the moon
// and lightning do.
pub fn World.hold(edit self, holder: Holder, grip: Grip, at: Vec2) {
  claim @is_undisturbed(old self) and not @is_paused
  claim identical(@holds, (old self).holds_but_for(holder) + [Hold { holder, grip, at }])
  claim @quarry() == (if grip is :hunter { none } else { old @quarry() })

  @is_paused = false
  @put_hold(Hold { holder, grip, at })
}

// Moves whatever the holder has hold of.
pub fn World.drag(edit self, holder: Holder, to: Vec2) {
  claim @is_undisturbed(old self) and @is_paused == old @is_paused
  claim @looks_like(old self) and @quarry() == old @quarry()

  grip = (@holds.first_where(one => one.holder == holder) else return).grip
  @put_hold(Hold { holder, grip, at: to })
}

fn World.put_hold(edit self, latest: Hold) {
  claim @is_undisturbed(old self) and @is_paused == old @is_paused
  claim identical(@holds, (old self).holds_but_for(latest.holder) + [latest])
  claim if old @hunters[viewers_hunter].is_led or not latest.is_on_hunter() {
    @looks_like(old self)
  }

  claim @quarry() == (if latest.is_on_hunter() { none } else { old @quarry() })

  @holds.retain(one => one.holder != latest.holder)
  @holds.push(latest)
  hold.obey(@holds, edit @hunters[viewers_hunter], edit @sky)
}

pub fn World.release(edit self, holder: Holder) {
  claim @is_undisturbed(old self) and @is_paused == old @is_paused
  claim identical(@holds, (old self).holds_but_for(holder))
  claim @looks_like(old self) and @quarry() == old @quarry()

  @holds.retain(one => one.holder != holder)
  hold.obey(@holds, edit @hunters[viewers_hunter], edit @sky)
}

// Sends the viewer's hunter after a squid, and ends a pause, unless something has hold of it.
pub fn World.start_hunt(edit self, quarry: SquidId) {
  claim @is_undisturbed(old self) and identical(@holds, old @holds)
  claim if old @holds.any(one => one.is_on_hunter()) {
    identical(self, old self)
  } else {
    @quarry() == quarry and not @is_paused
  }

  // It takes nothing off a rest, and adds nothing to one.
  claim if old @hunters[viewers_hunter].move == :sated { @looks_like(old self) }

  if @hunters[viewers_hunter].is_led { return }

  @is_paused = false
  @hunters[viewers_hunter].send_after(quarry)
}

pub fn World.call_off_hunt(edit self) {
  claim @quarry() is none and @is_paused == old @is_paused
  claim @looks_like(old self) and identical(@holds, old @holds)
  claim if old @quarry() is none { identical(self, old self) }

  @hunters[viewers_hunter].call_off()
}

pub fn World.blow(edit self, direction: F32) {
  claim @is_undisturbed(old self) and identical(@holds, old @holds) and not @is_paused
  claim @quarry() == old @quarry()

  @is_paused = false
  @sky.blow(direction)
}

pub fn World.set_moon(edit self, fullness: F32) {
  claim @is_undisturbed(old self) and identical(@holds, old @holds) and not @is_paused
  claim @quarry() == old @quarry()

  @is_paused = false
  @sky.set_fullness(fullness)
}

pub fn World.strike_lightning(edit self) {
  claim @is_undisturbed(old self) and identical(@holds, old @holds) and not @is_paused
  claim @quarry() == old @quarry()

  @is_paused = false
  @sky.strike_lightning()
}

// ## The words that the claims use

spec fn World.holds_but_for(self, holder: Holder) -> [Hold] {
  @holds.filter(one => one.holder != holder)
}

// The ink that's left from before this tick.
spec fn World.older_ink(self) -> [Puff] { @ink[..max(@ink.size - @just_eaten.size, 0)] }

// Each squid that was just eaten had set its lamp as the others did, and stood out even so. Its ink
// is where it was.
spec fn World.has_eaten_fairly(self, lit: Swarm, before: World) -> Bool {
  @just_eaten.size <= @ink.size and every k, id in @just_eaten {
    lit.sees_its_own_light(id, @sky)
      and lit.has_shone_once(id, before.swarm)
      and lit.has_true_contrast(id, @sky)
      and lit.squid[id].cast == before.swarm.squid[id].contrast
      and gaze.stands_out(lit.squid[id].contrast)
      and identical(@ink[@ink.size - @just_eaten.size + k].at, lit.squid[id].at)
  }
}

// Each of the `eaten` was caught by a hunter, and no hunter counts a meal or rests without one of
// them. A hunter that was being led still is.
spec fn are_meals(eaten: [SquidId], before: [Hunter; 3], now: [Hunter; 3], swarm: [Squid]) -> Bool {
  (every id in eaten {
    any k in 0..3 { now[k].has_caught(before[k], id, swarm) }
  })
    and every k in 0..3 {
      now[k].is_led == before[k].is_led
        and (now[k].has_gone_without(before[k])
          or any id in eaten { now[k].has_caught(before[k], id, swarm) })
    }
}

// The shadows of the hunters as they were `before` this tick, and the glow of the older ink.
spec fn World.shadows_and_glows(self, before: World) -> [Belly] {
  before.hunters.flat_map(hunter => hunter.shadow()) + @older_ink().flat_map(puff => puff.glow())
}

// Above this row there's a squid whose lamp was wrong, a hunter or some ink. A squid that was just
// eaten has left its ink where it was.
spec fn has_mistake_above(row: Int, before: World, swarm: Swarm, ink: [Puff]) -> Bool {
  (any id in 0..squid_count {
    before.swarm.squid[id].contrast != 0 and row_at(swarm.squid[id].at.y) < row
  })
    or (any hunter in before.hunters { row_at(hunter.at.y + 1) < row })
    or (any puff in ink { row_at(puff.at.y) < row })
}

// The viewer changes no squid, no ink and no hunter's choice directly, but only what later ticks
// do.
spec fn World.is_undisturbed(self, before: World) -> Bool {
  identical(@swarm, before.swarm) and identical(@ink, before.ink) and every k, hunter in @hunters {
    was = before.hunters[k]
    hunter.target == was.target
      and hunter.in_view == was.in_view
      and hunter.meals == was.meals
      and (hunter.move == :sated) == (was.move == :sated)
  }
}

// Nothing in the sky or the water has changed, but only what later ticks will do.
spec fn World.looks_like(self, before: World) -> Bool {
  identical(@swarm, before.swarm)
    and identical(@ink, before.ink)
    and @ticks == before.ticks
    and @sky.looks_like(before.sky)
    and every k, hunter in @hunters { hunter.looks_like(before.hunters[k]) }
}
