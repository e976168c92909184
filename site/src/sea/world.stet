// The whole sea, and the order in which things happen in each tick.
import shading { Vec2, abs, vec2 }
import ../rules/energy { SquidId, squid_count }
import ../rules/glare { Belly }
import ./extent { row_at }
import ./hunter { Hunter }
import ./ink { Puff }
import ./sky { Sky }
import ./swarm { Swarm }

// An F32 can't count the seconds of a long visit finely enough, so `time` starts over each hour.
const ticks_per_lap = 3600 * extent.ticks_per_second

// The first of the hunters is the viewer's.
pub type World {
  pub sky: Sky,
  pub readonly swarm: Swarm,
  pub readonly hunters: [Hunter; 3],
  pub readonly ink: List<Puff> = [],
  pub readonly just_eaten: List<SquidId> = [],
  ticks: Int = 0,
}

pub fn World.new() -> World {
  sky = Sky()
  World {
    sky,
    swarm: Swarm(sky),
    hunters: [Hunter(vec2(96, 63)), Hunter(vec2(46, 58)), Hunter(vec2(140, 50))],
  }
}

// The seconds that drive whatever wanders or sways.
pub fn World.time(self) -> F32 { F32(@ticks % ticks_per_lap) * extent.tick_seconds }

// The shadows of the hunters as they were `before` this tick, and the glow of the ink that's left
// from then.
spec fn World.shadows_and_glows(self, before: World) -> [Belly] {
  older_ink = @ink[..max(@ink.size - @just_eaten.size, 0)]
  before.hunters.flat_map(hunter => hunter.shadow()) + older_ink.flat_map(puff => puff.glow())
}

// The swarm is the same as `lit`, apart from the squid that were just eaten.
spec fn World.is_left_of(self, lit: Swarm) -> Bool {
  @swarm.glare == lit.glare and every id in 0..squid_count {
    @just_eaten.has(id)
      or (identical(@swarm.squid[id], lit.squid[id])
        and @swarm.ledger.squid[id] == lit.ledger.squid[id])
  }
}

// Above this row there's a squid whose lamp was wrong, a hunter or some ink. A squid that was just
// eaten has left its ink where it was.
spec fn World.has_mistake_above(self, row: Int, before: World) -> Bool {
  (any id in 0..squid_count {
    before.swarm.squid[id].contrast != 0 and row_at(@swarm.squid[id].at.y) < row
  })
    or (any hunter in before.hunters { row_at(hunter.at.y + 1) < row })
    or (any puff in @ink { row_at(puff.at.y) < row })
}

pub fn World.step(edit self) {
  claim every id in 0..squid_count {
    if @just_eaten.has(id) {
      @swarm.is_hatchling(id, energy.supply / 1000)
    } else {
      @swarm.sees_its_own_light(id, @sky) and @swarm.has_shone_once(id, old @swarm)
    }
  }

  claim every id in 0..squid_count { @swarm.has_true_contrast(id, @sky) }
  claim every cell in 0..glare.cell_count {
    @swarm.glare[cell] == 0 or @has_mistake_above(cell / glare.columns, old self)
  }

  claim any lit: Swarm {
    @is_left_of(lit) and lit.has_true_glare(old @swarm, @shadows_and_glows(old self))
  }

  @ticks += 1
  @sky.step()
  ink.spread(edit @ink)

  others = @hunters.flat_map(hunter => hunter.shadow()) + @ink.flat_map(puff => puff.glow())
  prove every belly in others {
    (any hunter in @hunters { row_at(hunter.at.y + 1) == belly.cell / glare.columns })
      or (any puff in @ink { row_at(puff.at.y) == belly.cell / glare.columns })
  }

  @swarm.step(@sky, @hunters.map(hunter => hunter.threat()), others, @time())

  // The claim about glare holds already, and the hunt leaves ink in place of each squid that it
  // takes.
  prove every cell in 0..glare.cell_count {
    @swarm.glare[cell] == 0 or @has_mistake_above(cell / glare.columns, old self)
  }

  @hunt()
}

fn World.hunt(edit self) {
  claim @is_left_of(old @swarm)
  claim every id in @just_eaten {
    @swarm.is_hatchling(id, energy.supply / 1000) and @swarm.has_true_contrast(id, @sky)
  }

  claim every id in @just_eaten {
    any puff in @ink { identical(puff.at, old @swarm.squid[id].at) }
  }

  claim @ink.size == old @ink.size + @just_eaten.size
    and identical(@ink[..old @ink.size], old @ink[..])

  time = @time()
  @just_eaten.clear()
  for turn in 0..@hunters.size {
    invariant every id in @just_eaten {
      @swarm.is_hatchling(id, (turn - 1) * (energy.full_gut + energy.full_reserve))
    }

    prey = @hunters[turn].step(@swarm.squid, time) else continue
    @ink.push(Puff { at: @swarm.squid[prey].at })
    @just_eaten.push(prey)
    @swarm.replace_eaten(prey, @sky)
    for edit hunter in @hunters { hunter.lose(prey) }
  }
}

// ## The viewer's hand

// What a pointer has taken hold of. `offset` is from the pointer to the cloud's middle.
pub type Grip = cloud(number: Size, offset: F32) | hunter

// A press in the water takes the hunter. One in the sky takes the nearest cloud, which comes to the
// pointer if it isn't already under it.
pub fn World.grip_at(self, at: Vec2) -> Grip {
  if at.y >= 0 { return :hunter }

  number = @sky.nearest_cloud(at.x)
  offset = @sky.clouds[number].at.x - at.x
  :cloud(number, if abs(offset) < @sky.clouds[number].half_width { offset } else { 0 })
}

pub fn World.drag(edit self, grip: Grip, to: Vec2) {
  match grip {
    :cloud(number, offset) => @sky.pull_cloud(number, to.x + offset)
    :hunter => @hunters[0].lead(to)
  }
}

pub fn World.release(edit self, grip: Grip) {
  match grip {
    :cloud(number, _) => @sky.release_cloud(number)
    :hunter => @hunters[0].release()
  }
}
