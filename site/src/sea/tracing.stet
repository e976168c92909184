// Traces the trails in the sea, as the latest tick left it. It only looks, and the world never asks
// for it.
import ../rules/energy { Account, squid_count }
import ../rules/excuse { Excuse }
import ../rules/gaze
import ../rules/glare { Belly }
import ../rules/source { Cast }
import ../rules/trail { Tracer, Trail, Witness }
import ./extent { cell_of }
import ./sky { Sky }
import ./squid { Squid }
import ./world { World }

// The trail of each squid that shows.
pub fn showing(world: World) -> List<Trail> {
  claim result.map(trail => Int(trail.squid))
    == range_list(0, squid_count).filter(id => gaze.stands_out(world.swarm.squid[id].contrast))

  spec evidence = tracer_of(world)
  claim every trail in result {
    evidence.squid[trail.squid].hatchling is not none or evidence.is_true(trail)
  }

  // A hatchling is a lamp that's catching up, and no trail leads to it.
  claim every eaten in world.swarm.remains {
    every trail in result {
      not trail.reaches(eaten.id)
        and if trail.squid == eaten.id { trail.steps.is_empty() and trail.cause == :slow_lamp }
    }
  }

  var tracer = tracer_of(world)
  tracer.showing()
}

// The trails that the squid which were just eaten had when they were caught.
pub fn of_catches(world: World) -> List<Trail> {
  claim result.map(trail => trail.squid) == world.swarm.remains.map(eaten => eaten.id)
  claim every trail in result { tracer_of(world).is_true(trail) }

  var tracer = tracer_of(world), trails = List<Trail>()
  for eaten in world.swarm.remains { trails.push(tracer.trace(eaten.id)) }

  trails
}

fn tracer_of(world: World) -> Tracer {
  claim every id in 0..squid_count {
    result.squid[id].contrast_now() == world.swarm.squid[id].contrast
  }

  claim every eaten in world.swarm.remains { result.squid[eaten.id].hatchling is not none }

  swarm = world.swarm
  var squid =
    List.filled_by(squid_count, id => witness(swarm.squid[id], swarm.ledger.squid[id], world.sky))
  for eaten in swarm.remains {
    squid[eaten.id] = witness(eaten.squid, eaten.account, world.sky)
    squid[eaten.id].hatchling = swarm.squid[eaten.id].contrast
  }

  Tracer(squid, shadows_and_ink(world))
}

fn witness(squid: Squid, account: Account, sky: Sky) -> Witness {
  Witness {
    belly: Belly { cell: cell_of(squid.at), contrast: squid.cast },
    contrast: squid.contrast,
    excuse: Excuse.of(account, squid.seen, sky.water_light(squid.at)),
  }
}

fn shadows_and_ink(world: World) -> List<Cast> {
  claim every cast in result { trail.is_shadow_or_ink(cast) }

  var casts = List<Cast>()
  for k, shadow in world.shadows {
    casts.extend(shadow.map(belly => Cast { by: :hunter(k), belly }))
  }

  // The ink of this tick's catches came after the lamps were set.
  for k, puff in world.ink {
    if puff.age == 0 { continue }
    casts.extend(puff.glow().map(belly => Cast { by: :ink(k, cell_of(puff.at)), belly }))
  }

  casts
}
