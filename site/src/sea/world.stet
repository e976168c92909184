// The whole sea, and the order in which things happen in each tick.
import ./extent
import ./sky { Sky }
import ./swarm { Swarm }

// An F32 can't count the seconds of a long visit finely enough, so `time` starts over each hour.
const ticks_per_lap = 3600 * extent.ticks_per_second

pub type World { pub sky: Sky, pub readonly swarm: Swarm, ticks: Int = 0 }

pub fn World.new() -> World {
  sky = Sky()
  World { sky, swarm: Swarm(sky) }
}

// The seconds that drive whatever wanders or sways.
pub fn World.time(self) -> F32 { F32(@ticks % ticks_per_lap) * extent.tick_seconds }

pub fn World.step(edit self) {
  @ticks += 1
  @sky.step()
  @swarm.step(@sky, @time())
}
