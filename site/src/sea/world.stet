// The whole sea, and the order in which things happen in each tick.
import ./sky { Sky }

pub type World { pub sky: Sky, pub readonly ticks: Int = 0 }

pub fn World.new() -> World { World { sky: Sky() } }

pub fn World.step(edit self) {
  @ticks += 1
  @sky.step()
}
