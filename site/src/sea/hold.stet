// What the viewer has hold of. One finger can hold a cloud while another leads the hunter, and
// several can hold the same thing.
import shading { Vec2, vec2 }
import ./hunter { Hunter }
import ./sky { Sky }

pub type Holder = pointer(id: Int) | keys

// `offset` is from the pointer to the cloud's middle.
pub type Grip = cloud(number: Size, offset: F32) | hunter

// `at` is where the holder is now.
pub data Hold { holder: Holder, grip: Grip, at: Vec2 }

pub fn Hold.is_on_hunter(self) -> Bool { @grip is :hunter }

pub fn Hold.is_on_cloud(self, cloud: Int) -> Bool { @grip is :cloud(number, _) and number == cloud }

// Where it puts the middle of what it holds.
fn Hold.goal(self) -> Vec2 {
  if @grip is :cloud(_, offset) { @at + vec2(offset, 0) } else { @at }
}

// Each thing follows the latest hold on it, and goes free when there's none.
pub fn obey(holds: [Hold], edit hunter: Hunter, edit sky: Sky) {
  claim hunter.is_led == holds.any(hold => hold.is_on_hunter())
  claim hunter.quarry == (if hunter.is_led { none } else { old hunter.quarry })
  claim every k, cloud in sky.clouds {
    (cloud.goal is not none) == holds.any(hold => hold.is_on_cloud(k))
  }

  // Only taking hold of the hunter shows at once, since that calls off a strike.
  claim if old hunter.is_led or not hunter.is_led { hunter.looks_like(old hunter) }
  claim sky.looks_like(old sky)

  if holds.last_where(hold => hold.is_on_hunter()) is some(hold) {
    hunter.lead(hold.goal())
  } else if hunter.is_led {
    hunter.release()
  }

  for cloud in 0..sky.clouds.size {
    if holds.last_where(hold => hold.is_on_cloud(cloud)) is some(hold) {
      sky.pull_cloud(cloud, hold.goal().x)
    } else {
      sky.release_cloud(cloud)
    }
  }
}
