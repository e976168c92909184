// What the viewer has hold of. One finger can hold a cloud while another leads the hunter, and
// several can hold the same thing.
import shading { Vec2 }

pub type Holder = pointer(id: Int) | keys

// `offset` is from the pointer to the cloud's middle.
pub type Grip = cloud(number: Size, offset: F32) | hunter

// `at` is where the holder is now.
pub data Hold { holder: Holder, grip: Grip, at: Vec2 }

pub fn Hold.is_on_hunter(self) -> Bool { @grip is :hunter }

pub fn Hold.is_on_cloud(self, cloud: Int) -> Bool { @grip is :cloud(number, _) and number == cloud }
