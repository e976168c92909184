// The world that's in play. Only this file can change it, so here is all that the page does to it.
import shading { Vec2 }
import ../rules/energy { SquidId }
import ../sea/hold { Grip, Holder }
import ../sea/world { World }

// The world lives on the CPU, so it's still there after the GPU has been lost.
pub var world = World()
pub live is_paused = @world.is_paused
pub live is_hunting = @world.quarry() is not none

pub fn step() { @world.step_unless_paused() }
pub fn toggle_pause() { @world.toggle_pause() }

pub fn hold(holder: Holder, grip: Grip, at: Vec2) { @world.hold(holder, grip, at) }
pub fn drag(holder: Holder, to: Vec2) { @world.drag(holder, to) }
pub fn release(holder: Holder) { @world.release(holder) }

pub fn start_hunt(quarry: SquidId) { @world.start_hunt(quarry) }
pub fn call_off_hunt() { @world.call_off_hunt() }

pub fn blow(direction: F32) { @world.blow(direction) }
pub fn set_moon(fullness: F32) { @world.set_moon(fullness) }
pub fn strike_lightning() { @world.strike_lightning() }
