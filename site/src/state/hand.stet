// The viewer's hand: what the pointer, the keys and the slider do to the sky and the hunter.
import browser
import shading { Vec2, vec2 }
import ../sea/hunter { viewers_hunter }
import ./following
import ./frames
import ./hints
import ./play
import ./readings

const nudge_distance: F32 = 10

// ## The pointer

pub fn press(event: PointerEvent) {
  if event.button != 0 { return }

  at = place_of(event)
  if event.shift { return following.follow(play.world.swarm.nearest(at)) }

  grip = play.world.grip_at(at)
  play.hold(:pointer(event.id), grip, at)
  hints.mark_done(if grip is :hunter { :move_hunter } else { :move_cloud })
}

pub fn drag(event: PointerEvent) { play.drag(:pointer(event.id), place_of(event)) }

pub fn release(event: PointerEvent) { play.release(:pointer(event.id)) }

fn place_of(event: PointerEvent) -> Vec2 {
  share = vec2(F32(event.x / max(event.width, 1.0)), F32(event.y / max(event.height, 1.0)))
  frames.shown.top_left + share * frames.shown.size
}

// ## The slider and the keys

pub fn set_moon(percent: Int) {
  play.set_moon(F32(percent) / 100)
  readings.show_moon(percent)
}

pub fn blow(direction: F32) {
  play.blow(direction)
  hints.mark_done(:move_cloud)
}

// A key leads the hunter as a short drag would, and never out of the window. But one that ends a
// hunt doesn't bring it in from outside, since that would take it the rest of the way to the squid.
pub action nudge_hunter(direction: Vec2) {
  restart if running

  at = play.world.hunters[viewers_hunter].at
  goal = at + direction * nudge_distance
  is_hunting_unseen = play.is_hunting and in_window(at) != at
  play.hold(:keys, :hunter, if is_hunting_unseen { goal } else { in_window(goal) })
  hints.mark_done(:move_hunter)
  await sleep(500ms)
  play.release(:keys)
}

fn in_window(at: Vec2) -> Vec2 {
  at.max(frames.shown.top_left).min(frames.shown.top_left + frames.shown.size)
}
