// The page's state: it keeps the world, steps it at a steady pace, and draws it on each frame.
import browser
import gpu
import graphics
import shading { Vec2, vec2 }
import widgets/toasts
import ./diary { Diary }
import ./draw/camera { Lens, Span, whole_window }
import ./draw/inset
import ./draw/picture
import ./draw/threads
import ./report { Report }
import ./rules/energy { SquidId }
import ./rules/roots { Roots }
import ./rules/tally { Tally }
import ./rules/trail { Trail }
import ./sea/extent { tick_seconds }
import ./sea/hunter { viewers_hunter }
import ./sea/tracing
import ./sea/world { World }
import ./story { Story, describe_fate }

// A hidden tab gets no frames, and a slow device gets few, so no frame makes up more than this.
const longest_frame_seconds: F32 = 0.1

const nudge_distance: F32 = 10

pub var has_gpu: Bool? = none
pub var report = Report {}
var screen: HTMLCanvasElement? = none
var inset_screen: HTMLCanvasElement? = none
var clearing: HTMLDivElement? = none

// The world lives on the CPU, so it's still there after the GPU has been lost.
var world = World()
pub live is_paused = @world.is_paused

// The part of the sea that was last drawn.
var shown = Lens().camera(1.6)
var lens = Lens()

var followed: SquidId? = none
pub var diary: Diary? = none
pub live is_hunting = @world.quarry() is not none

// `trails` has one for each squid that showed at the last reading, or none while they're off.
pub var shows_trails = false
var trails: List<Trail> = []
live all_roots = Roots.of(@trails)
live way_up = if @followed is some(id) { roots.above(id, @trails) } else { [] }
live chosen_roots = Roots.of(if @followed is some(id) { roots.through(id, @trails) } else { [] })
pub live showing = Tally.of(@trails)
pub var caught = Tally()

// The page gives a hint for each of these until the viewer has done it.
pub var has_moved_cloud = false
pub var has_moved_hunter = false
pub var has_seen_trails = false

pub fn show_on(canvas: HTMLCanvasElement) { @screen = canvas }
pub fn show_inset_on(canvas: HTMLCanvasElement) { @inset_screen = canvas }
pub fn keep_squid_within(element: HTMLDivElement) { @clearing = element }

fn take_readings() {
  @report = Report.of(@world)
  @trails = if @shows_trails { tracing.showing(@world) } else { [] }
  @diary = @followed.map(
    id => Diary.of(@world, id, if @shows_trails { Story.of(@trails, id) } else { none })
  )
}

// The numbers change at every tick, which is too fast to read.
task keep_count {
  loop {
    take_readings()
    await sleep(250ms)
  }
}

// A browser may take its GPU away, as after a long sleep, and then have none for a while.
task find_gpu {
  loop {
    @has_gpu = await gpu.start()
    if @has_gpu == true {
      await gpu.lost()
      @has_gpu = none
    }

    await sleep(2s)
  }
}

task animate {
  run while @has_gpu == true

  // The world is kept up to one tick ahead of the clock, by `lag` seconds.
  var last_frame = await Window.next_frame(), lag: F32 = 0
  loop {
    now = await Window.next_frame()
    seconds = min(F32(now - last_frame) / 1000, longest_frame_seconds)
    last_frame = now
    if not @is_paused { lag -= seconds }
    while lag < 0 {
      step()
      lag += tick_seconds
    }

    steer_view(lag, seconds)
    draw(lag)
  }
}

fn step() {
  @world.step_unless_paused()
  if @world.just_eaten.is_empty() { return }

  catches = tracing.of_catches(@world)
  @caught.add(catches)

  // Older trails would lead to the hatchling, which now has the eaten squid's id.
  if @shows_trails { take_readings() }
  if catches.first_where(trail => trail.squid == @followed) is some(trail) {
    follow(none)
    cause = if @shows_trails { " {describe_fate(trail)}" } else { "" }
    toasts.show("Your squid stood out, and was eaten.{cause}")
  }
}

// Keeps the view on the followed squid, and on its trail while trails are on.
fn steer_view(lag: F32, seconds: F32) {
  subject = @followed.map(id => threads.place_of(:squid(id), @world, lag))
  trail = subject.map(at => @way_up.map(caster => threads.place_of(caster, @world, lag) - at))
  @lens.track(subject, seconds)
  @lens.frame(if @shows_trails { trail else [] } else { none }, measure_clearing(), seconds)
}

fn measure_clearing() -> Span {
  element = @clearing else return whole_window
  canvas = @screen else return whole_window
  window = vec2(F32(max(canvas.offset_width, 1)), F32(max(canvas.offset_height, 1)))
  corner = vec2(F32(element.offset_left), F32(element.offset_top))
  size = vec2(F32(element.offset_width), F32(element.offset_height))
  Span { low: corner / window, high: (corner + size) / window }
}

fn draw(lag: F32) {
  if @screen is some(canvas) {
    graphics.resize_to_display(canvas)
    @shown = @lens.camera(F32(canvas.width) / F32(max(canvas.height, 1)))
    picture.draw(canvas, @world, @shown, @followed, @all_roots, @chosen_roots, lag)
  }

  if @inset_screen is some(canvas) {
    graphics.resize_to_display(canvas)
    inset.draw(canvas, @world, lag)
  }
}

// ## The pointer

fn place_of(event: PointerEvent) -> Vec2 {
  share = vec2(F32(event.x / max(event.width, 1.0)), F32(event.y / max(event.height, 1.0)))
  @shown.top_left + share * @shown.size
}

pub fn press(event: PointerEvent) {
  if event.button != 0 { return }
  if event.shift { return follow(@world.swarm.nearest(place_of(event))) }

  grip = @world.grip_at(place_of(event))
  @world.hold(:pointer(event.id), grip, place_of(event))
  if grip is :hunter { @has_moved_hunter = true } else { @has_moved_cloud = true }
}

pub fn drag(event: PointerEvent) { @world.drag(:pointer(event.id), place_of(event)) }

pub fn release(event: PointerEvent) { @world.release(:pointer(event.id)) }

// ## The buttons and keys

pub fn toggle_pause() { @world.toggle_pause() }

pub fn strike_lightning() { @world.strike_lightning() }

pub fn set_moon(percent: Int) {
  @world.set_moon(F32(percent) / 100)
  @report.moon_percent = percent
}

pub fn toggle_trails() {
  @shows_trails = not @shows_trails
  @has_seen_trails = true
  take_readings()
}

pub fn toggle_following() {
  if @followed is not none { return follow(none) }

  hunter = @world.hunters[viewers_hunter]
  target = if @shows_trails { hunter.target?.squid } else { none }
  follow(target else @world.swarm.nearest(hunter.at))
}

pub fn follow(squid: SquidId?) {
  if squid != @followed { @world.call_off_hunt() }
  @followed = squid
  @lens.forget_subject()
  take_readings()
}

pub fn toggle_hunt() {
  squid = @followed else return
  if @is_hunting { @world.call_off_hunt() } else { @world.start_hunt(squid) }
}

pub fn blow(direction: F32) {
  @world.blow(direction)
  @has_moved_cloud = true
}

// A key leads the hunter as a short drag would, and never out of the window. But one that ends a
// hunt doesn't bring it in from outside, since that would take it the rest of the way to the squid.
pub action nudge_hunter(direction: Vec2) {
  restart if running

  at = @world.hunters[viewers_hunter].at
  goal = at + direction * nudge_distance
  is_hunting_unseen = @is_hunting and in_window(at) != at
  @world.hold(:keys, :hunter, if is_hunting_unseen { goal } else { in_window(goal) })
  @has_moved_hunter = true
  await sleep(500ms)
  @world.release(:keys)
}

fn in_window(at: Vec2) -> Vec2 { at.max(@shown.top_left).min(@shown.top_left + @shown.size) }
