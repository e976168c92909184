// The page's state: it keeps the world, steps it at a steady pace, and draws it on each frame.
import browser
import graphics
import shading { Vec2 }
import widgets/toasts
import ../diary { Diary }
import ../draw/camera { Lens }
import ../draw/inset
import ../draw/picture
import ../draw/threads
import ../report { Report }
import ../rules/energy { SquidId }
import ../rules/roots { Roots }
import ../rules/tally { Tally }
import ../rules/trail { Trail }
import ../sea/extent { tick_seconds }
import ../sea/hold { Grip, Holder }
import ../sea/hunter { viewers_hunter }
import ../sea/tracing
import ../sea/world { World }
import ../story { Story, describe_fate }
import ./hints
import ./screens

// A hidden tab gets no frames, and a slow device gets few, so no frame makes up more than this.
const longest_frame_seconds: F32 = 0.1

pub var report = Report {}

// The world lives on the CPU, so it's still there after the GPU has been lost.
pub var world = World()
pub live is_paused = @world.is_paused

// The part of the sea that was last drawn.
pub var shown = Lens().camera(1.6)
var lens = Lens()

var followed: SquidId? = none
pub var diary: Diary? = none
pub live is_hunting = @world.quarry() is not none

// `trails` has one for each squid that showed at the last reading, or none while they're off.
pub var shows_trails = false
var trails: List<Trail> = []
live all_roots = Roots.of(@trails)
live way_up = if @followed is some(id) { roots.above(id, @trails) } else { [] }
live chosen_roots = Roots.of(if @followed is some(id) { roots.through(id, @trails) } else { [] })
pub live showing = Tally.of(@trails)
pub var caught = Tally()

fn take_readings() {
  @report = Report.of(@world)
  @trails = if @shows_trails { tracing.showing(@world) } else { [] }
  @diary = @followed.map(
    id => Diary.of(@world, id, if @shows_trails { Story.of(@trails, id) } else { none })
  )
}

// The numbers change at every tick, which is too fast to read.
task keep_count {
  loop {
    take_readings()
    await sleep(250ms)
  }
}

task animate {
  run while screens.has_gpu == true

  // The world is kept up to one tick ahead of the clock, by `lag` seconds.
  var last_frame = await Window.next_frame(), lag: F32 = 0
  loop {
    now = await Window.next_frame()
    seconds = min(F32(now - last_frame) / 1000, longest_frame_seconds)
    last_frame = now
    if not @is_paused { lag -= seconds }
    while lag < 0 {
      step()
      lag += tick_seconds
    }

    steer_view(lag, seconds)
    draw(lag)
  }
}

fn step() {
  @world.step_unless_paused()
  if @world.just_eaten.is_empty() { return }

  catches = tracing.of_catches(@world)
  @caught.add(catches)

  // Older trails would lead to the hatchling, which now has the eaten squid's id.
  if @shows_trails { take_readings() }
  if catches.first_where(trail => trail.squid == @followed) is some(trail) {
    follow(none)
    cause = if @shows_trails { " {describe_fate(trail)}" } else { "" }
    toasts.show("Your squid stood out, and was eaten.{cause}")
  }
}

// Keeps the view on the followed squid, and on its trail while trails are on.
fn steer_view(lag: F32, seconds: F32) {
  subject = @followed.map(id => threads.place_of(:squid(id), @world, lag))
  trail = subject.map(at => @way_up.map(caster => threads.place_of(caster, @world, lag) - at))
  @lens.track(subject, seconds)
  @lens.frame(if @shows_trails { trail else [] } else { none }, screens.measure_clearing(), seconds)
}

fn draw(lag: F32) {
  if screens.sea is some(canvas) {
    graphics.resize_to_display(canvas)
    @shown = @lens.camera(F32(canvas.width) / F32(max(canvas.height, 1)))
    picture.draw(canvas, @world, @shown, @followed, @all_roots, @chosen_roots, lag)
  }

  if screens.inset is some(canvas) {
    graphics.resize_to_display(canvas)
    inset.draw(canvas, @world, lag)
  }
}

// ## What the viewer can do

pub fn hold(holder: Holder, grip: Grip, at: Vec2) { @world.hold(holder, grip, at) }

pub fn drag(holder: Holder, to: Vec2) { @world.drag(holder, to) }

pub fn release(holder: Holder) { @world.release(holder) }

pub fn toggle_pause() { @world.toggle_pause() }

pub fn strike_lightning() { @world.strike_lightning() }

pub fn set_moon(percent: Int) {
  @world.set_moon(F32(percent) / 100)
  @report.moon_percent = percent
}

pub fn toggle_trails() {
  @shows_trails = not @shows_trails
  hints.mark_done(:see_trails)
  take_readings()
}

pub fn toggle_following() {
  if @followed is not none { return follow(none) }

  hunter = @world.hunters[viewers_hunter]
  target = if @shows_trails { hunter.target?.squid } else { none }
  follow(target else @world.swarm.nearest(hunter.at))
}

pub fn follow(squid: SquidId?) {
  if squid != @followed { @world.call_off_hunt() }
  @followed = squid
  @lens.forget_subject()
  take_readings()
}

pub fn toggle_hunt() {
  squid = @followed else return
  if @is_hunting { @world.call_off_hunt() } else { @world.start_hunt(squid) }
}

pub fn blow(direction: F32) { @world.blow(direction) }
