// Following a squid: which one it is, what its card says, hunting it, and keeping the view on it.
import widgets/toasts
import ../diary { Diary }
import ../draw/camera { Lens }
import ../draw/threads
import ../rules/energy { SquidId }
import ../rules/roots { Roots }
import ../rules/trail { Trail }
import ../sea/hunter { viewers_hunter }
import ../story { Story, describe_fate }
import ./play
import ./readings
import ./screens

pub var followed: SquidId? = none
pub var diary: Diary? = none
pub var lens = Lens()

// Its own trail, and those that reach it.
pub live chosen_roots =
  Roots.of(if @followed is some(id) { roots.through(id, readings.trails) } else { [] })

// What its trail passes through on the way to its cause.
live way_up = if @followed is some(id) { roots.above(id, readings.trails) } else { [] }

pub fn follow(squid: SquidId?) {
  if squid != @followed { play.call_off_hunt() }
  @followed = squid
  @lens.forget_subject()
  readings.refresh()
}

pub fn toggle() {
  if @followed is not none { return follow(none) }

  hunter = play.world.hunters[viewers_hunter]
  target = if readings.shows_trails { hunter.target?.squid } else { none }
  follow(target else play.world.swarm.nearest(hunter.at))
}

pub fn stop_if_eaten(catches: [Trail]) {
  trail = catches.first_where(trail => trail.squid == @followed) else return
  follow(none)
  cause = if readings.shows_trails { " {describe_fate(trail)}" } else { "" }
  toasts.show("Your squid stood out, and was eaten.{cause}")
}

pub fn toggle_hunt() {
  squid = @followed else return
  if play.is_hunting { play.call_off_hunt() } else { play.start_hunt(squid) }
}

// This is part of each reading, so the card agrees with the captions and the trails.
pub fn refresh_diary() {
  @diary = @followed.map(id => {
    story = if readings.shows_trails { Story.of(readings.trails, id) } else { none }
    Diary.of(play.world, id, story)
  })
}

// Keeps the view on the squid, and on its trail while trails are on.
pub fn steer_view(lag: F32, seconds: F32) {
  subject = @followed.map(id => threads.place_of(:squid(id), play.world, lag))
  places = subject.map(at => @way_up.map(caster => threads.place_of(caster, play.world, lag) - at))
  trail = if readings.shows_trails { some(places else []) } else { none }
  @lens.track(subject, seconds)
  @lens.frame(trail, screens.measure_clearing(), seconds)
}
