// What the page last read from the world, for its captions, its table and its trails.
import ../report { Report }
import ../rules/roots { Roots }
import ../rules/tally { Tally }
import ../rules/trail { Trail }
import ../sea/tracing
import ./following
import ./hints
import ./play

pub var report = Report {}

// `trails` has one for each squid that showed at the last reading, or none while they're off.
pub var shows_trails = false
pub var trails: List<Trail> = []
pub live all_roots = Roots.of(@trails)
pub live showing = Tally.of(@trails)
pub var caught = Tally()

pub fn refresh() {
  @report = Report.of(play.world)
  @trails = if @shows_trails { tracing.showing(play.world) } else { [] }
  following.refresh_diary()
}

// The numbers change at every tick, which is too fast to read.
task keep_fresh {
  loop {
    refresh()
    await sleep(250ms)
  }
}

pub fn count_catches(catches: [Trail]) {
  @caught.add(catches)

  // Older trails would lead to the hatchling, which now has the eaten squid's id.
  if @shows_trails { refresh() }
}

pub fn toggle_trails() {
  @shows_trails = not @shows_trails
  hints.mark_done(:see_trails)
  refresh()
}

// The slider would otherwise spring back until the next reading.
pub fn show_moon(percent: Int) { @report.moon_percent = percent }
