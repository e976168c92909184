// What the page says about the trails of the squid that the viewer is following.
import ./rules/energy { SquidId }
import ./rules/trail { Cause, Trail }

// It only has a `trail` if it shows.
pub data Story { trail: Trail?, misleads: Size }

pub fn Story.of(trails: [Trail], id: SquidId) -> Story {
  Story {
    trail: trails.first_where(trail => trail.squid == id),
    misleads: trails.count(trail => trail.reaches(id)),
  }
}

table describe_cause(cause: Cause) -> Str {
  :no_energy => "a squid that's out of energy"
  :slow_lamp => "a squid whose lamp is catching up"
  :shadow    => "a hunter's shadow"
  :ink       => "a puff of ink"
}

fn describe_start(trail: Trail) -> Text {
  "began {trail.steps.size.with_noun("step", "steps")} up, with {describe_cause(trail.cause)}"
}

// Where its mistake began, if it shows and is copying.
pub fn Story.origin(self) -> Text? {
  trail = try @trail
  if trail.steps.is_empty() { none } else { "It {describe_start(trail)}" }
}

// Whether it shows, and its trail ends at once at its own lamp.
pub fn Story.is_catching_up(self) -> Bool {
  @trail is some(trail) and trail.steps.is_empty() and trail.cause == :slow_lamp
}

// The squid that began it, unless that has just been eaten.
pub fn Story.culprit(self) -> SquidId? {
  if (try @trail).steps.last()?.by is some(:squid(id)) { id } else { none }
}

pub fn Story.reach(self) -> Text {
  if @misleads == 0 { "It misleads none" } else { "It misleads {@misleads.with_commas()} squid" }
}

// Why a squid that had this trail was caught.
pub fn describe_fate(trail: Trail) -> Text {
  if not trail.steps.is_empty() {
    return "It was copying a mistake that {describe_start(trail)}."
  }

  if trail.cause == :no_energy { "It was out of energy." } else { "Its lamp was catching up." }
}
