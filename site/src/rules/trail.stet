// Where each mistake began. A trail goes up from a squid, from source to source, to its cause.
import ./energy { SquidId, squid_count }
import ./excuse { Excuse }
import ./gaze
import ./glare { Belly, Cell, cell_count, columns }
import ./light { Contrast }
import ./source { Cast, Caster, Casts, Shade }

pub type Cause = no_energy | slow_lamp | shadow | ink

// A squid in the latest tick. `belly` is what those below it saw, and `contrast` and `excuse` are
// from after it set its lamp. If it was then eaten, `hatchling` is the contrast of the one that has
// its id now.
pub data Witness { belly: Belly, contrast: Contrast, excuse: Excuse, hatchling: Contrast? = none }

// `steps` has the squid's source first, and its cause last. It's empty if that's the squid itself.
pub data Trail { squid: SquidId, shade: Shade, steps: List<Cast>, cause: Cause }

// Follows the trails of one tick. Many share their upper steps, so it keeps the `sources` that it
// has found, by cell and shade.
pub type Tracer {
  pub readonly squid: List<Witness>,
  pub readonly casts: Casts,
  sources: List<[Cast?; 2]>,
} where squid.size == squid_count and sources.size == cell_count
  claim every cast in @casts.all { is_honest(cast, @squid) }
  claim every cell in 0..cell_count {
    every shade: Shade {
      @sources[cell][Int(shade)] is none or @sources[cell][Int(shade)] == @casts.source(cell, shade)
    }
  }

// `others` are the hunters' shadows and the ink.
pub fn Tracer.new(take squid: List<Witness>, others: [Cast]) -> Tracer {
  proved require squid.size == squid_count
  proved require every cast in others { is_shadow_or_ink(cast) }
  claim result.squid == squid

  own = List.filled_by(squid_count, id => Cast {
    by: if squid[id].hatchling is none { :squid(id) } else { :eaten(id, squid[id].belly.cell) },
    belly: squid[id].belly,
  })

  Tracer { squid, casts: Casts(own + others), sources: List.filled(cell_count, [none, none]) }
}

// The trail of each squid that shows, in the order of their ids.
pub fn Tracer.showing(edit self) -> List<Trail> {
  claim @squid == old @squid and @casts == old @casts
  claim result.map(trail => Int(trail.squid))
    == range_list(0, squid_count).filter(id => gaze.stands_out(@squid[id].contrast_now()))
  claim every trail in result {
    if @squid[trail.squid].hatchling is none {
      @is_true(trail)
    } else {
      trail.steps.is_empty() and trail.cause == :slow_lamp
    }
  }

  var trails = List<Trail>()
  for id in 0..squid_count {
    if not gaze.stands_out(@squid[id].contrast_now()) { continue }

    // A hatchling is unlit, and has yet to see anything.
    trails.push(
      if @squid[id].hatchling is none {
        @trace(id)
      } else {
        Trail { squid: id, shade: :dark, steps: [], cause: :slow_lamp }
      }
    )
  }

  trails
}

pub fn Witness.contrast_now(self) -> Contrast { @hatchling else @contrast }

// The trail of the squid that had this id when the lamps were set, even if it has been eaten since.
pub fn Tracer.trace(edit self, id: SquidId) -> Trail {
  claim terminates
  claim @squid == old @squid and @casts == old @casts
  claim result.squid == id and @is_true(result)

  // Only a dark mistake is blamed on a lack of energy or a shadow, and only a bright one on ink.
  claim if @squid[id].contrast < 0 {
    result.cause != :ink
  } else {
    result.cause is :slow_lamp | :ink
  }

  shade: Shade = if @squid[id].contrast < 0 { :dark } else { :bright }
  start = Cast { by: :squid(id), belly: @squid[id].belly }
  var steps = List<Cast>(), last = start
  while is_copying(last.by, shade, @squid) and @source(last.belly.cell, shade) is some(source) {
    invariant last == below(steps.size, start, steps)
    invariant every k, step in steps { @is_step(below(k, start, steps), step, shade) }
    decreases last.belly.cell

    steps.push(source)
    last = source
  }

  Trail { squid: id, shade, steps, cause: blame(last.by, shade, @squid) }
}

fn Tracer.source(edit self, eye: Cell, shade: Shade) -> Cast? {
  claim @squid == old @squid and @casts == old @casts
  claim result == @casts.source(eye, shade)

  edit known = @sources[eye][Int(shade)]
  if known is none { known = @casts.source(eye, shade) }
  known
}

fn is_copying(caster: Caster, shade: Shade, squid: [Witness]) -> Bool {
  proved require squid.size == squid_count

  caster is :squid(id) | :eaten(id, _)
    and squid[id].excuse == :copying
    and Shade.of(squid[id].contrast) == shade
}

// A squid may have changed since it cast the error. Unless that was dark and it's out of energy,
// its lamp was catching up.
fn blame(last: Caster, shade: Shade, squid: [Witness]) -> Cause {
  proved require squid.size == squid_count

  match last {
    :hunter(_) => :shadow
    :ink(_, _) => :ink
    :squid(id) | :eaten(id, _) if shade == :dark and squid[id].excuse == :no_energy => :no_energy
    else => :slow_lamp
  }
}

// Whether the trail leads up to this squid, which then misleads the one that it starts from.
pub fn Trail.reaches(self, id: SquidId) -> Bool { @steps.any(step => step.by == :squid(id)) }

// ## The words that the claims use

pub spec fn is_shadow_or_ink(cast: Cast) -> Bool {
  match cast.by {
    :hunter(_) => cast.belly.contrast < 0
    :ink(_, _) => cast.belly.contrast >= 0
    else => false
  }
}

// A squid is named only for what it cast itself, so never for what an eaten one did.
spec fn is_honest(cast: Cast, squid: [Witness]) -> Bool {
  match cast.by {
    :squid(id) => id < squid.size and cast.belly == squid[id].belly and squid[id].hatchling is none
    :eaten(id, _) =>
      id < squid.size and cast.belly == squid[id].belly and squid[id].hatchling is not none
    else => is_shadow_or_ink(cast)
  }
}

// What's just below step `k` of a trail.
spec fn below(k: Int, start: Cast, steps: [Cast]) -> Cast {
  if 0 < k <= steps.size { steps[k - 1] } else { start }
}

// A step is from a squid that's copying to its source, which is higher up and really cast an error
// of the same shade.
spec fn Tracer.is_step(self, from: Cast, to: Cast, shade: Shade) -> Bool {
  is_copying(from.by, shade, @squid)
    and @casts.source(from.belly.cell, shade) == to
    and @casts.could_mislead(to, from.belly.cell, shade)
    and is_honest(to, @squid)
}

// It takes every step that there is from its squid, and blames what's at the end.
pub spec fn Tracer.is_true(self, trail: Trail) -> Bool {
  start = Cast { by: :squid(trail.squid), belly: @squid[trail.squid].belly }
  last = below(trail.steps.size, start, trail.steps)
  (trail.shade == :dark) == (@squid[trail.squid].contrast < 0)
    and (every k, step in trail.steps { @is_step(below(k, start, trail.steps), step, trail.shade) })
    and (not is_copying(last.by, trail.shade, @squid)
      or @casts.source(last.belly.cell, trail.shade) is none)
    and trail.cause == blame(last.by, trail.shade, @squid)
}
