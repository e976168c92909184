// The trails joined together, as they're drawn. Where several share a step, it has one thread.
import ./energy { SquidId, squid_count }
import ./source { Caster, Shade }
import ./trail { Trail }

// `load` is how many trails run along it.
pub data Thread { from: Caster, to: Caster, shade: Shade, load: Size }

// A cause that misleads some squid.
pub data Mark { on: Caster, shade: Shade }

pub data Roots { threads: List<Thread> = [], marks: List<Mark> = [] }

pub fn Roots.of(trails: [Trail]) -> Roots {
  // A squid has one source, so there's at most one thread up from each.
  var threads = List<Thread?>.filled(squid_count, none), marks = Set<Mark>()
  for trail in trails {
    var from = Caster.squid(trail.squid)
    for step in trail.steps {
      (:squid(id) | :eaten(id, _)) = from else break
      if edit threads[id] is some(thread) {
        thread.load += 1
      } else {
        threads[id] = Thread { from, to: step.by, shade: trail.shade, load: 1 }
      }

      from = step.by
    }

    if not trail.steps.is_empty() { marks.add(Mark { on: from, shade: trail.shade }) }
  }

  Roots { threads: threads.filter_map(thread => thread), marks: marks.keys() }
}

// The squid's own trail, and those that reach it.
pub fn through(id: SquidId, trails: [Trail]) -> List<Trail> {
  trails.filter(trail => trail.squid == id or trail.reaches(id))
}

// What the threads pass through from this squid up to its cause. A hidden squid only has any if
// another's trail goes through it.
pub fn above(id: SquidId, trails: [Trail]) -> List<Caster> {
  trail = trails.first_where(trail => trail.squid == id)
    else trails.first_where(trail => trail.reaches(id))
    else return []
  start = if trail.steps.find_where(step => step.by == :squid(id)) is some(k) { k + 1 } else { 0 }
  trail.steps[start..].map(step => step.by)
}
