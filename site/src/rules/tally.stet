// How many trails end at each kind of cause.
import ./trail { Cause, Trail }

// `copying` counts those that began with something other than their own squid.
pub type Tally { counts: [Size; 4] = [0; 4], pub readonly copying: Size = 0 }

pub fn Tally.new() -> Tally { Tally {} }

pub fn Tally.of(trails: [Trail]) -> Tally {
  claim every cause: Cause {
    result.under(cause) == trails.count(trail => trail.cause == cause)
  }

  claim result.total() == trails.size

  var tally = Tally()
  tally.add(trails)
  tally
}

pub fn Tally.add(edit self, trails: [Trail]) {
  claim every cause: Cause {
    @under(cause) == (old self).under(cause) + trails.count(trail => trail.cause == cause)
  }

  claim @copying == old @copying + trails.count(trail => not trail.steps.is_empty())

  // Each counts under exactly one kind.
  claim @total() == (old self).total() + trails.size

  for trail in trails {
    @counts[Int(trail.cause)] += 1
    if not trail.steps.is_empty() { @copying += 1 }
  }
}

pub fn Tally.under(self, cause: Cause) -> Size { @counts[Int(cause)] }

spec fn Tally.total(self) -> Int {
  @under(:no_energy) + @under(:slow_lamp) + @under(:shadow) + @under(:ink)
}
