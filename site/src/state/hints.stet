// The page gives one hint at a time, until the viewer has done what each asks.
pub table Hint | words: Str {
  move_cloud   | "Drag a cloud across the moon"
  move_hunter  | "Now drag your hunter under the squid, and let go"
  see_trails   | "Turn on Trails to trace the mistakes"
}

var done = Set<Hint>()
pub live next = Hint.all.first_where(hint => not @done.has(hint))

pub fn mark_done(hint: Hint) { @done.add(hint) }
