// Helpers for the page's tests of trails. A tab can't be asked where its squid are, so a test runs
// a twin of the page's sea and asks that.
import test_tabs { BrowserTab, wait }
import ../draw/threads
import ../report { Report }
import ../rules/source { Caster }
import ../rules/trail { Trail }
import ../sea/tracing
import ../sea/world { World }
import ./visit { counts_in, open_paused, usual }

// A page that has run for a moment and is paused, and a sea that has got to the same tick.
pub fn open_with_twin() -> (BrowserTab, World) {
  tab = open_paused(after: 1350ms, window: usual)
  wait(500ms)

  var twin = World()
  counts = counts_in(tab, ".title")
  for _ in 0..45 {
    twin.step()
    census = Report.of(twin).swarm
    if counts == [census.hidden, census.dark, census.bright] { return (tab, twin) }
  }

  panic("no tick has the page's counts")
}

pub fn cause_of(trail: Trail) -> Caster { trail.steps.last()?.by else :squid(trail.squid) }

// The trail that reaches the farthest up, of those that have several steps and end at a squid.
pub fn tallest_trail(twin: World) -> Trail {
  tracing.showing(twin)
      .filter(trail => trail.steps.size >= 3 and cause_of(trail) is :squid(_))
      .max_by(
        trail => twin.swarm.squid[trail.squid].at.y - threads.place_of(cause_of(trail), twin, 0).y
      )
    else panic("there's no such trail")
}
