// The buttons and keys, and the dialog that explains the world.
import icons { Icon }
import shading { vec2 }
import widgets/dialog
import widgets/shortcuts { Command }
import widgets/tooltips
import ./state/following
import ./state/hand
import ./state/play
import ./state/readings

// Holding a key down counts as one press, unless its order `repeats`.
pub table Order | repeats: Bool {
  left          | true
  right         | true
  up            | true
  down          | true
  wind_left     | true
  wind_right    | true
  lightning     | true
  follow        | false
  hunt          | false
  trails        | false
  pause         | false
  help          | false
}

pub const commands: List<Command<Order>> = [
  Command { id: :left, label: "Lead the hunter left", keys: "left" },
  Command { id: :right, label: "Lead the hunter right", keys: "right" },
  Command { id: :up, label: "Lead the hunter up", keys: "up" },
  Command { id: :down, label: "Lead the hunter down", keys: "down" },
  Command { id: :wind_left, label: "Blow the clouds left", keys: "a" },
  Command { id: :wind_right, label: "Blow the clouds right", keys: "d" },
  Command { id: :lightning, label: "Lightning", keys: "l" },
  Command { id: :follow, label: "Follow the squid nearest the hunter, or stop", keys: "f" },
  Command { id: :hunt, label: "Hunt the squid that you're following, or stop", keys: "h" },
  Command { id: :trails, label: "Turn trails on or off", keys: "t" },
  Command { id: :pause, label: "Pause or play", keys: "p" },
  Command { id: :help, label: "How it works", keys: "?" },
]

var listener = shortcuts.Listener()
var shows_help = false

pub fn press_key(event: KeyEvent) {
  order = @listener.press(event, commands) else return

  // A key that was already down when the sea was paused doesn't start it again.
  if event.repeat and (play.is_paused or not order.repeats) { return }
  match order {
    :left => hand.nudge_hunter(vec2(-1, 0))
    :right => hand.nudge_hunter(vec2(1, 0))
    :up => hand.nudge_hunter(vec2(0, -1))
    :down => hand.nudge_hunter(vec2(0, 1))
    :wind_left => hand.blow(-1)
    :wind_right => hand.blow(1)
    :lightning => play.strike_lightning()
    :follow => following.toggle()
    :hunt => following.toggle_hunt()
    :trails => readings.toggle_trails()
    :pause => play.toggle_pause()
    :help => @shows_help = true
  }
}

pub view Toolbar() {
  <div class="tools" role="group" aria-label="Controls">
    <MoonSlider/>
    <button
      class="ghost"
      aria-label="Lightning"
      data-tip="Too quick for any lamp"
      on.click={play.strike_lightning()}
    >
      <Icon name={icons.zap}/>
      <span class="wide-only">"Lightning"</span>
    </button>
    <button
      class="ghost"
      aria-label="Follow a squid"
      data-tip="Or shift-click the one that you want"
      aria-pressed={following.diary is not none}
      on.click={following.toggle()}
    >
      <Icon name={icons.search}/>
      <span class="wide-only">"Follow a squid"</span>
    </button>
    <button
      class="ghost trails"
      data-tip="See where each mistake began"
      aria-pressed={readings.shows_trails}
      on.click={readings.toggle_trails()}
    >
      <Icon name={icons.waypoints}/>
      "Trails"
    </button>
    <button
      class="ghost icon"
      aria-label={if play.is_paused { "Play" } else { "Pause" }}
      on.click={play.toggle_pause()}
    >
      if play.is_paused { <Icon name={icons.play}/> } else { <Icon name={icons.pause}/> }
    </button>
    <button class="ghost icon" aria-label="How it works" on.click={@shows_help = true}>
      <Icon name={icons.info}/>
    </button>
  </div>
  <tooltips.Tooltips/>
  if @shows_help { <Help/> }
}

// While the slider has the focus, the arrow keys are its own and not the hunter's.
view MoonSlider() {
  <label class="moon" data-tip="A fuller moon costs more to match">
    <Icon name={icons.moon}/>
    <input
      type="range"
      aria-label="Fullness of the moon"
      min="0"
      max="100"
      value={readings.report.moon_percent}
      on.input={hand.set_moon(value)}
      on.keydown={if event.key.starts_with("Arrow") { event.stop_propagation() }}
    />
  </label>
}

view Help() {
  <dialog.Dialog class="dark" aria-label="How it works" on.close={@shows_help = false}>
    // The focus would otherwise start at Close, and scroll the dialog to its end.
    <h2 tabindex="-1" autofocus>"How it works"</h2>
    <p>
      "Each squid has a lamp on its belly, and tries to match the light that reaches its eyes. "
      "Bright water costs more to match, so the squid rise to the plankton for as long as they can "
      "afford to, and then sink to digest."
    </p>
    <p>
      "A lamp takes a moment to change, and goes out when its energy does. A squid that's too bright "
      "shows gold, and one that's too dark shows purple. The squid below it see its mistake, take it "
      "for moonlight, and copy it."
    </p>
    <p>"Hunters go for the starkest error overhead. A perfect match is invisible to them."</p>
    <p>
      "Drag in the sky to slide a cloud, and in the water to lead your hunter. Shift-click a squid to follow it. "
      "Hunt it sends your hunter there, where it still goes by what stands out."
    </p>
    <p>
      "Trails trace each mistake back to where it began. A thread runs up from each squid that shows to "
      "whatever it's copying, and on to the cause, which has an arrowhead over it: a squid that's out of "
      "energy, a lamp that's catching up, a hunter's shadow, or ink. With trails on, Follow picks your "
      "hunter's target, if it has one."
    </p>
    <shortcuts.Sheet commands={commands}/>
    <footer><button on.click={@shows_help = false}>"Close"</button></footer>
  </dialog.Dialog>
}
