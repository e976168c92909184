// What the page says about the world, in numbers and in words.
import ./rules/light { Contrast }
import ./sea/census { Census }
import ./sea/hunter { Move, viewers_hunter }
import ./sea/world { World }

// `swarm` counts all the squid, and `overhead` those above the viewer's hunter.
pub data Report {
  swarm: Census = Census {},
  overhead: Census = Census {},
  hunter: Text = "",
  meals: Size = 0,
  moon_percent: Int = 0,
}

pub fn Report.of(world: World) -> Report {
  hunter = world.hunters[viewers_hunter]
  Report {
    swarm: Census.of(world.swarm.squid.map(squid => squid.contrast)),
    overhead: Census.of(hunter.in_view.map(seen => seen.contrast)),
    hunter: describe_hunter(hunter.move, hunter.target?.contrast),
    meals: hunter.meals,
    moon_percent: (world.sky.fullness * 100).round().to_int_clamped(0, 100),
  }
}

pub fn describe_hunter(move: Move, target: Contrast?) -> Text {
  match (move, target) {
    (:sated, _) => "Swallowing its catch"
    (:striking, some(contrast)) => "Striking at one {describe_error(contrast)}"
    (_, some(contrast)) => "Staring at one {describe_error(contrast)}"
    (_, none) => "Nothing but moonlight"
  }
}

pub fn describe_error(contrast: Contrast) -> Text {
  "{contrast.abs() / 10}% too {if contrast < 0 { "dark" } else { "bright" }}"
}

expect describe_hunter(:watching, none) == "Nothing but moonlight"
expect describe_hunter(:staring, -455) == "Staring at one 45% too dark"
expect describe_hunter(:striking, 1200) == "Striking at one 120% too bright"
expect describe_hunter(:sated, none) == "Swallowing its catch"
