// How a squid sets the lamp on its belly, and what that costs.
import ./light { Light }

// One unit of energy keeps this much light burning for one tick.
pub const light_per_unit = 40

// The whole units of energy that a lamp burns in a tick.
pub fn cost(lamp: Light) -> Size {
  claim (result - 1) * light_per_unit < lamp <= result * light_per_unit

  lamp.ceil_div(light_per_unit)
}

// The most that a lamp can change in a tick. It takes about a second to double or to halve, which
// is why a sudden change in the sky gives a squid away.
pub fn agility(lamp: Light) -> Size { 1 + lamp / 56 }

// The lamp's next setting. The squid knows what its eyes see and what it can pay, and no more.
pub fn adjust(lamp: Light, seen: Light, reserve: Size) -> Light {
  spec can_afford = cost(seen) <= reserve and cost(lamp) <= reserve

  // A squid that can pay gets closer to what it sees at each tick, and then matches it exactly.
  claim if can_afford and lamp != seen { (result - seen).abs() < (lamp - seen).abs() }
  claim if cost(seen) <= reserve and (lamp - seen).abs() <= agility(lamp) { result == seen }

  // It only dims below what it sees when that's all that it can pay for.
  claim result >= min(min(lamp, seen), reserve * light_per_unit)

  // It never shines on credit, and never brightens beyond what it sees.
  claim cost(result) <= reserve
  claim result <= max(lamp, seen)

  wanted = seen.clamp(lamp - agility(lamp), lamp + agility(lamp))
  if cost(wanted) <= reserve { wanted } else { reserve * light_per_unit }
}

expect [0, 1, 40, 41].map(lamp => cost(lamp)) == [0, 1, 1, 2]
expect adjust(560, 565, 100) == 565
expect adjust(560, 2000, 100) == 571
expect adjust(560, 0, 100) == 549
expect adjust(560, 560, 3) == 120
expect adjust(560, 560, 0) == 0
