// How a hunter picks its prey. It's told nothing about a squid but its contrast.
import ./energy { SquidId }
import ./light { Contrast, Light }

// The smallest contrast that a hunter can make out, whether it's dark or bright.
pub const faintest = 180

pub data Sighting { squid: SquidId, contrast: Contrast }

pub fn stands_out(contrast: Contrast) -> Bool {
  claim result == (contrast <= -faintest or contrast >= faintest)

  contrast.abs() >= faintest
}

// In any water, a lamp that's within a sixth of it is safe. One that's out by half shows, unless
// the water is nearly black.
pub proof fn only_a_wrong_lamp_shows(lamp: Light, water: Light) {
  spec shows = stands_out(light.contrast(lamp, water))

  claim if (lamp - water).abs() * 6 <= water { not shows }
  claim if (lamp - water).abs() * 2 >= water and water >= 17 { shows }
}

// However wrong two lamps in the same water are, the one that's clearly worse looks worse.
pub proof fn a_worse_lamp_is_starker(worse: Light, better: Light, water: Light) {
  require (worse - water).abs() > (better - water).abs() + water / 500
  claim light.contrast(worse, water).abs() > light.contrast(better, water).abs()
}

// The squid that stands out the most, if any stands out at all.
pub fn choose(in_view: [Sighting]) -> Sighting? {
  claim (result is none) == (every seen in in_view { not stands_out(seen.contrast) })
  claim if result is some(chosen) {
    in_view.has(chosen) and every seen in in_view { seen.contrast.abs() <= chosen.contrast.abs() }
  }

  starkest = try in_view.max_by(seen => seen.contrast.abs())
  if stands_out(starkest.contrast) { starkest } else { none }
}

// Finds a chosen squid again. The hunter loses it as soon as it leaves the view or stops standing
// out.
pub fn keep(squid: SquidId, in_view: [Sighting]) -> Sighting? {
  claim (result is not none)
    == (any seen in in_view { seen.squid == squid and stands_out(seen.contrast) })
  claim if result is some(kept) { kept.squid == squid and in_view.has(kept) }

  in_view.first_where(seen => seen.squid == squid and stands_out(seen.contrast))
}

// A hunter's target for this tick: the one that it had while that still shows, and otherwise a new
// one.
pub fn aim(target: SquidId?, in_view: [Sighting]) -> Sighting? {
  claim result
    == (if target is some(squid) and keep(squid, in_view) is some(kept) {
      some(kept)
    } else {
      choose(in_view)
    })

  // A perfect match is never singled out, even if it's the only squid there or was being chased.
  claim if result is some(aimed) { aimed.contrast != 0 and in_view.has(aimed) }

  if target is some(squid) and keep(squid, in_view) is some(kept) { return kept }
  choose(in_view)
}
