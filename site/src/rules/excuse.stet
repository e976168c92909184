// Why a squid's lamp is wrong.
import ../sea/extent { ticks_per_second }
import ./energy { Account }
import ./lamp
import ./light { Light }

// A squid that isn't copying is the cause of its own mistake, and Cause has the same words for
// that.
pub type Excuse = no_energy | copying | slow_lamp

pub fn Excuse.of(account: Account, seen: Light, water: Light) -> Excuse {
  // The reason that it gives is one that can make a lamp wrong in that direction.
  spec lit = account.lamp
  spec next = lamp.adjust(lit, seen, account.reserve)
  claim lit == water or match result {
    :no_energy => lit < water and account.reserve < lamp.cost(seen) * ticks_per_second
    :copying => if lit < water { seen < water } else { seen > water }
    :slow_lamp => if lit < water { next > lit } else { next < lit }
  }

  // A perfect match is neither out of energy nor copying.
  claim if lit == water { result == :slow_lamp }

  // A reserve that wouldn't last a second is as good as none.
  is_out_of_energy = account.reserve < lamp.cost(seen) * ticks_per_second
  if account.lamp < min(seen, water) and is_out_of_energy { return :no_energy }

  is_copying = (seen - water).abs() > (account.lamp - seen).abs()
  if is_copying { :copying } else { :slow_lamp }
}
