// Why a squid's lamp is wrong.
import ../sea/extent { ticks_per_second }
import ./energy { Account }
import ./lamp
import ./light { Light }

pub type Excuse = broke | misled | slow

pub fn Excuse.of(account: Account, seen: Light, water: Light) -> Excuse {
  // The reason that it gives is one that can make a lamp wrong in that direction.
  spec lit = account.lamp
  spec next = lamp.adjust(lit, seen, account.reserve)
  claim lit == water or match result {
    :broke => lit < water and account.reserve < lamp.cost(seen) * ticks_per_second
    :misled => if lit < water { seen < water } else { seen > water }
    :slow => if lit < water { next > lit } else { next < lit }
  }

  // A perfect match is neither out of energy nor copying.
  claim if lit == water { result == :slow }

  // A reserve that wouldn't last a second is as good as none.
  is_broke = account.reserve < lamp.cost(seen) * ticks_per_second
  if account.lamp < min(seen, water) and is_broke { return :broke }

  is_misled = (seen - water).abs() > (account.lamp - seen).abs()
  if is_misled { :misled } else { :slow }
}
