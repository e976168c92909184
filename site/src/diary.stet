// What the page says about the one squid that the viewer is following.
import ./report { describe_error }
import ./rules/energy { Account, SquidId }
import ./rules/gaze
import ./rules/lamp
import ./rules/light { Light }
import ./sea/extent
import ./sea/squid { Mood }
import ./sea/world { World }

pub data Diary { mood: Mood, water: Light, seen: Light, account: Account }

pub fn Diary.of(world: World, id: SquidId) -> Diary {
  squid = world.swarm.squid[id]
  Diary {
    mood: squid.mood,
    water: world.sky.water_light(squid.at),
    seen: squid.seen,
    account: world.swarm.ledger.squid[id],
  }
}

pub table describe_mood(mood: Mood) -> Str {
  :feeding  => "Going as high as it can afford"
  :resting  => "Digesting in the cheap dark"
  :starving => "Starving, and going up regardless"
}

// How the squid looks from below, and why, if it shows.
pub fn Diary.verdict(self) -> Text {
  contrast = light.contrast(@account.lamp, @water)
  if contrast == 0 { return "A perfect match" }
  if not gaze.stands_out(contrast) { return "Close enough to stay hidden" }
  "{describe_error(contrast)}: {@excuse().words}"
}

table Excuse | words: Str {
  broke      | "it's out of energy"
  misled     | "it's copying what's above it"
  slow       | "its lamp is catching up"
}

fn Diary.excuse(self) -> Excuse {
  // The reason that it gives is one that can make a lamp wrong in that direction.
  spec lit = @account.lamp
  spec next = lamp.adjust(lit, @seen, @account.reserve)
  claim lit == @water or match result {
    :broke => lit < @water and @account.reserve < lamp.cost(@seen) * extent.ticks_per_second
    :misled => if lit < @water { @seen < @water } else { @seen > @water }
    :slow => if lit < @water { next > lit } else { next < lit }
  }

  // A reserve that wouldn't last a second is as good as none.
  is_broke = @account.reserve < lamp.cost(@seen) * extent.ticks_per_second
  if @account.lamp < min(@seen, @water) and is_broke { return :broke }

  is_misled = (@seen - @water).abs() > (@account.lamp - @seen).abs()
  if is_misled { :misled } else { :slow }
}

fn verdict(water: Light, seen: Light, lit: Light, reserve: energy.Reserve) -> Text {
  Diary { mood: :feeding, water, seen, account: Account { lamp: lit, reserve } }.verdict()
}

expect verdict(970, 970, 970, 500) == "A perfect match"
expect verdict(970, 900, 900, 500) == "Close enough to stay hidden"
expect verdict(970, 970, 20, 49) == "95% too dark: it's out of energy"
expect verdict(970, 470, 480, 500) == "49% too dark: it's copying what's above it"
expect verdict(970, 970, 1470, 500) == "50% too bright: its lamp is catching up"
expect verdict(970, 970, 5970, 500) == "500% too bright: its lamp is catching up"
expect verdict(199, 335, 314, 190) == "50% too bright: it's copying what's above it"
