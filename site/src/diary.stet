// What the page says about the one squid that the viewer is following.
import ./report { describe_error }
import ./rules/energy { Account, SquidId }
import ./rules/excuse { Excuse }
import ./rules/gaze
import ./rules/light { Light }
import ./sea/squid { Mood }
import ./sea/world { World }
import ./story { Story }

// It only has a `story` while trails are on.
pub data Diary { mood: Mood, water: Light, seen: Light, account: Account, story: Story? = none }

pub fn Diary.of(world: World, id: SquidId, take story: Story?) -> Diary {
  squid = world.swarm.squid[id]
  Diary {
    mood: squid.mood,
    water: world.sky.water_light(squid.at),
    seen: squid.seen,
    account: world.swarm.ledger.squid[id],
    story,
  }
}

// What the squid is doing, in words that the figures under them bear out.
pub fn Diary.heading(self) -> Str {
  // Only a squid with food in its gut is said to digest it, and only one with none to be empty.
  claim result.starts_with("Digesting") == (@mood == :resting and @account.gut > 0)
  claim result.ends_with("empty gut") == (@mood == :resting and @account.gut == 0)

  match @mood {
    :feeding => "Going as high as it can afford"
    :resting if @account.gut == 0 => "Resting, with an empty gut"
    :resting => "Digesting, and seeking the dark"
    :starving => "Starving, and going up regardless"
  }
}

// How the squid looks from below, and why, if it shows.
pub fn Diary.verdict(self) -> Text {
  contrast = light.contrast(@account.lamp, @water)
  if contrast == 0 { return "A perfect match" }
  if not gaze.stands_out(contrast) { return "Close enough to stay hidden" }
  "{describe_error(contrast)}: {describe_excuse(@excuse())}"
}

// A hatchling has yet to see anything, which looks like copying. Its trail knows better.
fn Diary.excuse(self) -> Excuse {
  if @story?.is_catching_up() == true { :slow_lamp } else { Excuse.of(@account, @seen, @water) }
}

table describe_excuse(excuse: Excuse) -> Str {
  :no_energy => "it's out of energy"
  :copying   => "it's copying what's above it"
  :slow_lamp => "its lamp is catching up"
}

fn verdict(water: Light, seen: Light, lit: Light, reserve: energy.Reserve) -> Text {
  Diary { mood: :feeding, water, seen, account: Account { lamp: lit, reserve } }.verdict()
}

expect verdict(970, 970, 970, 500) == "A perfect match"
expect verdict(970, 900, 900, 500) == "Close enough to stay hidden"
expect verdict(970, 970, 20, 49) == "95% too dark: it's out of energy"
expect verdict(970, 470, 480, 500) == "49% too dark: it's copying what's above it"
expect verdict(970, 970, 1470, 500) == "50% too bright: its lamp is catching up"
expect verdict(970, 970, 5970, 500) == "500% too bright: its lamp is catching up"
expect verdict(199, 335, 314, 190) == "50% too bright: it's copying what's above it"
