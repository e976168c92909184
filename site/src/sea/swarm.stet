// All the squid: how they move, see, shine and feed in each tick.
import math { tau }
import shading { Vec2, direction, random, sign, sqrt, vec2 }
import ../rules/energy { Account, Ledger, SquidId, squid_count }
import ../rules/glare { Belly }
import ../rules/lamp
import ../rules/light { Glare }
import ./crowd { Crowd }
import ./extent { cell_of }
import ./plankton
import ./school { School }
import ./sky { Sky }
import ./squid { Squid, Threat }

// The energy that a hatchling starts with.
const yolk = 6000

// A squid as it was when it was caught.
pub data Remains { id: SquidId, squid: Squid, account: Account }

// A squid's id is its place both in `squid` and in the ledger. `remains` has those that were eaten
// in the latest tick.
pub type Swarm {
  pub readonly squid: List<Squid>,
  pub readonly ledger: Ledger,
  pub readonly glare: List<Glare>,
  pub readonly remains: List<Remains> = [],
  schools: List<School>,
} where squid.size == squid_count and schools.size == school.count
  claim @glare.size == glare.cell_count

pub fn Swarm.new(sky: Sky) -> Swarm {
  claim every id in 0..squid_count { result.has_true_contrast(id, sky) }

  schools = List.filled_by(school.count, number => School(number))
  squid = List.filled_by(squid_count, id => settler(id, schools[school.of_squid(id)]))
  var swarm = Swarm { squid, schools, ledger: Ledger(), glare: glare.cast([]) }
  for id in 0..squid_count { swarm.settle(id, sky) }
  for _ in 0..200 { plankton.grow(edit swarm.ledger, 0) }

  swarm
}

fn settler(id: SquidId, school: School) -> Squid {
  velocity = vec2(school.cruise(0), if school.is_hungry { -1.5 } else { 1.5 })
  spread = direction(random(4 * id) * tau) * sqrt(random(4 * id + 1)) * vec2(12, 6)
  Squid {
    at: school.center + spread.rotate(velocity.normalize_or_zero()),
    velocity,
    facing: sign(velocity.x),
    nerve: random(4 * id + 2),
    quirk: random(4 * id + 3) * 100,
  }
}

// The night is already old when the viewer arrives, so each squid has eaten and has lit its lamp,
// but for a few that have run out of energy.
fn Swarm.settle(edit self, id: SquidId, sky: Sky) {
  claim @has_true_contrast(id, sky)
  claim @is_same_but_for(old self, [id])

  water = sky.water_light(@squid[id].at)
  @squid[id].seen = water
  if id % 131 == 0 {
    @squid[id].contrast = light.contrast(@ledger.squid[id].lamp, water)
    return
  }

  @ledger.hatch(id, 7000 + id * 37 % 3000)

  // A lamp can only be lit by paying for it, so it's brought up to the water's light tick by tick.
  for _ in 0..300 {
    if @ledger.squid[id].lamp != water { @ledger.shine(id, water) }
  }

  @squid[id].contrast = light.contrast(@ledger.squid[id].lamp, water)

  // Each school has eaten a different amount, so they don't all turn for the deep together.
  meal = 1500 + school.of_squid(id) * 2300 % 5000
  @ledger.bloom(0, meal)
  @ledger.graze(id, 0, meal)
}

// `others` are the things besides squid that shade the water or light it.
pub fn Swarm.step(edit self, sky: Sky, threats: [Threat], others: [Belly], time: F32) {
  claim @has_true_glare(old self, others)
  claim every id in 0..squid_count {
    @sees_its_own_light(id, sky) and @has_shone_once(id, old self) and @has_true_contrast(id, sky)
  }

  claim @remains.is_empty()
    and every id in 0..squid_count { @squid[id].cast == (old @squid)[id].contrast }

  @remains.clear()
  @gather_schools()
  @swim(threats, time)
  @shine(sky, others)
  @feed(time)
}

fn Swarm.gather_schools(edit self) {
  for number in 0..school.count {
    (first, end) = (number * school.size, (number + 1) * school.size)
    var sum = Vec2.zero()
    for member in @squid[first..end] { sum += member.at }
    @schools[number].center = sum / F32(school.size)
    @schools[number].take_stock(@ledger.squid[first..end])
  }
}

fn Swarm.swim(edit self, threats: [Threat], time: F32) {
  var crowd = Crowd()
  for squid in @squid { crowd.add(squid.at, squid.velocity) }
  for id in 0..squid_count {
    edit squid = @squid[id]
    for threat in threats { squid.flee(threat) }
    squid.swim(@ledger.squid[id], @schools[school.of_squid(id)], crowd.around(squid.at), time)
  }
}

// A squid's eyes get the water's light mixed with the mistakes of those above it, and that's all
// that its lamp has to go by. But it's judged against the water alone.
fn Swarm.shine(edit self, sky: Sky, others: [Belly]) {
  claim @has_true_glare(old self, others)
  claim every id in 0..squid_count {
    (was, now) = ((old @ledger).squid[id], @ledger.squid[id])
    now.lamp == lamp.adjust(was.lamp, @squid[id].seen, was.reserve)
      and now.reserve == was.reserve - lamp.cost(now.lamp)
      and now.gut == was.gut
  }

  claim every id in 0..squid_count { @sees_its_own_light(id, sky) and @has_true_contrast(id, sky) }
  claim every id in 0..squid_count { @squid[id].cast == (old @squid)[id].contrast }

  var bellies = @squid.map(squid => Belly { cell: cell_of(squid.at), contrast: squid.contrast })
  bellies.extend(others)
  @glare = glare.cast(bellies)
  for id in 0..squid_count {
    // Each squid's account is as it was until its own turn.
    invariant every later in id..squid_count { @ledger.squid[later] == (old @ledger).squid[later] }

    edit squid = @squid[id]
    water = sky.water_light(squid.at)
    squid.seen = light.with_glare(water, @glare[cell_of(squid.at)])
    @ledger.shine(id, squid.seen)
    squid.cast = squid.contrast
    squid.contrast = light.contrast(@ledger.squid[id].lamp, water)
  }
}

fn Swarm.feed(edit self, time: F32) {
  claim every id in 0..squid_count {
    (was, now) = ((old @ledger).squid[id], @ledger.squid[id])
    now.lamp == was.lamp and has_only_fed(@squid[id], was, now, 0)
  }

  plankton.grow(edit @ledger, time)
  for id in 0..squid_count {
    if plankton.patch_at(@squid[id].at) is some(patch) {
      @ledger.graze(id, patch, plankton.mouthful(@ledger, patch))
    }

    @ledger.digest(id, @squid[id].mood.digestion)
  }
}

// A squid that's eaten is replaced by a hatchling, which swims up from the bottom to join its
// school.
pub fn Swarm.replace_eaten(edit self, id: SquidId, sky: Sky) {
  claim @is_hatchling(id, 0)
  claim @ledger.dissolved <= old @ledger.dissolved + energy.full_gut + energy.full_reserve
  claim @has_true_contrast(id, sky)
  claim @is_same_but_for(old self, [id])
  claim identical(@remains, old @remains + [(old self).remains_of(id)])

  @remains.push(Remains { id, squid: @squid[id], account: @ledger.squid[id] })
  @ledger.hatch(id, yolk)
  edit squid = @squid[id]
  squid.at = vec2(@schools[school.of_squid(id)].center.x, extent.depth)
  squid.velocity = Vec2.zero()
  squid.mood = :resting
  squid.seen = 0
  squid.cast = 0
  squid.contrast = light.contrast(0, sky.water_light(squid.at))
}

pub fn Swarm.nearest(self, place: Vec2) -> SquidId {
  List.filled_by(squid_count, id => id).min_by(id => (@squid[id].at - place).length())
    else panic("there are no squid")
}

// ## The words that the claims use

// The glare is that of the squid and the `others`, with none left out and none made up. Each squid
// casts it from where it is now, with the contrast that it had `before` it set its lamp.
pub spec fn Swarm.has_true_glare(self, before: Swarm, others: [Belly]) -> Bool {
  own = range_list(0, squid_count)
    .map(id => Belly { cell: cell_of(@squid[id].at), contrast: before.squid[id].contrast })
  (own + others).size <= Size.max_items() and @glare == glare.cast(own + others)
}

// Its eyes get the open water's light, and the glare at its own place.
pub spec fn Swarm.sees_its_own_light(self, id: SquidId, sky: Sky) -> Bool {
  at = @squid[id].at
  @squid[id].seen == light.with_glare(sky.water_light(at), @glare[cell_of(at)])
}

// Its contrast is that of its own lamp, against the open water where it is.
pub spec fn Swarm.has_true_contrast(self, id: SquidId, sky: Sky) -> Bool {
  @squid[id].contrast == light.contrast(@ledger.squid[id].lamp, sky.water_light(@squid[id].at))
}

// A squid that has paid `price` gets back only a little from its own gut, and its gut only fills
// where there's plankton.
spec fn has_only_fed(squid: Squid, was: Account, now: Account, price: Int) -> Bool {
  digested = now.reserve - (was.reserve - price)
  grazed = now.gut + digested - was.gut
  0 <= digested <= squid.mood.digestion
    and (grazed == 0 or (grazed > 0 and plankton.patch_at(squid.at) is not none))
}

// Since `before`, its lamp has been set once from what it sees, and paid for once.
pub spec fn Swarm.has_shone_once(self, id: SquidId, before: Swarm) -> Bool {
  (was, now) = (before.ledger.squid[id], @ledger.squid[id])
  now.lamp == lamp.adjust(was.lamp, @squid[id].seen, was.reserve)
    and has_only_fed(@squid[id], was, now, lamp.cost(now.lamp))
}

// The squid has just hatched: it's unlit and unfed, and lies on the bottom. It has its whole yolk,
// unless the water has no more than `dregs` of energy left.
pub spec fn Swarm.is_hatchling(self, id: SquidId, dregs: Int) -> Bool {
  @ledger.squid[id].lamp == 0
    and @ledger.squid[id].gut == 0
    and identical(@squid[id].at.y, extent.depth)
    and @ledger.squid[id].reserve <= yolk
    and (@ledger.squid[id].reserve == yolk or @ledger.dissolved <= dregs)
}

spec fn Swarm.remains_of(self, id: SquidId) -> Remains {
  Remains { id, squid: @squid[id], account: @ledger.squid[id] }
}

// Its remains are just the `eaten`, each as it was `before`.
pub spec fn Swarm.keeps_remains(self, eaten: [SquidId], before: Swarm) -> Bool {
  @remains.size == eaten.size
    and every k, id in eaten { identical(@remains[k], before.remains_of(id)) }
}

// It's the same as it was `before`, apart from these squid.
pub spec fn Swarm.is_same_but_for(self, before: Swarm, changed: [SquidId]) -> Bool {
  @glare == before.glare and every id in 0..squid_count {
    changed.has(id)
      or (identical(@squid[id], before.squid[id]) and @ledger.squid[id] == before.ledger.squid[id])
  }
}
