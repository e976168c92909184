import ../rules/energy { squid_count }
import ../rules/gaze
import ../rules/lamp
import ../rules/light
import ./tracing

const finger = Holder.pointer(1)

fn run_for(edit world: World, seconds: Size) {
  for _ in 0..seconds * extent.ticks_per_second { world.step() }
}

test "in each tick, every lamp is set once from what its own squid sees, and is paid for" {
  var world = World()
  run_for(edit world, 20)
  for _ in 0..60 {
    before = copy world.swarm.ledger.squid
    world.step()
    for id in 0..squid_count {
      (was, now, squid) = (before[id], world.swarm.ledger.squid[id], world.swarm.squid[id])
      expect squid.contrast == light.contrast(now.lamp, world.sky.water_light(squid.at))
      if world.just_eaten.has(id) { continue }

      expect now.lamp == lamp.adjust(was.lamp, squid.seen, was.reserve)
      expect 0 <= now.reserve - (was.reserve - lamp.cost(now.lamp)) <= squid.mood.digestion
    }
  }
}

test "through a whole cycle of the moon, the squid keep migrating and mostly keep hidden" {
  set_time_limit(3m)
  var world = World(), hidden = List<Int>()
  var highest = List.filled(squid_count, extent.depth), lowest = List.filled(squid_count, F32(0))
  for _ in 0..60 {
    run_for(edit world, 5)
    swarm = world.swarm.squid
    hidden.push(swarm.count(squid => not gaze.stands_out(squid.contrast)))
    for id, squid in swarm {
      expect 0 <= squid.at.x <= extent.width and 0 < squid.at.y <= extent.depth
      highest[id] = min(highest[id], squid.at.y)
      lowest[id] = max(lowest[id], squid.at.y)
    }

    // The water always has plenty for a hatchling's yolk.
    expect world.swarm.ledger.dissolved > energy.supply / 100

    // No quarter of the sea is ever deserted.
    for quarter in 0..4 {
      expect swarm.count(squid => (squid.at.x / 50).to_int_clamped(0, 3) == quarter) > 200
    }
  }

  expect hidden.sum() / hidden.size > squid_count * 3 / 4
  expect hidden.count(count => count < squid_count - 20) > 45
  expect highest.count(y => y < 20) > squid_count * 9 / 10
  expect lowest.count(y => y > 45) > squid_count * 9 / 10
}

test "under the darkest sky, where the squid hoard the most, the water still has plenty for a yolk" {
  set_time_limit(3m)
  var world = World()
  for cloud in 0..5 {
    world.hold(:pointer(cloud), :cloud(cloud, 0), vec2(56 + 22 * F32(cloud), -15))
  }

  for _ in 0..150 {
    world.set_moon(0)
    run_for(edit world, 1)
    expect world.swarm.ledger.dissolved > energy.supply / 100
  }
}

test "hunters only ever aim at a squid whose lamp is wrong, and each catch leaves ink and a hatchling" {
  set_time_limit(2m)
  var world = World(), catches = 0
  for _ in 0..60 * extent.ticks_per_second {
    before = copy world.hunters
    world.step()
    for k, hunter in world.hunters {
      if hunter.target is some(target) {
        water = world.sky.water_light(world.swarm.squid[target.squid].at)
        expect (world.swarm.ledger.squid[target.squid].lamp - water).abs() * 6 > water
      }

      if hunter.meals > before[k].meals {
        catches += 1
        prey = before[k].target?.squid else panic("it had no target")
        expect world.just_eaten.has(prey) and world.swarm.squid[prey].at.y == extent.depth
        expect world.swarm.ledger.squid[prey] == energy.Account { reserve: 6000 }
        expect world.ink.any(puff => puff.age == 0 and (puff.at - hunter.at).length() < 2)
      }
    }
  }

  expect catches >= 5
}

test "a hunter whose target another one eats turns at once to another squid, and not the hatchling" {
  // The hunters take turns, so the one that's held back is tried both before and after its rival.
  (held, rival) = each((0, 1), (1, 0))
  var world = World()
  place = world.hunters[viewers_hunter].at
  world.hunters[1] = Hunter(place)
  if held == viewers_hunter {
    world.hold(finger, :hunter, place)
  } else {
    world.hunters[held].lead(place)
  }

  var aimed_at: SquidId? = none
  for _ in 0..5 * extent.ticks_per_second {
    if world.hunters[rival].meals > 0 { break }
    aimed_at = world.hunters[held].target?.squid
    world.step()
  }

  [prey] = world.just_eaten else panic("there should be one catch")
  expect aimed_at == prey
  expect world.hunters[held].target?.squid != prey
  expect world.hunters[held].in_view.all(seen => seen.squid != prey)

  // Other squid stand out above it, so it's already staring at one of those.
  expect world.hunters[held].in_view.any(seen => seen.contrast.abs() >= 180)
  expect world.hunters[held].target is not none and world.hunters[held].move == :staring
}

// Takes the cloud that starts at x = 73, and puts it over the moon.
fn cover_moon(edit world: World) {
  world.hold(finger, world.grip_at(vec2(76, -15)), vec2(76, -15))
  world.drag(finger, vec2(103, -15))
}

fn count_showing(world: World, sign: Int) -> Int {
  world.swarm.squid.count(squid => gaze.stands_out(squid.contrast) and squid.contrast * sign > 0)
}

test "a cloud that's slid over the moon leaves most squid too bright, until they dim their lamps" {
  var world = World()
  cover_moon(edit world)
  for _ in 0..20 { world.step() }
  expect count_showing(world, 1) > squid_count / 2

  run_for(edit world, 7)
  expect abs(world.sky.clouds[2].at.x - 100) < 0.1
  expect count_showing(world, 1) < squid_count / 10
}

test "when the sky suddenly darkens, a hunter picks the lamp that's really the most wrong" {
  var world = World()
  cover_moon(edit world)
  world.set_moon(0)
  for _ in 0..12 { world.step() }

  var hunter = Hunter(vec2(each(F32(60), 100, 140), 70))
  hunter.look(world.swarm.squid)
  target = hunter.target else panic("it has no target")
  starkest = hunter.in_view.map(seen => excess_of(world, seen.squid)).max() else panic("no squid")
  expect starkest > 3.0 and excess_of(world, target.squid) > starkest - 0.001
}

// How many times too bright a squid's lamp is, to an eye that has some noise of its own.
fn excess_of(world: World, id: SquidId) -> F64 {
  water = world.sky.water_light(world.swarm.squid[id].at)
  F64(world.swarm.ledger.squid[id].lamp - water) / F64(water + 30)
}

test "pulling the cloud away again leaves most of them too dark" {
  var world = World()
  cover_moon(edit world)
  run_for(edit world, 8)
  world.drag(finger, vec2(30, -15))
  run_for(edit world, 1)
  expect count_showing(world, -1) > squid_count / 2
}

test "a cloud that's thrown glides on, and then goes back to drifting" {
  var world = World()
  cover_moon(edit world)
  world.step()
  world.release(finger)
  run_for(edit world, 6)

  cloud = world.sky.clouds[2]
  expect cloud.at.x > 130 and abs(cloud.speed - cloud.wind) < 0.1
}

test "the viewer's hunter follows the pointer, and only strikes once it's let go" {
  var world = World()
  world.hold(finger, world.grip_at(vec2(70, 60)), vec2(70, 60))
  run_for(edit world, 8)
  expect (world.hunters[viewers_hunter].at - vec2(70, 60)).length() < 0.1
    and world.hunters[viewers_hunter].meals == 0

  world.release(finger)
  run_for(edit world, 12)
  expect world.hunters[viewers_hunter].meals > 0
}

test "a thing that two fingers hold follows the later, and goes back to the other when that lifts" {
  y = each(F32(-15), 60)
  var world = World()
  grip = world.grip_at(vec2(73, y))
  world.hold(finger, grip, vec2(73, y))
  world.hold(:pointer(2), grip, vec2(90, y))
  run_for(edit world, 2)
  expect abs((if y < 0 { world.sky.clouds[2].at } else { world.hunters[viewers_hunter].at }).x - 90)
    < 0.5

  world.release(:pointer(2))
  run_for(edit world, 2)
  expect abs((if y < 0 { world.sky.clouds[2].at } else { world.hunters[viewers_hunter].at }).x - 73)
    < 0.5
}

test "nothing can be dragged out of the world" {
  var world = World()
  far = each(F32(-100_000), 100_000)
  world.hold(finger, :hunter, vec2(far, far))
  world.hold(:pointer(2), :cloud(2, 0), vec2(far, far))
  run_for(edit world, 5)
  expect world.hunters[viewers_hunter].at == extent.inside(world.hunters[viewers_hunter].at)
  expect abs(world.sky.clouds[2].at.x - (if far < 0 { -44 } else { 244 })) < 0.1
}

// The squid in a column of water that's 4 wide and 12 deep, just below a place.
fn squid_below(world: World, top: Vec2) -> List<Squid> {
  world.swarm.squid.filter(squid => abs(squid.at.x - top.x) < 2 and 2 < squid.at.y - top.y < 14)
}

fn contrast_below(take world: World, top: Vec2) -> Int {
  run_for(edit world, 1)
  below = squid_below(world, top)
  below.sum(squid => squid.contrast) / below.size
}

test "ink makes the squid below it too bright, and a hunter's shadow makes them too dark" {
  top = vec2(85, 24)
  var inked = World(), shaded = World()
  inked.ink.push(Puff { at: top })
  shaded.hunters[viewers_hunter] = Hunter(top + vec2(2, 0))
  shaded.hold(finger, :hunter, top + vec2(2, 0))

  expect contrast_below(World(), top).abs() < 100
  expect contrast_below(inked, top) > 300
  expect contrast_below(shaded, top) < -200
}

test "under any moon, the glare is that of the squid, the hunters and the ink, and nothing else" {
  var world = World()
  world.set_moon(each(F32(0), 0.4, 1))
  world.ink.push(Puff { at: vec2(85, 24) })
  for _ in 0..20 {
    before = copy world
    world.step()

    var bellies = List.filled_by(squid_count, id => Belly {
      cell: extent.cell_of(world.swarm.squid[id].at),
      contrast: before.swarm.squid[id].contrast,
    })

    for hunter in before.hunters { bellies.extend(hunter.shadow()) }
    bellies.extend(world.ink[0].glow())
    expect world.swarm.glare == glare.cast(bellies)
  }
}

test "squid make way for a hunter" {
  place = vec2(85, 33)
  var calm = World(), disturbed = World()
  disturbed.hold(finger, :hunter, place)
  run_for(edit calm, 2)
  run_for(edit disturbed, 2)

  expect count_near(disturbed, place) < count_near(calm, place) / 2
}

fn count_near(world: World, place: Vec2) -> Int {
  world.swarm.squid.count(squid => (squid.at - place).length() < 4)
}

// A pointer that's held down can be dragged well outside the window.
type Across = Int where -100 <= it <= 300
type Down = Int where -60 <= it <= 120
type Finger = Int where 1 <= it <= 2
type Percent = Int where 0 <= it <= 100

type Deed =
  | press(Finger, Across, Down)
  | move(Finger, Across, Down)
  | lift(Finger)
  | blow(is_rightward: Bool)
  | set_moon(Percent)
  | lightning
  | start_hunt(SquidId)
  | call_off_hunt

type Deeds = List<Deed> where it.size <= 10

// The ids in a hunter's wedge, worked out without its own code.
fn ids_above(hunter: Hunter, swarm: [Squid]) -> List<Int> {
  List.filled_by(squid_count, id => id).filter(id => {
    rise = hunter.at.y - swarm[id].at.y
    -1 < rise < 46 and abs(swarm[id].at.x - hunter.at.x) < 2 + rise * 0.4
  })
}

fn is_in_sea(at: Vec2) -> Bool { 0 <= at.x <= 200 and 1 <= at.y <= 80 }

test "whatever the viewer does, all stay in the sea, and hunters see each squid above them once" (
  deeds: Deeds,
) {
  set_time_limit(2m)
  var world = World()

  // The hour's end, where `time` starts over, comes a second in.
  world.ticks = ticks_per_lap - extent.ticks_per_second
  for deed in deeds {
    match deed {
      :press(id, x, y) => {
        at = vec2(F32(x), F32(y))
        world.hold(:pointer(id), world.grip_at(at), at)
      }
      :move(id, x, y) => world.drag(:pointer(id), vec2(F32(x), F32(y)))
      :lift(id) => world.release(:pointer(id))
      :blow(is_rightward) => world.blow(if is_rightward { 1 } else { -1 })
      :set_moon(percent) => world.set_moon(F32(percent) / 100)
      :lightning => world.strike_lightning()
      :start_hunt(id) => world.start_hunt(id)
      :call_off_hunt => world.call_off_hunt()
    }

    for _ in 0..20 {
      world.step()
      expect world.swarm.squid.all(squid => is_in_sea(squid.at) and squid.velocity.length() < 50)
      for hunter in world.hunters {
        expect is_in_sea(hunter.at)
        expect hunter.in_view.map(seen => Int(seen.squid)) == ids_above(hunter, world.swarm.squid)
      }
    }
  }
}

test "three hunters in one place catch a squid once between them, and each catch is a meal" {
  set_time_limit(2m)
  var world = World(), catches = 0
  for edit hunter in world.hunters { hunter = Hunter(vec2(96, 63)) }
  for _ in 0..60 * extent.ticks_per_second {
    world.step()
    catches += world.just_eaten.size
    expect Set.of(world.just_eaten).size == world.just_eaten.size
    expect world.hunters.sum(hunter => hunter.meals) == catches
    for hunter in world.hunters {
      if hunter.target is some(target) {
        expect target.contrast == world.swarm.squid[target.squid].contrast
        expect target.contrast.abs() >= 180
      }
    }
  }

  expect catches >= 3
}

// The sea as it is 0.3 seconds in, and the starving squid that's far off to the right or the left.
fn sea_and_quarry(is_right: Bool) -> (World, SquidId) {
  var world = World()
  for _ in 0..9 { world.step() }

  quarry = world.swarm.nearest(if is_right { vec2(166.4, 14.1) } else { vec2(20.5, 12.2) })
  (world, quarry)
}

// Steps until that squid is eaten, and returns whether it was in time.
fn is_eaten_within(edit world: World, id: SquidId, seconds: Size) -> Bool {
  for _ in 0..seconds * extent.ticks_per_second {
    world.step()
    if world.just_eaten.has(id) { return true }
  }

  false
}

test "a hunt catches a far squid that would have lived, and the hunter then stays by the catch" {
  (start, quarry) = sea_and_quarry(each(true, false))
  var world = copy start, left_alone = copy start
  expect not is_eaten_within(edit left_alone, quarry, 6)

  world.start_hunt(quarry)
  expect is_eaten_within(edit world, quarry, 5)
  expect world.quarry() is none and world.hunters[viewers_hunter].meals == 1
  place = copy world.hunters[viewers_hunter].at
  for _ in 0..3 * extent.ticks_per_second {
    world.step()
    expect (world.hunters[viewers_hunter].at - place).length() < 10
  }
}

test "a hunt that's called off after half a second leaves its squid alive" {
  (start, quarry) = sea_and_quarry(true)
  var world = copy start
  (from, to) = (start.hunters[viewers_hunter].at, start.swarm.squid[quarry].at)
  world.start_hunt(quarry)
  for _ in 0..15 { world.step() }

  // It glides on a little, and has yet to finish a fresh stare at anything.
  world.call_off_hunt()
  for _ in 0..45 {
    world.step()
    expect (world.hunters[viewers_hunter].at - to).length() > (from - to).length() / 2
  }

  expect not is_eaten_within(edit world, quarry, 2)
}

test "a hunt ends when another hunter gets there first, and mine doesn't go after the hatchling" {
  (start, quarry) = sea_and_quarry(true)
  var world = copy start
  rival = each(1, 2)
  world.hunters[rival] = Hunter(world.swarm.squid[quarry].at + vec2(0, 10))
  world.start_hunt(quarry)
  expect is_eaten_within(edit world, quarry, 3)
  expect world.quarry() is none
    and world.hunters[viewers_hunter].meals == 0
    and world.hunters[rival].meals == 1

  run_for(edit world, 2)
  expect world.hunters[viewers_hunter].at.y < 30
}

test "taking hold of the hunter ends a hunt and bars another, but holding a cloud does neither" {
  (start, quarry) = sea_and_quarry(true)
  var world = copy start
  world.start_hunt(quarry)
  cover_moon(edit world)
  expect world.quarry() == quarry

  world.hold(:keys, :hunter, vec2(90, 60))
  world.toggle_pause()
  world.start_hunt(quarry)
  expect world.quarry() is none and world.is_paused

  world.release(:keys)
  expect world.quarry() is none
  world.start_hunt(quarry)
  expect world.quarry() == quarry and not world.is_paused
}

// These figures were recorded from a run. Only a change that's meant to alter the sea may move
// them.
test "with no pause, the same play always gives the same lamps, energy, targets and catches" {
  set_time_limit(2m)
  shows_trails = each(false, true)
  var world = World(), targets = 0, catches = List<(Int, SquidId)>()
  for tick in 0..900 {
    match tick {
      30 | 400 | 470 => world.hold(finger, :hunter, vec2(90, 55))
      45 | 420 => world.drag(finger, vec2(110, 50))
      70 | 450 | 500 => world.release(finger)
      200 => cover_moon(edit world)
      300 => world.release(finger)
      540 => {
        world.hold(:keys, :hunter, vec2(100, 60))
        world.release(:keys)
      }
      600 => world.blow(-1)
      700 => world.set_moon(0.1)
      800 => world.strike_lightning()
      else => {}
    }

    world.step()
    if shows_trails { _ = (tracing.showing(world), tracing.of_catches(world)) }
    targets += world.hunters.sum(hunter => Int(hunter.target?.squid else 0))
    catches.extend(world.just_eaten.map(id => (tick, id)))
  }

  accounts = world.swarm.ledger.squid
  expect accounts.sum(one => one.lamp) == 458_289
  expect accounts.sum(one => one.reserve + one.gut) == 28_990_791
  expect targets == 2_147_936
  expect catches == [
    (85, 262), (91, 2489), (153, 1572), (372, 393), (404, 2227), (616, 1416), (639, 1173),
    (879, 1476),
  ]
}
