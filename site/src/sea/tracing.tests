import shading { vec2 }
import ../rules/source { Shade }
import ../rules/tally { Tally }
import ../rules/trail { Cause }
import ./hunter { viewers_hunter }

test "trails are found from just what cast the tick's glare, and each squid that copies has a source" {
  set_time_limit(2m)
  var world = World(), catches = 0
  for tick in 0..240 {
    if tick == 150 { world.strike_lightning() }
    world.step()
    catches += world.just_eaten.size
    var tracer = tracer_of(world)
    expect glare.cast(tracer.casts.all.map(cast => cast.belly)) == world.swarm.glare
    if tick % 20 != 0 and world.just_eaten.is_empty() { continue }

    for id in 0..squid_count {
      expect tracer.trace(id).steps.is_empty() == (tracer.squid[id].excuse != :copying)
    }
  }

  expect catches >= 2
}

test "in a real sea, nothing overhead adds more to a squid's eyes than its source does" {
  set_time_limit(2m)
  var world = World()
  for _ in 0..100 { world.step() }

  casts = tracer_of(world).casts.all
  copying = showing(world).filter(trail => not trail.steps.is_empty())
  expect copying.size > 100
  for k in 0..copying.size by 20 {
    (trail, eye) = (copying[k], cell_of(world.swarm.squid[copying[k].squid].at))
    near = casts.filter(cast => columns_apart(cast, eye) < 8)
    most = source.plain_share(near, trail.steps[0].by, eye).abs()
    for rival in near {
      if columns_apart(rival, eye) <= 2 and Shade.of(rival.belly.contrast) == trail.shade {
        expect source.plain_share(near, rival.by, eye).abs() <= most + 0.001
      }
    }
  }
}

fn columns_apart(cast: Cast, eye: glare.Cell) -> Int {
  (cast.belly.cell % glare.columns - eye % glare.columns).abs()
}

test "within 30 seconds, each of the four kinds of cause has had squid showing because of it" {
  set_time_limit(2m)
  var world = World(), tally = Tally()
  for tick in 0..900 {
    world.step()
    if tick % 8 == 0 { tally.add(showing(world)) }
  }

  expect Cause.all.all(cause => tally.under(cause) > 0)
}

test "a hunter that's held over a school is the cause of the mistakes below it" {
  var world = World()
  world.hold(:keys, :hunter, vec2(87, 24))
  for _ in 0..120 { world.step() }

  shaded = showing(world).filter(trail => trail.steps.last()?.by == :hunter(viewers_hunter))
  expect shaded.size > 10
  for trail in shaded {
    offset = world.swarm.squid[trail.squid].at - world.hunters[viewers_hunter].at
    expect trail.cause == :shadow and offset.y > 0 and offset.x.abs() < 12
  }
}

test "in five untouched minutes, most catches are out of energy, and some were only copying" {
  set_time_limit(3m)
  var world = World(), caught = Tally()
  for _ in 0..300 * extent.ticks_per_second {
    world.step()
    if world.just_eaten.is_empty() { continue }

    caught.add(of_catches(world))
    trails = showing(world)
    for id in world.just_eaten {
      own = trails.filter(trail => trail.squid == id).map(trail => (trail.cause, trail.steps.size))
      shows = gaze.stands_out(world.swarm.squid[id].contrast)
      expect own == (if shows { [(Cause.slow_lamp, 0)] } else { [] })
      expect not trails.any(trail => trail.reaches(id))
    }
  }

  meals = world.hunters.sum(hunter => hunter.meals)
  expect Cause.all.sum(cause => caught.under(cause)) == meals
  expect caught.under(:no_energy) * 2 > meals
  expect 0 < caught.copying * 2 < meals
}
