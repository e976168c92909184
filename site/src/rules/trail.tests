import ./stage { Stage, lit, spent }

fn describe(sea: Stage, trail: Trail) -> Text {
  names = [sea.actors[trail.squid].name] + trail.steps.map(step => sea.name_of(step.by))
  "{names.join(" ")}: {trail.shade.name}, {trail.cause.name}"
}

fn trails(sea: Stage) -> List<Text> { sea.trails().map(trail => describe(sea, trail)) }

fn percents(sea: Stage) -> List<Int> { sea.actors.map(actor => actor.contrast() / 10) }

fn reach_of_each(sea: Stage) -> List<Int> {
  all = sea.trails()
  sea.actors.map(actor => all.count(trail => trail.reaches(sea.id(actor.name))))
}

test "a column of squid is traced to the one at its top that's out of energy" {
  sea = stage.column()
  expect percents(sea) == [-97, -55, -43, -35, -11]
  expect trails(sea) == [
    "A: dark, no_energy",
    "B A: dark, no_energy",
    "C B A: dark, no_energy",
    "D C B A: dark, no_energy",
  ]

  expect reach_of_each(sea) == [3, 2, 1, 0, 0]
}

test "a trail goes on through a squid that's copying too faintly to show" {
  sea = stage.longer_column()
  expect sea.actors[5].account.lamp == 784 and percents(sea)[4..] == [-11, -18]
  expect trails(sea)[4..] == ["F E D C B A: dark, no_energy"]
  expect reach_of_each(sea) == [4, 3, 2, 1, 1, 0]
}

test "the source is the one that adds the most, and not the nearest" {
  var sea = Stage { actors: [spent("A", 10), spent("N", 13, aside: 1), lit("X", 14)] }
  sea.run(150)
  expect trails(sea)[2] == "X A: dark, no_energy"

  (sea.actors[1].depth, sea.actors[1].aside) = (12, 0)
  sea.run(150)
  expect trails(sea) == ["A: dark, no_energy", "N: dark, no_energy", "X N: dark, no_energy"]
  expect reach_of_each(sea) == [0, 1, 0]
}

test "a squid that was a perfect match isn't on the trail, though it has begun to copy" {
  sea = stage.past_a_match()
  expect percents(sea)[2] == 29 and sea.witnesses()[1].excuse == :copying
  expect trails(sea) == ["A: bright, slow_lamp", "X A: bright, slow_lamp"]
}

test "a bright squid isn't blamed for a dark mistake" {
  var sea = Stage { actors: [lit("G", 8, lamp: 2970), spent("A", 10), lit("X", 12, lamp: 653)] }
  sea.run(1)
  expect percents(sea)[2] == -31
  expect trails(sea) == ["G: bright, slow_lamp", "A: dark, no_energy", "X A: dark, no_energy"]
  expect reach_of_each(sea) == [0, 1, 0]
}

test "a trail can end at a hunter's shadow, or at ink" {
  (by, contrast, expected) = each(
    (Caster.hunter(1), Contrast(-750), "Y X hunter: dark, shadow"),
    (:ink(0, 0), 900, "Y X puff: bright, ink"),
  )

  var sea = Stage {
    actors: [lit("X", 12), lit("Y", 14)],
    others: [99, 100, 101].map(x => Cast {
      by,
      belly: Belly { cell: glare.cell_at(x, 10), contrast },
    }),
  }

  sea.run(150)
  expect trails(sea)[1] == expected
}

test "a source that has just turned to the other error, or run out while bright, was catching up" {
  sea = stage.column()
  var squid = sea.witnesses()
  squid[1].contrast = 5
  var turned = Tracer(squid, [])
  expect describe(sea, turned.trace(3)) == "D C B: dark, slow_lamp"

  var bright = stage.past_a_match()
  bright.actors[0].account.reserve = 0
  bright.run(1)
  expect trails(bright) == ["A: dark, no_energy", "X A: bright, slow_lamp"]
}

test "a trail goes through a squid that was just eaten, and not to its hatchling" {
  sea = stage.column()
  var squid = sea.witnesses()
  squid[2].hatchling = -600
  var tracer = Tracer(squid, [])
  trails = tracer.showing()
  expect trails[2..].map(trail => describe(sea, trail))
    == ["C: dark, slow_lamp", "D (C) B A: dark, no_energy"]
  expect not trails.any(trail => trail.reaches(2))
  expect describe(sea, tracer.trace(2)) == "C B A: dark, no_energy"

  // A hatchling in water that's nearly black doesn't show.
  squid[2].hatchling = -100
  tracer = Tracer(squid, [])
  expect tracer.showing().map(trail => trail.squid) == [0, 1, 3]
}
