// A swarm whose squid have all been moved out of the way but two, one just above the other.
fn pair(sky: Sky) -> Swarm {
  var swarm = Swarm(sky)
  for edit squid in swarm.squid { squid.at = vec2(5, 70) }
  swarm.ledger.hatch(0, energy.full_reserve)
  swarm.squid[0].at = vec2(100.5, 40.5)
  swarm.squid[1].at = vec2(100.5, 43.5)
  for _ in 0..200 { swarm.shine(sky, []) }

  swarm
}

test "under a steady sky, squid that can pay match the water exactly" {
  expect pair(Sky()).squid[..2].map(squid => squid.contrast) == [0, 0]
}

test "a squid copies the mistake of one above it, and stands out too" {
  sky = Sky()
  var swarm = pair(sky)
  swarm.ledger.hatch(0, 0)
  for _ in 0..60 { swarm.shine(sky, []) }

  below = swarm.squid[1]
  expect swarm.ledger.squid[1].lamp == below.seen
  expect below.seen < sky.water_light(below.at)
  expect below.contrast < -400
}

test "a mistake below a squid doesn't reach its eyes" {
  sky = Sky()
  var swarm = pair(sky)
  swarm.ledger.hatch(1, 0)
  for _ in 0..60 { swarm.shine(sky, []) }

  expect swarm.squid[1].contrast < -800
  expect swarm.squid[0].contrast == 0
}

test "a hatchling starts unlit on the bottom with 6,000 units, and soon hides and swims up" {
  sky = Sky()
  var swarm = Swarm(sky)
  swarm.replace_eaten(700, sky)
  expect swarm.ledger.squid[700] == energy.Account { lamp: 0, gut: 0, reserve: 6000 }
  expect swarm.squid[700].at.y == 80 and swarm.squid[700].contrast < -180

  for _ in 0..3 * extent.ticks_per_second { swarm.step(sky, [], [], 0) }
  expect swarm.squid[700].contrast.abs() < 180 and swarm.squid[700].at.y < 78
}
