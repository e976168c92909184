test "each squid is drawn once, and the target over all the rest" {
  id = each(SquidId(0), 1500, 3199)
  swarm = Swarm(sky.Sky())
  scene = Scene { time: 0, lag: 0, pixel: 0.1, moonshine: 1 }
  places = swarm.squid.map(squid => squid.at)

  expect figures_of(swarm, none, scene).map(figure => figure.at) == places
  expect figures_of(swarm, id, scene).map(figure => figure.at)
    == places.filter(at => at != places[id]) + [places[id]]
}
