import shading { vec2 }

test "the viewer's ring is the one on top when all three hunters are after one squid" {
  swarm = [Squid { at: vec2(100, 40), velocity: Vec2.zero(), nerve: 0, quirk: 0, contrast: 900 }]
  var hunters = [Hunter(vec2(100, 60)), Hunter(vec2(99, 60)), Hunter(vec2(101, 60))]
  for edit hunter in hunters { hunter.look(swarm) }

  rings = around_targets(hunters, swarm, Scene { time: 0, lag: 0, pixel: 0.1, moonshine: 1 })
  expect rings.map(ring => ring.line) == [dashed, dashed, bold]
}
