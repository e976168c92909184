import ../rules/light { Contrast }

fn squid_at(x: F32, y: F32, contrast: Contrast) -> Squid {
  Squid { at: vec2(x, y), velocity: Vec2.zero(), nerve: 0, quirk: 1, contrast }
}

fn spots_of(swarm: [Squid]) -> List<Spot> {
  var hunter = Hunter(vec2(100, 60))
  hunter.look(swarm)
  spots(hunter, swarm, Scene { time: 0, lag: 0, pixel: 0.01, moonshine: 1 })
}

test "the inset has no spot for a perfect match, or for a squid that's out of view" {
  expect spots_of([squid_at(100, 40, 0), squid_at(140, 40, 900), squid_at(100, 70, 900)]).is_empty()
}

test "a near squid is drawn larger than a far one and over it, each on its own side" {
  [far, near] = spots_of([squid_at(103, 50, 900), squid_at(93, 30, -900)]) else panic("two spots")
  expect far.error == -1 and -0.5 < far.at.x < -0.45
  expect near.error == 1 and 0.45 < near.at.x < 0.5
  expect near.forward.length() > far.forward.length() * 2
}
