import ../report { describe_hunter }
import ../rules/light { Contrast }
import ../sea/census { Census }
import ../sea/extent { tick_seconds }

// The inset at its smallest, which is 128 pixels across.
const still = Scene { time: 0, lag: 0, pixel: 2.0 / 128, moonshine: 1 }
const water = rgb(0.03, 0.25, 0.42)

fn squid_at(x: F32, y: F32, contrast: Contrast) -> Squid {
  Squid { at: vec2(x, y), velocity: Vec2.zero(), nerve: 0, quirk: 1, contrast }
}

fn hunter_under(swarm: [Squid]) -> Hunter {
  var hunter = Hunter(vec2(100, 60))
  hunter.look(swarm)
  hunter
}

fn spots_of(swarm: [Squid]) -> List<Spot> { spots(hunter_under(swarm), swarm, still) }

// A tab can't be given a staged swarm, so this paints the spots over plain water as the GPU would.
fn painted(drawn: [Spot], at: Vec2) -> Rgb {
  var color = water
  for spot in drawn {
    Quad { center, across, down } = spot.quad()
    (x, y) = (
      (at - center).dot(across) / across.length_squared(),
      (at - center).dot(down) / down.length_squared(),
    )
    if abs(x) > 1 or abs(y) > 1 { continue }
    paint = spot.color_at((vec2(x, y) + 1) / 2, still)
    color = color.mix(paint.rgb(), paint.a)
  }

  color
}

fn is_gold(color: Rgb) -> Bool { color.r > 0.8 and color.r > color.b + 0.2 }
fn is_dark(color: Rgb) -> Bool { color.r + color.g + color.b < 0.1 }
fn is_water(color: Rgb) -> Bool { color.b > 0.25 and color.b > color.r * 2 }

fn caption(hunter: Hunter) -> (Text, Census) {
  (
    describe_hunter(hunter.move, hunter.target?.contrast),
    Census.of(hunter.in_view.map(seen => seen.contrast)),
  )
}

test "the inset has no spot for a perfect match, or for a squid that's out of view" {
  expect spots_of([squid_at(100, 40, 0), squid_at(140, 40, 900), squid_at(100, 70, 900)]).is_empty()
}

test "a near squid is drawn larger than a far one and over it, each on its own side" {
  [far, near] = spots_of([squid_at(103, 50, 900), squid_at(93, 30, -900)]) else panic("two spots")
  expect far.is_dark and -0.5 < far.at.x < -0.45
  expect not near.is_dark and 0.45 < near.at.x < 0.5
  expect near.forward.length() > far.forward.length() * 2
}

test "an error of 18% shows plainly, and one of 17.9% leaves no mark" {
  swarm = [
    squid_at(92, 40, 0),
    squid_at(96, 40, 179),
    squid_at(100, 40, -179),
    squid_at(104, 40, 180),
    squid_at(108, 40, -180),
  ]

  hunter = hunter_under(swarm)
  drawn = spots(hunter, swarm, still)
  colors = List.filled_by(5, id => painted(drawn, spot_of(id, swarm[id], hunter, still).at))
  expect drawn.map(spot => spot.squid).sorted() == [3, 4]
  expect colors[..3].all(color => color == water) and is_gold(colors[3]) and is_dark(colors[4])
  expect caption(hunter).1 == Census { hidden: 3, dark: 1, bright: 1 }
}

test "400 squid that are a little too bright are nothing but moonlight" {
  swarm = List.filled_by(400, k => squid_at(95 + F32(k % 20) / 2, 20 + F32(k / 20), 100 + k % 71))
  expect spots_of(swarm).is_empty()
  expect caption(hunter_under(swarm)) == ("Nothing but moonlight", Census { hidden: 400 })
}

fn shows(color: Rgb, contrast: Contrast) -> Bool {
  if contrast < 0 { is_dark(color) } else { is_gold(color) }
}

test "a far target shows in its own color, though 300 nearer squid of the other lie before it" {
  (aimed_at, crowd) = each((-450, 1000), (450, -1000))
  var swarm = List.filled_by(301, k => squid_at(99 + F32(k % 20) / 10, 45 + F32(k / 20) / 2, 0))
  swarm[0] = squid_at(100, 18, aimed_at)
  var hunter = hunter_under(swarm)
  for edit squid in swarm[1..] { squid.contrast = crowd }
  hunter.look(swarm)
  expect hunter.target?.squid == 0

  drawn = spots(hunter, swarm, still)
  middle = spot_of(0, swarm[0], hunter, still).at
  expect shows(painted(drawn.filter(spot => spot.squid != 0), middle), crowd)
  expect shows(painted(drawn, middle), aimed_at)
}

type Percent = Int where 0 <= it <= 100
type Rise = Int where 0 <= it <= 45
type Speed = Int where -50 <= it <= 50

// A place in the wedge, from its left edge to its right.
data Place { across: Percent, rise: Rise }

fn squid_in_wedge(place: Place, contrast: Contrast) -> Squid {
  x = 100 + (F32(place.across) - 50) / 50.1 * half_view(F32(place.rise))
  squid_at(x, 60 - F32(place.rise), contrast)
}

test "in any crowd the target is in the disk, in its own color, with water on either side of it" (
  place: Place,
  speed: Speed,
  is_shadow: Bool,
  others: List<(Place, Bool)>,
) {
  contrast = if is_shadow { -180 } else { 180 }
  var swarm = [Squid { ..squid_in_wedge(place, contrast), velocity: vec2(F32(speed), 0) }].list()
  var hunter = hunter_under(swarm)

  // Each of the others is a column of squid, which between them fill the lanes.
  for (other, is_other_dark) in others[..min(others.size, 10)] {
    swarm.grow_by(40, squid_in_wedge(other, if is_other_dark { -1000 } else { 1000 }))
  }

  hunter.look(swarm)

  // A frame is up to a tick behind, when the target may not have been in the wedge yet.
  scene = Scene { ..still, lag: tick_seconds }
  drawn = spots(hunter, swarm, scene)
  Spot { at, forward, .. } = spot_of(0, swarm[0], hunter, scene)
  expect at.length() < 0.95
  for along in [F32(-0.25), 0, 0.3] { expect shows(painted(drawn, at + forward * along), contrast) }

  // Without that, it would be lost among squid of its own color.
  beside =
    forward.perpendicular() * 0.185 + forward.perpendicular().normalize_or_zero() * still.pixel
  expect is_water(painted(drawn, at + beside)) and is_water(painted(drawn, at - beside))
}

test "the ring covers none of its target, even when it's tight" (place: Place) {
  swarm = [squid_in_wedge(place, 900)]
  var hunter = hunter_under(swarm)
  while hunter.move != :striking {
    _ = hunter.chase(swarm, 0)
    hunter.look(swarm)
  }

  spot = spot_of(0, swarm[0], hunter, still)
  for tip in [spot.at + spot.forward * 1.02, spot.at - spot.forward * 1.02] {
    expect spot.ring(hunter).color_at(tip, still).a == 0
  }
}
