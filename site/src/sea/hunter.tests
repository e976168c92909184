fn squid_at(x: F32, y: F32, contrast: Contrast) -> Squid {
  Squid { at: vec2(x, y), velocity: Vec2.zero(), nerve: 0, quirk: 0, contrast }
}

// The squid that it catches first, if it catches any in time.
fn first_catch(edit hunter: Hunter, swarm: [Squid], seconds: Size) -> SquidId? {
  for _ in 0..seconds * extent.ticks_per_second {
    if hunter.chase(swarm, 0) is some(prey) { return prey }
    hunter.look(swarm)
  }

  none
}

test "a hunter passes over a near, faint error and a perfect match, to catch a far, stark one" {
  stark = each(-900, 900)
  var hunter = Hunter(vec2(100, 60))
  swarm = [squid_at(100, 59, 0), squid_at(100, 55, 300), squid_at(112, 20, stark)]

  expect first_catch(edit hunter, swarm, 5) == 2
  expect hunter.meals == 1 and hunter.move == :sated and hunter.target is none
}

test "it sees only what's in the wedge above it" {
  var hunter = Hunter(vec2(100, 60))
  hunter.look([
    squid_at(100, 63, 900),
    squid_at(111, 40, 900),
    squid_at(89, 40, 900),
    squid_at(100, 13, 900),
    squid_at(109, 40, 900),
  ])

  expect hunter.in_view.map(seen => seen.squid) == [4]
}

test "the wedge reaches from just below its eyes to 46 above them, and widens on the way" {
  hunter = Hunter(vec2(100, 60))
  side = each(F32(-1), 1)
  for (across, y) in [(F32(0), F32(60.9)), (1.9, 60), (9.9, 40), (19.9, 15), (0, 14.1)] {
    expect hunter.can_see(vec2(100 + side * across, y))
  }

  for (across, y) in [(F32(0), F32(61.1)), (2.1, 60), (10.1, 40), (20.1, 15), (0, 13.9)] {
    expect not hunter.can_see(vec2(100 + side * across, y))
  }
}

test "among dark and bright errors it picks the starkest, and keeps that until it hides" {
  sign = each(-1, 1)
  var hunter = Hunter(vec2(100, 60))
  var targets = List<SquidId?>()
  for (first, second) in [(300, 900), (900, 180), (900, 179), (179, 0)] {
    hunter.look([squid_at(100, 50, sign * first), squid_at(100, 30, -sign * second)])
    targets.push(hunter.target?.squid)
  }

  expect targets == [1, 1, 0, none]
}

test "a squid that mends its lamp in the middle of a strike is spared" {
  var hunter = Hunter(vec2(100, 60))
  expect first_catch(edit hunter, [squid_at(100, 16, 900)], 2) is none
  expect hunter.move == :striking

  expect first_catch(edit hunter, [squid_at(100, 16, 0)], 8) is none
  expect hunter.move == :watching and hunter.at.y > 55
}

test "after a meal it lets even a stark error be for a while" {
  var hunter = Hunter(vec2(100, 60))
  swarm = [squid_at(100, 50, 900)]
  expect first_catch(edit hunter, swarm, 3) == 0
  expect first_catch(edit hunter, swarm, 6) is none
  expect first_catch(edit hunter, swarm, 3) == 0
}

test "a hunter that loses its prey to another stares afresh at the hatchling that has its id" {
  var hunter = Hunter(vec2(100, 80))
  expect first_catch(edit hunter, [squid_at(100, 36, 900)], 2) is none
  expect hunter.move == :striking

  hunter.lose(0)
  hatchling = squid_at(hunter.at.x, hunter.at.y - 1, -600)
  expect hunter.chase([hatchling], 0) is none
  hunter.look([hatchling])
  expect hunter.move == :staring
}

test "its shadow lies just under it, from its snout to its tail" {
  var hunter = Hunter(vec2(100.5, 60.5))
  expect hunter.shadow().map(belly => belly.cell)
    == [101, 100, 99, 98, 97, 96, 95].map(column => glare.cell_at(column, 61))

  hunter.facing = -1
  expect hunter.shadow().map(belly => belly.cell)
    == [99, 100, 101, 102, 103, 104, 105].map(column => glare.cell_at(column, 61))
}

test "on a hunt it swims just as it does when it's led, and keeps up with a squid that moves" {
  var sent = Hunter(vec2(20, 70)), led = Hunter(vec2(20, 70))
  sent.send_after(0)
  for tick in 0..300 {
    swarm = [squid_at(180 - F32(tick) * 0.2, 20, 0)]
    led.lead(swarm[0].at + vec2(0, 10))
    expect sent.chase(swarm, 0) is none and led.chase(swarm, 0) is none
    sent.look(swarm)
    expect sent.at == led.at
    if tick > 120 {
      expect sent.can_see(swarm[0].at) and (swarm[0].at - sent.at).length() < 11
    }
  }
}

test "it waits under a quarry that's hidden, and has to stare at it once it shows" {
  var hunter = Hunter(vec2(100, 60))
  hunter.send_after(0)
  expect first_catch(edit hunter, [squid_at(150, 20, each(0, 179, -179))], 10) is none
  expect hunter.target is none and hunter.quarry == 0

  expect first_catch(edit hunter, [squid_at(150, 20, 180)], 1) is none and hunter.move == :staring
  expect first_catch(edit hunter, [squid_at(150, 20, 180)], 2) == 0
}

test "it gets to a quarry in any corner of the sea, even one that's right below it" {
  var hunter = Hunter(vec2(0, 40))
  hunter.send_after(0)
  expect first_catch(edit hunter, [squid_at(each(F32(0), 200), each(F32(1), 80), 900)], 7) == 0
}

test "it takes a starker squid over its quarry, and the hunt goes on after its rest" {
  var hunter = Hunter(vec2(100, 30))
  hunter.send_after(0)
  expect first_catch(edit hunter, [squid_at(100, 20, 500), squid_at(101, 10, 900)], 4) == 1
  hunter.lose(1)
  expect hunter.quarry == 0

  expect first_catch(edit hunter, [squid_at(100, 20, 500)], 7) is none
  expect first_catch(edit hunter, [squid_at(100, 20, 500)], 2) == 0
}

test "whether it's about to strike at another squid or has begun to, a hunt takes it away" {
  swarm = [squid_at(100, 20, 900), squid_at(100, 75, 0), squid_at(190, 20, 0)]
  var hunter = Hunter(vec2(100, 60))
  for _ in 0..each(48, 55) {
    expect hunter.chase(swarm, 0) is none
    hunter.look(swarm)
  }

  quarry = each(SquidId(1), 2)
  hunter.send_after(quarry)
  expect first_catch(edit hunter, swarm, 3) is none
  expect (hunter.at - extent.inside(swarm[quarry].at + vec2(0, 10))).length() < 1
}

test "a strike at its quarry goes on when a hunt starts, and goes back to a stare when one ends" {
  swarm = [squid_at(100, 20, 900)]
  var hunter = Hunter(vec2(100, 60))
  expect first_catch(edit hunter, swarm, 2) is none
  hunter.send_after(0)
  expect hunter.move == :striking

  hunter.call_off()
  expect first_catch(edit hunter, swarm, 1) is none and hunter.move == :staring
}

test "it sets off while it's swallowing a catch, and rests for just as long" {
  var sent = Hunter(vec2(100, 60))
  expect first_catch(edit sent, [squid_at(100, 50, 900)], 3) == 0
  var left_alone = copy sent
  sent.send_after(0)

  swarm = [squid_at(160, 20, 900)]
  for tick in 0..200 {
    expect sent.chase(swarm, 0) is none and left_alone.chase(swarm, 0) is none
    sent.look(swarm)
    left_alone.look(swarm)
    expect (sent.move == :sated) == (left_alone.move == :sated)
    if tick == 60 {
      expect sent.move == :sated and (sent.at - vec2(160, 30)).length() < 2
    }
  }

  expect sent.move == :staring
}

test "when a hunt is called off, it stays around where it was then" {
  swarm = [squid_at(190, 20, 0)]
  var hunter = Hunter(vec2(20, 60))
  expect first_catch(edit hunter, swarm, 30) is none
  hunter.send_after(0)
  expect first_catch(edit hunter, swarm, 1) is none
  place = copy hunter.at

  hunter.call_off()
  expect first_catch(edit hunter, swarm, 5) is none and (hunter.at - place).length() < 1
}
