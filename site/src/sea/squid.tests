fn sinking_speed(mood: Mood, reserve: energy.Reserve, seen: Light) -> F32 {
  squid = Squid { at: vec2(100, 30), velocity: Vec2.zero(), nerve: 0.5, quirk: 0, mood, seen }
  squid.sinking_speed(Account { reserve })
}

test "in the same light, a squid that can afford it rises, and one that can't sinks" {
  expect sinking_speed(:feeding, 10_000, 1000) < -1
  expect sinking_speed(:feeding, 2000, 1000) > 1
}

test "a resting squid sinks until the light is cheap, and a starving one rises in any moonlight" {
  expect sinking_speed(:resting, 10_000, 300) > 1
  expect sinking_speed(:resting, 10_000, 70) < 0.1
  expect sinking_speed(:starving, 0, 4000) < -1
}

test "a squid follows its school until its energy runs out" {
  expect next_mood(:resting, Account { reserve: 5000 }, true) == :feeding
  expect next_mood(:feeding, Account { reserve: 5000 }, false) == :resting
  expect next_mood(:feeding, Account { gut: 500 }, true) == :resting
  expect next_mood(:resting, Account {}, false) == :starving
  expect next_mood(:starving, Account { gut: 500 }, false) == :starving
  expect next_mood(:starving, Account { gut: 4000 }, false) == :resting
}
