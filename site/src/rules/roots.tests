import ./stage { Stage }

fn threads(sea: Stage, roots: Roots) -> List<Text> {
  roots.threads.map(one => "{sea.name_of(one.from)}{sea.name_of(one.to)} {one.load}")
}

test "a thread runs along each step, none reaches a hidden squid at the end, and the cause is marked" {
  sea = stage.column()
  roots = Roots.of(sea.trails())
  expect threads(sea, roots) == ["BA 3", "CB 2", "DC 1"]
  expect roots.threads.all(thread => thread.shade == :dark)
  expect roots.marks == [Mark { on: :squid(sea.id("A")), shade: :dark }]
}

test "a thread runs through a hidden squid that one which shows is copying" {
  sea = stage.longer_column()
  expect threads(sea, Roots.of(sea.trails())) == ["BA 4", "CB 3", "DC 2", "ED 1", "FE 1"]
}

test "a cause that misleads no squid has no mark" {
  var sea = Stage { actors: [stage.lit("G", 8, lamp: 2970), stage.spent("A", 10)] }
  sea.run(1)
  expect sea.trails().size == 2 and Roots.of(sea.trails()) == Roots {}
}

test "following a squid picks out its own trail and those that reach it, and no other" {
  var sea = stage.longer_column()
  sea.actors[5].account.lamp = 770
  sea.actors.push(stage.spent("P", 10, aside: 40))
  sea.actors.push(stage.Actor { ..stage.lit("Q", 12, lamp: 450), aside: 40 })
  sea.run(1)
  trails = sea.trails()
  expect threads(sea, Roots.of(trails)).has("QP 1")

  expect threads(sea, Roots.of(through(sea.id("C"), trails)))
    == ["BA 3", "CB 3", "DC 2", "ED 1", "FE 1"]
  expect threads(sea, Roots.of(through(sea.id("P"), trails))) == ["QP 1"]
}

test "the threads above a squid go up to its cause" {
  (sea, name, expected) = each(
    (stage.column(), "D", "CBA"),
    (stage.column(), "A", ""),
    (stage.column(), "E", ""),
    (stage.longer_column(), "E", "DCBA"),
  )

  expect above(sea.id(name), sea.trails()).map(caster => sea.name_of(caster)).join("") == expected
}
