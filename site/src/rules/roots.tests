import ./stage { Stage }

fn threads(sea: Stage, roots: Roots) -> List<Text> {
  roots.threads.map(one => "{sea.name_of(one.from)}{sea.name_of(one.to)} {one.load}")
}

test "a thread runs along each step, none reaches a hidden squid at the end, and the cause is marked" {
  sea = stage.column()
  roots = Roots.of(sea.trails())
  expect threads(sea, roots) == ["BA 3", "CB 2", "DC 1"]
  expect roots.threads.all(thread => thread.shade == :dark)
  expect roots.marks == [Mark { on: :squid(sea.id("A")), shade: :dark }]
}

test "a thread runs through a hidden squid that one which shows is copying" {
  sea = stage.longer_column()
  expect threads(sea, Roots.of(sea.trails())) == ["BA 4", "CB 3", "DC 2", "ED 1", "FE 1"]
}

test "a cause that misleads no squid has no mark" {
  var sea = Stage { actors: [stage.lit("G", 8, lamp: 2970), stage.spent("A", 10)] }
  sea.run(1)
  expect sea.trails().size == 2 and Roots.of(sea.trails()) == Roots {}
}
