import ./rules/glare { Belly }
import ./rules/source { Cast, Caster }
import ./rules/stage { Stage }

fn story(sea: Stage, name: Str) -> Story { Story.of(sea.trails(), sea.id(name)) }

fn fate(sea: Stage, name: Str) -> Text {
  describe_fate(story(sea, name).trail else panic("it doesn't show"))
}

test "a squid that's copying is told how far up its mistake began, and which squid began it" {
  sea = stage.column()
  expect story(sea, "D").origin() == "It began 3 steps up, with a squid that's out of energy"
  expect story(sea, "D").culprit() == sea.id("A")
  expect story(stage.past_a_match(), "X").origin()
    == "It began 1 step up, with a squid whose lamp is catching up"
}

test "a squid that's its own cause, or is hidden, has no origin and nobody else to follow" {
  told = story(stage.longer_column(), each("A", "E"))
  expect told.origin() is none and told.culprit() is none
}

test "a squid misleads those that show and whose trails reach it, even if it's hidden itself" {
  expect ["A", "B", "D"].map(name => story(stage.column(), name).reach())
    == ["It misleads 3 squid", "It misleads 2 squid", "It misleads none"]
  expect ["A", "E"].map(name => story(stage.longer_column(), name).reach())
    == ["It misleads 4 squid", "It misleads 1 squid"]
}

test "a mistake that began with a hunter or ink has no squid to follow" {
  (by, contrast, words) = each(
    (Caster.hunter(0), -750, "It began 1 step up, with a hunter's shadow"),
    (:ink(0, 0), 900, "It began 1 step up, with a puff of ink"),
  )

  belly = Belly { cell: glare.cell_at(100, 10), contrast }
  var sea = Stage { actors: [stage.lit("X", 12)], others: [Cast { by, belly }] }
  sea.run(60)
  expect story(sea, "X").origin() == words and story(sea, "X").culprit() is none
}

test "the message for a squid that's eaten gives its cause" {
  expect fate(stage.column(), "A") == "It was out of energy."
  expect fate(stage.past_a_match(), "A") == "Its lamp was catching up."
  expect fate(stage.column(), "C")
    == "It was copying a mistake that began 2 steps up, with a squid that's out of energy."
}
