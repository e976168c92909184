import ./stage

test "a column under a squid that's out of energy counts under that, and three were only copying" {
  var tally = Tally.of(stage.column().trails())
  expect Cause.all.map(cause => tally.under(cause)) == [4, 0, 0, 0] and tally.copying == 3

  tally.add(stage.past_a_match().trails())
  expect Cause.all.map(cause => tally.under(cause)) == [4, 2, 0, 0] and tally.copying == 4
}
