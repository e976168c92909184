// The columns that a puff lights, and how brightly.
fn glow_of(puff: Puff) -> (List<Int>, Int) {
  glow = puff.glow()
  (glow.map(belly => belly.cell % glare.columns), glow[0].contrast)
}

test "a puff glows around its own place, widens and dims, and is gone after 3.2 seconds" {
  var puffs: List<Puff> = [Puff { at: vec2(50.5, 20.5) }]
  expect glow_of(puffs[0]) == ([49, 50, 50, 50, 50, 50, 50, 50, 51], 2000)

  for _ in 0..60 { spread(edit puffs) }
  (columns, contrast) = glow_of(puffs[0])
  expect columns == [47, 48, 49, 49, 50, 51, 51, 52, 53] and 749 <= contrast <= 750

  for _ in 0..35 { spread(edit puffs) }
  expect puffs.size == 1
  for _ in 0..2 { spread(edit puffs) }
  expect puffs.is_empty()
}
