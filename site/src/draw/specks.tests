test "plankton only show where the ledger has some" {
  var ledger = Ledger()
  ledger.bloom(plankton.patch_at(vec2(150, 10)) else panic("no patch"), full_patch)
  scene = Scene { time: 0, lag: 0, pixel: 0.1, moonshine: 1 }
  (surface, food) = (grid_of([4000], 1), food_in(ledger))

  shown = List
    .filled_by(plankton_count, k => plankter(k, scene, surface, food))
    .filter(speck => speck.radius > 0)
  expect shown.size > 15
  expect shown.all(speck => (speck.at - vec2(150, 10)).length() < 6)
}
