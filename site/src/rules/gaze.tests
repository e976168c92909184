// Each squid's id is its place in the list.
fn view_of(contrasts: [Contrast]) -> List<Sighting> {
  List.filled_by(contrasts.size, id => Sighting { squid: id, contrast: contrasts[id] })
}

test "a hunter picks the starkest error, whether it's dark or bright" {
  expect aim(none, view_of([0, 300, -700, 500]))?.squid == 2
  expect aim(none, view_of([0, 300, -700, 900]))?.squid == 3
}

test "it picks nothing from an empty view, or from one with only faint errors" {
  expect aim(none, []) is none
  expect aim(none, view_of([0, 179, -179])) is none
  expect aim(none, view_of([0, 180]))?.squid == 1
}

test "of two equal errors it picks one" {
  expect aim(none, view_of([0, -400, 400])).map(chosen => chosen.contrast.abs()) == 400
}

test "it stays with its target until that one hides" {
  expect aim(1, view_of([900, 200]))?.squid == 1
  expect aim(1, view_of([900, 0]))?.squid == 0
  expect aim(1, view_of([0, 0])) is none
}
