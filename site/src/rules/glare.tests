fn belly(column: Int, row: Int, contrast: Contrast) -> Belly {
  Belly { cell: cell_at(column, row), contrast }
}

test "a mistake shows in the water below it, where it spreads and fades" {
  contrast = each(-800, 800)
  glare = cast([belly(50, 10, contrast)])
  strengths = [(50, 9), (50, 10), (50, 11), (49, 11), (51, 11), (52, 11), (50, 12), (50, 79)].map(
    ((column, row)) => glare[cell_at(column, row)] * 800 / contrast
  )

  expect strengths == [0, 0, 525, 28, 28, 0, 462, 0]
}

test "a perfect match shelters the water below it from a mistake above" {
  below = cell_at(50, 12)
  expect cast([belly(50, 10, 800), belly(50, 11, 0)])[below] == 117
}

test "a perfect match doesn't hide a mistake that's beside it in the same cell" {
  (wrong, right) = (belly(50, 10, -800), belly(50, 10, 0))
  expect cast([wrong, right]) == cast([wrong])
  expect cast([right, wrong]) == cast([wrong])
}

test "glare at one edge of the sea doesn't come in at the other" {
  glare = cast([belly(columns - 1, 0, 2000)])
  expect glare[cell_at(columns - 1, 1)] > 1000
  expect every row in 0..rows { glare[cell_at(0, row)] == 0 }
}
