fn belly(column: Int, row: Int, contrast: Contrast) -> Belly {
  Belly { cell: cell_at(column, row), contrast }
}

test "a mistake shows in the water below it, where it spreads and fades" {
  contrast = each(-800, 800)
  glare = cast([belly(50, 10, contrast)])
  strengths = [(50, 9), (50, 10), (50, 11), (49, 11), (51, 11), (52, 11), (50, 12), (50, 79)].map(
    ((column, row)) => glare[cell_at(column, row)] * 800 / contrast
  )

  expect strengths == [0, 0, 525, 28, 28, 0, 462, 0]
}

test "a perfect match shelters the water below it from a mistake above" {
  below = cell_at(50, 12)
  expect cast([belly(50, 10, 800), belly(50, 11, 0)])[below] == 117
}

test "a perfect match doesn't hide a mistake that's beside it in the same cell" {
  (wrong, right) = (belly(50, 10, -800), belly(50, 10, 0))
  expect cast([wrong, right]) == cast([wrong])
  expect cast([right, wrong]) == cast([wrong])
}

test "a mistake casts no more glare for being over 200% too bright" {
  expect cast([belly(50, 10, 9000)]) == cast([belly(50, 10, 2000)])
  expect cast([belly(50, 10, 1900)]) != cast([belly(50, 10, 2000)])
}

test "glare at one edge of the sea doesn't come in at the other" {
  glare = cast([belly(columns - 1, 0, 2000)])
  expect glare[cell_at(columns - 1, 1)] > 1000
  expect every row in 0..rows { glare[cell_at(0, row)] == 0 }
}

// A few cells at each of the sea's corners, so that bellies often share one or shade each other.
type Near = Int where 0 <= it < 4
data Placed { across: Near, down: Near, is_right: Bool, is_deep: Bool, shows: Mistake }

// Most contrasts are beyond the strongest glare, so those within it are drawn apart.
type Mistake = mild(Glare) | wild(Contrast)

// Works out the glare a cell at a time. Of two bellies that are equally stark, the later is seen.
fn plain_cast(bellies: [Belly]) -> List<Int> {
  var glare = List<Int>.filled(cell_count, 0)
  for cell in columns..cell_count {
    (row, column) = (cell / columns, cell % columns)
    var sum = 0
    for (step, weight) in [(-1, 3), (0, 56), (1, 3)] {
      above = (row - 1) * columns + (column + step).clamp(0, columns - 1)
      var shown: Int? = none
      for other in bellies {
        if other.cell == above and other.contrast.abs() >= (shown else 0).abs() {
          shown = other.contrast
        }
      }

      sum += weight
        * if shown is some(own) { (glare[above] + 3 * min(own, 2000)) / 4 } else { glare[above] }
    }

    glare[cell] = sum / 64
  }

  glare
}

test "the glare of any bellies is the same as a plain version's" (placed: List<Placed>) {
  bellies = placed.map(
    one => belly(
      if one.is_right { columns - 1 - one.across } else { one.across },
      if one.is_deep { rows - 1 - one.down } else { one.down },
      match one.shows {
        :mild(contrast) => contrast
        :wild(contrast) => contrast
      },
    )
  )

  expect cast(bellies).map(glare => Int(glare)) == plain_cast(bellies)
}
