import ./glare { cell_at, rows }

fn squid(id: SquidId, column: Int, row: Int, contrast: Contrast) -> Cast {
  Cast { by: :squid(id), belly: Belly { cell: cell_at(column, row), contrast } }
}

fn source_of(casts: List<Cast>, shade: Shade) -> Caster? {
  Casts(casts).source(cell_at(50, 20), shade)?.by
}

test "only an error of the same shade, from higher up, is a source" {
  casts = [squid(0, 50, 19, 900), squid(1, 50, 5, -10), squid(2, 51, 20, -900)]
  expect source_of(casts, :bright) == :squid(0)
  expect source_of(casts, :dark) == :squid(1)
  expect source_of(casts[1..], :bright) is none
  expect source_of([squid(0, 50, 19, 0), squid(1, 50, 21, -900)], :dark) is none
}

test "a belly in between hides three quarters of a starker mistake" {
  expect source_of([squid(0, 50, 17, -900), squid(1, 50, 18, -190)], :dark) == :squid(0)
  expect source_of([squid(0, 50, 17, -900), squid(1, 50, 18, -210)], :dark) == :squid(1)
}

test "a squid that's hidden by a starker one in its cell casts nothing" {
  expect source_of([squid(0, 50, 19, 901), squid(1, 50, 19, -900)], :dark) is none
  expect source_of([squid(0, 50, 19, -900), squid(1, 50, 19, -900)], :dark) == :squid(1)
}

test "the whole of a hunter's shadow counts, and not just its darkest part" {
  shadow = [49, 51].map(column => Cast { ..squid(0, column, 19, -600), by: :hunter(2) })
  expect source_of(shadow + [squid(0, 50, 19, -60)], :dark) == :hunter(2)
  expect source_of(shadow + [squid(0, 50, 19, -70)], :dark) == :squid(0)
}

test "of equal shares the deepest wins, and then the leftmost" {
  expect source_of([squid(0, 51, 12, 500), squid(1, 49, 12, 500)], :bright) == :squid(1)
  expect source_of([squid(0, 51, 12, 501), squid(1, 49, 12, 500)], :bright) == :squid(0)

  // 3/64 of 3 arrives from the one, and (3/64)² of 64 from the other.
  expect source_of([squid(0, 48, 18, 64), squid(1, 51, 19, 3)], :bright) == :squid(1)
  expect source_of([squid(0, 48, 18, 65), squid(1, 51, 19, 3)], :bright) == :squid(0)
}

// What each caster adds to the glare at an eye. It sends that one's light down the sea by itself,
// past all the bellies, with no rounding.
pub fn plain_share(casts: [Cast], caster: Caster, eye: Cell) -> F64 {
  var seen = Map<Int, Cast>()
  for cast in casts {
    if cast.belly.contrast.abs() >= (seen.get(cast.belly.cell)?.belly.contrast else 0).abs() {
      seen[cast.belly.cell] = cast
    }
  }

  var arriving = List.filled(columns, 0.0)
  for row in 0..eye / columns {
    leaving = List.filled_by(columns, column => match seen.get(row * columns + column) {
      none => arriving[column]
      some(cast) if cast.by != caster => arriving[column] / 4.0
      some(cast) => (arriving[column] + 3.0 * F64(min(cast.belly.contrast, 2000))) / 4.0
    })

    arriving = List.filled_by(columns, column => {
      beside = leaving[max(column - 1, 0)] + leaving[min(column + 1, columns - 1)]
      (56.0 * leaving[column] + 3.0 * beside) / 64.0
    })
  }

  arriving[eye % columns]
}

// A few columns at either edge of the sea, so that bellies often share a cell or shade each other.
type Across = Int where 0 <= it < 5
type Down = Int where 0 <= it < 8
type Width = Int where 1 <= it <= 4
type Error = Int where -1000 <= it <= 2500
data Placed { across: Across, down: Down, width: Width, error: Error }
type Crowd = List<Placed> where it.size <= 24

test "the source adds as much as any other does in a plain version, and glare always has one" (
  crowd: Crowd,
  across: Across,
  is_right: Bool,
  is_far: Bool,
) {
  var casts = List<Cast>()
  for k, one in crowd {
    for column in one.across..one.across + one.width {
      cast = squid(k, if is_right { columns - 1 - column } else { column }, one.down, one.error)
      casts.push(if one.width == 1 { cast } else { Cast { ..cast, by: :ink(k, 0) } })
    }
  }

  eye = cell_at(
    if is_right { columns - 1 - across } else { across },
    if is_far { rows - 1 } else { 7 },
  )

  arriving = glare.cast(casts.map(cast => cast.belly))[eye]
  shares = Map.of(casts, cast => (cast.by, plain_share(casts, cast.by, eye)))
  expect (shares.values().sum() - F64(arriving)).abs() < 20.0

  for (shade, sign) in [(Shade.dark, -1.0), (:bright, 1.0)] {
    source = Casts(casts).source(eye, shade)
    found = if source is some(cast) {
      shares.get(cast.by) else panic("no such caster")
    } else {
      0.0
    }

    expect shares.all((_, share) => share * sign <= found * sign + 0.001)
    if Shade.of(arriving) == shade { expect found * sign > 0.0 }
  }
}
