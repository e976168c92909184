// The light that mistakes add to the water below them, or take from it. This is how one squid's
// error reaches another's eyes.
import ./light { Contrast, Glare }

pub const columns = 200
pub const rows = 80
pub const cell_count = columns * rows

// The water is divided into cells, which are numbered in rows from the surface down.
pub type Cell = Int where 0 <= it < cell_count

// Something that hides part of the water above it, and shows its own light instead.
pub data Belly { cell: Cell, contrast: Contrast }

pub fn cell_at(column: Int, row: Int) -> Cell {
  claim if 0 <= row < rows { result / columns == row }
  claim if 0 <= column < columns { result % columns == column }

  row.clamp(0, rows - 1) * columns + column.clamp(0, columns - 1)
}

pub spec fn has_mistake_above(row: Int, bellies: [Belly]) -> Bool {
  any belly in bellies { belly.contrast != 0 and belly.cell < row * columns }
}

// The glare that arrives at each cell from above.
pub fn cast(bellies: [Belly]) -> List<Glare> {
  claim result.size == cell_count

  // There's no glare until there's a mistake higher up. So perfect matches mislead nobody, and a
  // squid is never misled by its own lamp alone.
  claim every cell in 0..cell_count {
    result[cell] == 0 or has_mistake_above(cell / columns, bellies)
  }

  shown = starkest_in_each_cell(bellies)
  var glare = List<Glare>.filled(columns, 0)
  for row in 1..rows {
    invariant glare.size == row * columns

    // The claim holds of the rows so far, and a clean row with no mistakes leaves the next clean.
    invariant every cell in 0..glare.size {
      glare[cell] == 0 or has_mistake_above(cell / columns, bellies)
    }

    (start, end) = ((row - 1) * columns, row * columns)
    glare.append(row_below(glare[start..end], shown[start..end]))
  }

  glare
}

// Where several bellies share a cell, the one that stands out the most is the one that's seen.
pub fn starkest_in_each_cell(bellies: [Belly]) -> List<Contrast?> {
  claim result.size == cell_count
  claim every cell in 0..cell_count {
    (result[cell] else 0) == 0
      or any belly in bellies { belly.cell == cell and belly.contrast != 0 }
  }

  claim every belly in bellies {
    result[belly.cell] is some(shown) and shown.abs() >= belly.contrast.abs()
  }

  var shown = List<Contrast?>.filled(cell_count, none)
  for belly in bellies {
    if belly.contrast.abs() >= (shown[belly.cell] else 0).abs() {
      shown[belly.cell] = belly.contrast
    }
  }

  shown
}

fn row_below(arriving: [Glare], shown: [Contrast?]) -> List<Glare> {
  require arriving.size == columns and shown.size == columns
  claim result.size == columns
  claim if (every column in 0..columns { arriving[column] == 0 and (shown[column] else 0) == 0 }) {
    every glare in result { glare == 0 }
  }

  leaving = List.filled_by(columns, column => pass(arriving[column], shown[column]))
  List.filled_by(columns, column => {
    scatter(leaving[max(column - 1, 0)], leaving[column], leaving[min(column + 1, columns - 1)])
  })
}

// A belly covers three quarters of its cell. So one that has copied a mistake passes it on, and one
// that matches the open water hides most of it.
fn pass(arriving: Glare, belly: Contrast?) -> Glare {
  own = belly else return arriving
  (arriving + 3 * min(own, light.strongest_glare)) / 4
}

// Some glare, in thousandths or in any finer unit.
pub type Amount = Int where -(1 << 30) <= it <= 1 << 30

// With each row, glare spreads a little to the sides and fades.
pub fn scatter(left: Amount, middle: Amount, right: Amount) -> Amount {
  (3 * left + 56 * middle + 3 * right) / 64
}
