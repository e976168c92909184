// Whose mistake a squid is copying. Glare is a sum of what each belly casts, so this follows it
// back up from an eye to find who adds the most.
import ./energy { SquidId }
import ./glare { Belly, Cell, cell_count, columns }
import ./light { Contrast }

pub type Shade = dark | bright

pub fn Shade.of(contrast: Contrast) -> Shade? {
  claim (result == :dark) == (contrast < 0) and (result == :bright) == (contrast > 0)

  if contrast < 0 { :dark } else if contrast > 0 { :bright } else { none }
}

pub type HunterId = Int where 0 <= it < 3

// A squid that has just been eaten still cast that tick's glare, but its id is now a hatchling's.
pub type Caster =
  | squid(SquidId)
  | eaten(SquidId, at: Cell)
  | hunter(HunterId)
  | ink(number: Size, at: Cell)

// A squid has one belly. A hunter or a puff of ink has several, side by side in one row.
pub data Cast { by: Caster, belly: Belly }

// All that cast the glare of one tick. `shown` has the one that's seen in each cell.
pub type Casts { pub readonly all: List<Cast>, shown: List<Cast?> } where shown.size == cell_count
  claim every cell in 0..cell_count {
    if @shown[cell] is some(cast) { cast.belly.cell == cell and is_seen(cast, @all) }
  }

pub fn Casts.new(take all: List<Cast>) -> Casts {
  claim result.all == all

  starkest = glare.starkest_in_each_cell(all.map(cast => cast.belly))
  var shown = List<Cast?>.filled(cell_count, none)
  for cast in all {
    if starkest[cast.belly.cell] == cast.belly.contrast { shown[cast.belly.cell] = cast }
  }

  Casts { all, shown }
}

// How much of the glare that leaves a cell gets to the eye.
const whole = 1 << 30
type Weight = Int where 0 <= it <= whole

// The weights of the cells in one row from which any glare gets to the eye, starting at column
// `first`.
data Beam { first: Size, weights: List<Weight> } where first + weights.size <= columns

// The caster whose error of this shade adds the most to what reaches an eye. Of equal shares the
// deepest wins, and then the leftmost.
pub fn Casts.source(self, eye: Cell, shade: Shade) -> Cast? {
  claim if result is some(cast) { @could_mislead(cast, eye, shade) }

  strongest = if shade == :dark { -light.darkest_contrast } else { light.strongest_glare }
  var beam = Beam { first: eye % columns, weights: [whole] }
  var best: Cast? = none, most = 0
  for row in reverse 0..eye / columns {
    beam = beam.a_row_up()
    shown = @shown[row * columns + beam.first..][..beam.weights.size]
    for k, cell in shown {
      cast = cell else continue
      if Shade.of(cast.belly.contrast) != shade { continue }
      share = if cast.by is :squid(_) {
        beam.weights[k] * strength(cast)
      } else {
        share_of(cast.by, shown, beam.weights)
      }

      if share > most { (best, most) = (cast, share) }
    }

    // A belly lets through a quarter of what's above it.
    for k, cell in shown {
      if cell is not none { beam.weights[k] /= 4 }
    }

    // Nothing higher up could add more, even if it filled the beam.
    if beam.weights.sum() * strongest <= most { break }
  }

  best
}

type Strength = Int where 0 <= it <= light.strongest_glare

fn strength(cast: Cast) -> Strength { min(cast.belly.contrast.abs(), light.strongest_glare) }

fn share_of(caster: Caster, shown: [Cast?], weights: [Weight]) -> Int {
  proved require shown.size == weights.size <= columns

  var share = 0
  for k, cell in shown {
    if cell is some(cast) and cast.by == caster { share += weights[k] * strength(cast) }
  }

  share
}

// Glare spreads alike to the left and the right, so the beam spreads upward just as glare does
// downward.
fn Beam.a_row_up(self) -> Beam {
  var first = Size(0), weights = List<Weight>()
  for column in max(@first - 1, 0)..min(@first + @weights.size + 1, columns) {
    (left, right) = (max(column - 1, 0), min(column + 1, columns - 1))
    weight = glare.scatter(@weight(left), @weight(column), @weight(right))
    if weights.is_empty() { first = column }
    if weight > 0 or not weights.is_empty() { weights.push(weight) }
  }

  while weights.last() == 0 { _ = weights.pop() }

  Beam { first, weights }
}

fn Beam.weight(self, column: Size) -> Weight {
  if @first <= column < @first + @weights.size { @weights[column - @first] } else { 0 }
}

// It's one of them `all`, and nothing starker in its cell hides it.
spec fn is_seen(cast: Cast, all: [Cast]) -> Bool {
  all.has(cast) and every other in all {
    other.belly.cell != cast.belly.cell or other.belly.contrast.abs() <= cast.belly.contrast.abs()
  }
}

// It's higher up than the eye, and really cast an error of this shade.
pub spec fn Casts.could_mislead(self, cast: Cast, eye: Cell, shade: Shade) -> Bool {
  is_seen(cast, @all)
    and cast.belly.cell / columns < eye / columns
    and if shade == :dark { cast.belly.contrast < 0 } else { cast.belly.contrast > 0 }
}
