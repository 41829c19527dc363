// The standard errors of a fit's peaks.
import ./equations { Equations, Slot }
import ./fit { Fit }
import ./matrix { Factored, Symmetric }
import ./model { Peak, Quantity }

// If the other values make a variance this many times larger, the matrix is singular but for
// rounding. Even measurements with no noise can't settle that value.
const singular_inflation = 1e9

// Standard errors, which assume that the noise is independent, and the same everywhere unless
// they've been widened. They're 0 for a value that's locked, and infinite for one that the
// measurements say nothing about.
pub data Errors { center: F64, width: F64, height: F64, area: F64, mix: F64 }

pub fn Errors.of(self, quantity: Quantity) -> F64 {
  match quantity {
    :center => @center
    :width => @width
    :height => @height
    :area => @area
    :mix => @mix
  }
}

// It has none for a peak that the fit couldn't change. `current` is the fit's equations.
pub fn of_each_peak(fitted: Fit, current: Equations) -> List<Errors?> {
  together = Spread.new(fitted, current, _ => true)
  List.filled_by(fitted.model.peaks.size, index => if fitted.moves_peak(index) {
    together.errors(fitted, index)
  } else {
    none
  })
}

// The errors that a peak would have if every other peak's values were locked.
pub fn with_others_known(fitted: Fit, current: Equations, index: Size) -> Errors {
  peak = fitted.model.peaks[index]
  alone = Spread.new(
    fitted,
    current,
    at => equations.moves_baseline(at) or equations.moves_peak(at, peak, index),
  )
  alone.errors(fitted, index)
}

// How far some of the free values could move together without spoiling the fit, while the rest are
// held still.
type Spread { positions: List<Size>, matrix: Symmetric, factored: Factored?, noise: F64 }

fn Spread.new(fitted: Fit, current: Equations, may_move: fn(Size) -> Bool) -> Spread {
  var rows = List<Size>()
  for row, at in fitted.free {
    if may_move(at) { rows.push(row) }
  }

  matrix = current.matrix.only(rows)
  Spread {
    positions: rows.map(row => fitted.free[row]),
    factored: matrix.factor(equations.steadied),
    matrix,
    noise: max(fitted.noise_variance(current).sqrt(), fit.least_noise),
  }
}

fn Spread.errors(self, fitted: Fit, index: Size) -> Errors {
  peak = fitted.model.peaks[index]
  width = peak.width.number
  unit = fitted.units.y

  // Whichever of the height and the area isn't stored depends on the width and the mix too.
  relative_height = peak.height() / unit
  (height_by_width, area_by_width) = match peak.measure {
    :height => (0.0, relative_height)
    :area => (-relative_height, 0.0)
  }

  growth = peak.area_growth()
  Errors {
    center: width * @error(peak, index, [(:center, 1.0)]),
    width: width * @error(peak, index, [(:width, 1.0)]),
    height: unit * @error(peak, index, [
      (:size, 1.0),
      (:width, height_by_width),
      (:mix, growth * height_by_width),
    ]),
    area: unit * width * peak.unit_area() * @error(peak, index, [
      (:size, 1.0),
      (:width, area_by_width),
      (:mix, growth * area_by_width),
    ]),
    mix: @error(peak, index, [(:mix, 1.0)]),
  }
}

// The standard error of a weighted sum of one peak's numbers in a change.
fn Spread.error(self, peak: Peak, index: Size, weights: [(Slot, F64)]) -> F64 {
  factored = @factored else return F64.infinity()
  var direction = List.filled(@positions.size, 0.0), variance_alone = 0.0
  for (slot, weight) in weights {
    row = @positions.find(equations.position(peak, index, slot)) else continue
    if weight == 0.0 { continue }
    if @matrix.at(row, row) == 0.0 { return F64.infinity() }
    direction[row] = weight
    variance_alone += weight * weight / @matrix.at(row, row)
  }

  variance = factored.inverse_form(direction)
  if variance > singular_inflation * variance_alone {
    F64.infinity()
  } else {
    @noise * variance.sqrt()
  }
}
