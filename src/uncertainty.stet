// How well the measurements pin down each peak of a fit.
import ./edits { Quantity }
import ./equations { Equations, Slot }
import ./fit { Fit }
import ./matrix { Factored, Symmetric }
import ./model { Peak, Place }
import ./pattern
import ./rivals { Rival }
import ./widening { Widening }

// A peak is loose if any of its standard errors is more than this share of its own size. A
// third would be too lax, since a free peak seeks out the largest ripple in the noise.
const loose_share = 0.2

// The bar is lower for errors that come from overlap. Beyond it, they're often far too small, since
// quite different pairs of peaks add up to nearly the same curve.
const confused_share = 0.1

// If the other values make a variance this many times larger, the matrix is singular but for
// rounding. Even measurements with no noise can't settle that value.
const singular_inflation = 1e9

// Standard errors, which assume that the noise is independent, and the same everywhere unless
// they've been widened. They're 0 for a value that's locked, and infinite for one that the
// measurements say nothing about.
pub data Errors { center: F64, width: F64, height: F64, area: F64, mix: F64 }

pub fn Errors.of(self, quantity: Quantity) -> F64 {
  match quantity {
    :center => @center
    :width => @width
    :height => @height
    :area => @area
    :mix => @mix
  }
}

// These hold peaks' numbers.
pub type Doubt = inseparable(Int, Int) | loose(Int)

pub fn Doubt.is_about(self, peak: Peak) -> Bool {
  match self {
    :inseparable(first, second) => first == peak.number or second == peak.number
    :loose(only) => only == peak.number
  }
}

pub data Assessment {
  // For each peak, or none for one that the fit couldn't change.
  errors: List<Errors?>,
  // The indexes of the peaks whose errors were widened.
  widened: List<Size> = [],
  doubts: List<Doubt>,
  has_pattern: Bool,
  // The first other arrangement that was found to fit as well, to tell the user of.
  rival: Rival? = none,
  // The best of those that were found to fit far better. If there's one, nothing is in doubt.
  better: Rival? = none,
}

pub fn assess(fitted: Fit) -> Assessment {
  claim if result.rival is not none { result.doubts.any(doubt => doubt is :inseparable(_, _)) }

  // A fit that's called about as good isn't far better.
  claim if result.rival is some(other) { not rivals.beats(other.model, fitted) }

  // If any is far better, that's what is reported.
  claim every rivals.find(_, _, _) returned others {
    (result.better is none) == others.far_better.is_empty()
  }

  claim if result.better is not none { result.doubts.is_empty() and result.rival is none }

  current = fitted.equations()
  together = Spread.new(fitted, current, _ => true)
  peaks = fitted.model.peaks
  widenings = widening.of_each_peak(fitted)
  var errors: List<Errors?> = List.filled(peaks.size, none), widened = List<Size>()
  var doubts = List<Doubt>(), plain_doubts = List<Doubt>()
  for index in 0..peaks.size {
    if not fitted.moves_peak(index) { continue }
    (plain, factors) = (together.errors(fitted, index), widenings[index])
    errors[index] = factors.widen(plain)
    if factors.own > 1.0 { widened.push(index) }
    if doubt_about(fitted, current, index, plain, factors) is some(doubt) {
      doubts.push_unique(doubt)
    }

    if doubt_about(fitted, current, index, plain, Widening {}) is some(doubt) {
      plain_doubts.push(doubt)
    }
  }

  // Until a fit has settled, almost anything would rival it. Widening mustn't call off the search,
  // since peaks that are in the wrong places also leave large residuals under them.
  pairs = if fitted.has_settled(current) { pairs_to_try(fitted, plain_doubts) } else { [] }
  others = rivals.find(fitted, errors, pairs)
  if others.far_better.min_by(rival => rival.misfit) is some(better) {
    return Assessment { errors, doubts: [], has_pattern: pattern.is_left_by(fitted), better }
  }

  for rival in others.close {
    (first, second) = (peaks[rival.pair.0], peaks[rival.pair.1])
    doubts.push_unique(inseparable(first, second))

    // A third peak may have had to make way for them.
    for index in rival.moved.filter(index => index != rival.pair.0 and index != rival.pair.1) {
      peak = peaks[index]
      is_nearer_first =
        unlikeness(peak.place(), first.place()) <= unlikeness(peak.place(), second.place())
      doubts.push_unique(inseparable(peak, if is_nearer_first { first } else { second }))
    }
  }

  Assessment {
    errors,
    widened,
    doubts,
    has_pattern: pattern.is_left_by(fitted),
    rival: others.close.first(),
  }
}

// The fitted peaks that overlap, unless both are in doubt already.
fn pairs_to_try(fitted: Fit, doubts: [Doubt]) -> List<(Size, Size)> {
  var pairs = List<(Size, Size)>()
  for later, second in fitted.model.peaks {
    for earlier, first in fitted.model.peaks[..later] {
      if fitted.moves_peak(earlier)
          and fitted.moves_peak(later)
          and first.overlaps(second)
          and not [first, second].all(peak => doubts.any(doubt => doubt.is_about(peak))) {
        pairs.push((earlier, later))
      }
    }
  }

  pairs
}

// The largest of a peak's errors, as a share of its own size. A mix counts only by what it does to
// the others.
fn looseness(peak: Peak, errors: Errors) -> F64 {
  shares = [
    share(errors.center, peak.width.number),
    share(errors.width, peak.width.number),
    share(errors.height, peak.height()),
    share(errors.area, peak.area()),
  ]
  if shares.any(each_share => each_share.is_nan()) { return F64.infinity() }
  max(max(shares[0], shares[1]), max(shares[2], shares[3]))
}

fn share(error: F64, whole: F64) -> F64 {
  if error == 0.0 { 0.0 } else { error / whole.abs() }
}

// This judges the peak by its `plain` errors times `factors`.
fn doubt_about(
  fitted: Fit,
  current: Equations,
  index: Size,
  plain: Errors,
  factors: Widening,
) -> Doubt? {
  peak = fitted.model.peaks[index]
  together = looseness(peak, factors.widen(plain))
  if together <= confused_share { return none }

  // Other peaks are to blame if knowing them would halve the error.
  alone = Spread.new(
    fitted,
    current,
    at => equations.moves_baseline(at) or equations.moves_peak(at, peak, index),
  )
  if together > 2.0 * looseness(peak, factors.widen(alone.errors(fitted, index))) {
    if most_alike(fitted, index, peak.place(), at => at.place()) is some(other) {
      return inseparable(peak, other)
    }
  }

  if together <= loose_share { return none }

  // A fit may also give all of a pair to one peak. The other is then left as a ripple on its side,
  // or wanders off from where the user put it, which may have been after the first was fitted.
  other = host(fitted, index, peak.place(), at => at.place())
    else host(fitted, index, peak.origin(), at => at.origin())
    else host(fitted, index, peak.origin(), at => at.place())
  if other is some(found) { inseparable(peak, found) } else { :loose(peak.number) }
}

fn inseparable(first: Peak, second: Peak) -> Doubt {
  :inseparable(min(first.number, second.number), max(first.number, second.number))
}

// The peak that this one is most like at `own`, if its center is within a width of that one's.
fn host(fitted: Fit, index: Size, own: Place, place_of: fn(Peak) -> Place) -> Peak? {
  other = try most_alike(fitted, index, own, place_of)
  distance = (own.center - place_of(other).center).abs()
  if distance < place_of(other).width { other } else { none }
}

fn most_alike(fitted: Fit, index: Size, own: Place, place_of: fn(Peak) -> Place) -> Peak? {
  var others = List<Peak>()
  for other_index, other in fitted.model.peaks {
    if other_index != index and fitted.moves_peak(other_index) { others.push(other) }
  }

  others.min_by(other => unlikeness(own, place_of(other)))
}

// This is 0 for peaks of the same center and width. It grows as their curves overlap less.
fn unlikeness(first: Place, second: Place) -> F64 {
  (a, b) = (first.width, second.width)
  distance = (first.center - second.center) / a.hypot(b)
  distance * distance + ((a / b + b / a) / 2.0).ln() / 5.0
}

// How far some of the free values could move together without spoiling the fit, while the rest are
// held still.
type Spread { positions: List<Size>, matrix: Symmetric, factored: Factored?, noise: F64 }

fn Spread.new(fitted: Fit, current: Equations, may_move: fn(Size) -> Bool) -> Spread {
  var rows = List<Size>()
  for row, at in fitted.free {
    if may_move(at) { rows.push(row) }
  }

  matrix = current.matrix.only(rows)
  Spread {
    positions: rows.map(row => fitted.free[row]),
    factored: matrix.factor(equations.steadied),
    matrix,
    noise: max(fitted.noise_variance(current).sqrt(), fit.least_noise),
  }
}

fn Spread.errors(self, fitted: Fit, index: Size) -> Errors {
  peak = fitted.model.peaks[index]
  width = peak.width.number
  unit = fitted.units.y

  // Whichever of the height and the area isn't stored depends on the width and the mix too.
  relative_height = peak.height() / unit
  (height_by_width, area_by_width) = match peak.measure {
    :height => (0.0, relative_height)
    :area => (-relative_height, 0.0)
  }

  growth = peak.area_growth()
  Errors {
    center: width * @error(peak, index, [(:center, 1.0)]),
    width: width * @error(peak, index, [(:width, 1.0)]),
    height: unit * @error(peak, index, [
      (:size, 1.0),
      (:width, height_by_width),
      (:mix, growth * height_by_width),
    ]),
    area: unit * width * peak.unit_area() * @error(peak, index, [
      (:size, 1.0),
      (:width, area_by_width),
      (:mix, growth * area_by_width),
    ]),
    mix: @error(peak, index, [(:mix, 1.0)]),
  }
}

// The standard error of a weighted sum of one peak's numbers in a change.
fn Spread.error(self, peak: Peak, index: Size, weights: [(Slot, F64)]) -> F64 {
  factored = @factored else return F64.infinity()
  var direction = List.filled(@positions.size, 0.0), variance_alone = 0.0
  for (slot, weight) in weights {
    row = @positions.find(equations.position(peak, index, slot)) else continue
    if weight == 0.0 { continue }
    if @matrix.at(row, row) == 0.0 { return F64.infinity() }
    direction[row] = weight
    variance_alone += weight * weight / @matrix.at(row, row)
  }

  variance = factored.inverse_form(direction)
  if variance > singular_inflation * variance_alone {
    F64.infinity()
  } else {
    @noise * variance.sqrt()
  }
}
