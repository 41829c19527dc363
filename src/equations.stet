// The least-squares equations for a small change to a model.
//
// A change has three numbers for the baseline, and then four for each peak. They have no units, so
// that the same arithmetic suits any spectrum: a change of 1 moves a center by a width, multiplies
// a width by e, raises a height or the baseline by the magnitude of the measurements, or takes a
// mix from 0 to 1.
import ./bounded
import ./locks
import ./matrix { Symmetric }
import ./model { Baseline, Model, Peak }
import ./spectrum { Point, Range }

// The order of a peak's four numbers.
pub type Slot = center | width | size | mix

// Where a peak's number is in a change.
pub fn position(peak: Size, slot: Slot) -> Size { 3 + 4 * peak + Int(slot) }

// Which peak the number at this position belongs to, or none if it's the baseline's.
pub fn peak_at(at: Size) -> Size? {
  if at < 3 { none } else { (at - 3) / 4 }
}

// A peak takes part in a fit if it started out in the range, wherever fits have taken it since.
pub fn takes_part(peak: Peak, range: Range) -> Bool { peak.origin().reaches(range) }

// The positions of the values that a fit over this range may change.
pub fn free_positions(start: Model, range: Range) -> List<Size> {
  var free = List<Size>()
  for index, value in [start.baseline.level, start.baseline.slope, start.baseline.bend] {
    if not value.is_locked { free.push(index) }
  }

  for index, peak in start.peaks {
    if not takes_part(peak, range) { continue }
    if not peak.center.is_locked { free.push(position(index, :center)) }
    if not peak.width.is_locked { free.push(position(index, :width)) }
    if not peak.size.is_locked { free.push(position(index, :size)) }
    if peak.shape is :mixed and not peak.mix.is_locked { free.push(position(index, :mix)) }
  }

  free
}

// How far a change may go at each of the free positions.
pub fn limits(start: Model, free: [Size]) -> List<Range> {
  var ranges = no_change(start).map(_ => bounded.unlimited)
  for index, peak in start.peaks {
    ranges[position(index, :mix)] = Range { low: -peak.mix.number, high: 1.0 - peak.mix.number }
  }

  free.map(at => ranges[at])
}

pub data Units { x: F64, y: F64 }

// What a change of 1 adds to the peak's height or area.
pub fn Units.of_size(self, peak: Peak) -> F64 {
  match peak.measure {
    :height => @y
    :area => @y * peak.width.number * peak.unit_area()
  }
}

pub fn changed(start: Model, change: [F64], units: Units) -> Model {
  claim locks.all_kept(start, result)
  claim every index in 0..start.peaks.size {
    identical(result.peaks[index].origin(), start.peaks[index].origin())
  }

  Model {
    baseline: changed_baseline(start.baseline, change, units),
    peaks: List.filled_by(
      start.peaks.size,
      index => changed_peak(start.peaks[index], index, change, units),
    ),
  }
}

fn changed_baseline(line: Baseline, change: [F64], units: Units) -> Baseline {
  Baseline {
    pivot: line.pivot,
    level: line.level.unless_locked(line.level.number + change[0] * units.y),
    slope: line.slope.unless_locked(line.slope.number + change[1] * units.y / units.x),
    bend: line.bend.unless_locked(line.bend.number + change[2] * units.y / units.x / units.x),
  }
}

fn changed_peak(peak: Peak, index: Size, change: [F64], units: Units) -> Peak {
  (shift, stretch) = (change[position(index, :center)], change[position(index, :width)])
  growth = change[position(index, :size)] * units.of_size(peak)
  var next = peak
  next.size = peak.size.unless_locked(peak.size.number + growth)
  next.mix = peak.mix.unless_locked(model.moved_mix(peak.mix.number, change[position(index, :mix)]))
  if shift != 0.0 or stretch != 0.0 {
    next.center = peak.center.unless_locked(peak.center.number + shift * peak.width.number)
    next.width = peak.width.unless_locked(peak.width.number * stretch.exp())
    next.moved_from = peak.origin()
  }

  next
}

// Fills `slopes` with how fast the curve at x rises with each number of a change, in units of y.
fn find_slopes(current: Model, x: F64, units: Units, edit slopes: [F64]) {
  along = (x - current.baseline.pivot) / units.x
  slopes[0] = 1.0
  slopes[1] = along
  slopes[2] = along * along
  for index, peak in current.peaks {
    offset = (x - peak.center.number) / peak.width.number
    height = peak.height() / units.y
    profile = peak.profile(offset)
    by_center = -height * profile.by_offset

    // A peak that keeps its area gets lower as it gets wider, or more Lorentzian.
    lowering = if peak.measure is :area { height * profile.value } else { 0.0 }
    slopes[position(index, :center)] = by_center
    slopes[position(index, :width)] = by_center * offset - lowering
    slopes[position(index, :size)] = profile.value
    slopes[position(index, :mix)] = height * profile.by_mix - lowering * peak.area_growth()
  }
}

// If the curve were linear in its values, the best change would solve matrix * change = pull. Both
// have a row for each free position.
pub data Equations {
  matrix: Symmetric,
  pull: List<F64>,
  // The sum of the squared residuals, in units of y.
  squares: F64,
}

pub fn Equations.new(current: Model, points: [Point], free: [Size], units: Units) -> Equations {
  var matrix = Symmetric.zero(free.size), pull = List.filled(free.size, 0.0), squares = 0.0
  var slopes = no_change(current), free_slopes = List.filled(free.size, 0.0)
  for point in points {
    scale = point.weight.sqrt()
    residual = scale * current.residual(point) / units.y
    find_slopes(current, point.x, units, edit slopes)
    for row, at in free {
      free_slopes[row] = scale * slopes[at]
      pull[row] += free_slopes[row] * residual
    }

    matrix.add_products(free_slopes)
    squares += residual * residual
  }

  Equations { matrix, pull, squares }
}

pub fn no_change(current: Model) -> List<F64> { List.filled(3 + 4 * current.peaks.size, 0.0) }

// A cell for the matrix's diagonal that's just enough larger to outweigh rounding, so that the
// matrix can be factored even if two values do the same thing to the curve, or one does nothing.
pub fn steadied(cell: F64) -> F64 { cell * (1.0 + 1e-11) + 1e-200 }
