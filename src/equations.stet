// The least-squares equations for a small change to a model.
//
// A change has three numbers for the baseline, one for the shared width, one for the shared mix,
// and then four for each peak. They have no units, so that the same arithmetic suits any spectrum:
// a change of 1 moves a center by a width, multiplies a width by e, raises a height or the baseline
// by the magnitude of the measurements, or takes a mix from 0 to 1.
import ./bounded
import ./locks
import ./matrix { Symmetric }
import ./model { Baseline, Model, Peak, Value }
import ./sharing { Sharable }
import ./soundness
import ./spectrum { Point, Range }

const shared_width = 3
const shared_mix = 4
const first_peak = 5

// The order of a peak's four numbers.
pub type Slot = center | width | size | mix

fn value_in(peak: Peak, slot: Slot) -> Value {
  match slot {
    :center => peak.center
    :width => peak.width
    :size => peak.size
    :mix => peak.mix
  }
}

// Where a change has the number for a value of the peak at this index.
pub fn position(peak: Peak, index: Size, slot: Slot) -> Size {
  match slot {
    :width if peak.width.is_shared => shared_width
    :mix if peak.mix.is_shared => shared_mix
    else => first_peak + 4 * index + Int(slot)
  }
}

pub fn moves_baseline(at: Size) -> Bool { at < shared_width }

pub fn moves_peak(at: Size, peak: Peak, index: Size) -> Bool {
  Slot.all.any(slot => position(peak, index, slot) == at)
}

// A peak takes part in a fit if it started out in the range, wherever fits have taken it since.
pub fn takes_part(peak: Peak, range: Range) -> Bool { peak.origin().reaches(range) }

// The shared values that a fit has to hold, though they aren't locked, since changing them would
// move a peak outside the range.
pub fn held(start: Model, range: Range) -> List<Sharable> {
  Sharable.all.filter(sharable => {
    sharers = sharable.sharers(start.peaks).map(index => start.peaks[index])
    sharers.any(peak => takes_part(peak, range) and not sharable.value_in(peak).is_locked)
      and not sharers.all(peak => takes_part(peak, range))
  })
}

fn shared_position(sharable: Sharable) -> Size {
  match sharable {
    :width => shared_width
    :mix => shared_mix
  }
}

// The positions of the values that a fit over this range may change.
pub fn free_positions(start: Model, range: Range) -> List<Size> {
  var free = List<Size>()
  for index, value in [start.baseline.level, start.baseline.slope, start.baseline.bend] {
    if not value.is_locked { free.push(index) }
  }

  held_positions = held(start, range).map(sharable => shared_position(sharable))
  for index, peak in start.peaks {
    if not takes_part(peak, range) { continue }
    for slot in Slot.all {
      at = position(peak, index, slot)
      if value_in(peak, slot).is_locked or held_positions.has(at) { continue }
      if slot is not :mix or peak.shape is :mixed { free.push_unique(at) }
    }
  }

  free
}

// How far a change may go at each of the free positions.
pub fn limits(start: Model, free: [Size]) -> List<Range> {
  var ranges = no_change(start).map(_ => bounded.unlimited)
  for index, peak in start.peaks {
    ranges[position(peak, index, :mix)] = Range {
      low: -peak.mix.number,
      high: 1.0 - peak.mix.number,
    }
  }

  free.map(at => ranges[at])
}

pub data Units { x: F64, y: F64 }

// What a change of 1 adds to the peak's height or area.
pub fn Units.of_size(self, peak: Peak) -> F64 {
  match peak.measure {
    :height => @y
    :area => @y * peak.width.number * peak.unit_area()
  }
}

pub fn changed(start: Model, change: [F64], units: Units) -> Model {
  claim locks.all_kept(start, result)
  claim soundness.kept(start, result)
  claim every index in 0..start.peaks.size {
    identical(result.peaks[index].origin(), start.peaks[index].origin())
  }

  Model {
    baseline: changed_baseline(start.baseline, change, units),
    peaks: List.filled_by(
      start.peaks.size,
      index => changed_peak(start.peaks[index], index, change, units),
    ),
  }
}

fn changed_baseline(line: Baseline, change: [F64], units: Units) -> Baseline {
  Baseline {
    pivot: line.pivot,
    level: line.level.unless_locked(line.level.number + change[0] * units.y),
    slope: line.slope.unless_locked(line.slope.number + change[1] * units.y / units.x),
    bend: line.bend.unless_locked(line.bend.number + change[2] * units.y / units.x / units.x),
  }
}

fn changed_peak(peak: Peak, index: Size, change: [F64], units: Units) -> Peak {
  (shift, stretch) = (change[position(peak, index, :center)], change[position(peak, index, :width)])
  growth = change[position(peak, index, :size)] * units.of_size(peak)
  var next = peak
  next.size = peak.size.unless_locked(peak.size.number + growth)
  next.mix =
    peak.mix.unless_locked(model.moved_mix(peak.mix.number, change[position(peak, index, :mix)]))
  if shift != 0.0 {
    next.center = peak.center.unless_locked(peak.center.number + shift * peak.width.number)
  }

  if stretch != 0.0 {
    next.width = peak.width.unless_locked(peak.width.number * stretch.exp())
  }

  if shift != 0.0 or stretch != 0.0 { next.moved_from = peak.origin() }
  next
}

// Fills `slopes` with how fast the curve at x rises with each number of a change, in units of y.
// Returns the curve itself at x, so that the peaks needn't be worked out twice.
fn find_slopes(current: Model, x: F64, units: Units, edit slopes: [F64]) -> F64 {
  along = (x - current.baseline.pivot) / units.x
  slopes[0] = 1.0
  slopes[1] = along
  slopes[2] = along * along
  var curve = current.baseline.at(x), by_shared_width = 0.0, by_shared_mix = 0.0
  for index, peak in current.peaks {
    offset = (x - peak.center.number) / peak.width.number
    height = peak.height() / units.y
    profile = peak.profile(offset)
    curve += peak.height() * profile.value
    by_center = -height * profile.by_offset

    // A peak that keeps its area gets lower as it gets wider, or more Lorentzian.
    lowering = if peak.measure is :area { height * profile.value } else { 0.0 }
    by_width = by_center * offset - lowering
    by_mix = height * profile.by_mix - lowering * peak.area_growth()
    slopes[position(peak, index, :center)] = by_center
    slopes[position(peak, index, :width)] = by_width
    slopes[position(peak, index, :size)] = profile.value
    slopes[position(peak, index, :mix)] = by_mix
    if peak.width.is_shared { by_shared_width += by_width }
    if peak.mix.is_shared { by_shared_mix += by_mix }
  }

  (slopes[shared_width], slopes[shared_mix]) = (by_shared_width, by_shared_mix)
  curve
}

// If the curve were linear in its values, the best change would solve matrix * change = pull. Both
// have a row for each free position.
pub data Equations {
  matrix: Symmetric,
  pull: List<F64>,
  // The sum of the squared residuals, in units of y.
  squares: F64,
}

pub fn Equations.new(current: Model, points: [Point], free: [Size], units: Units) -> Equations {
  var matrix = Symmetric.zero(free.size), pull = List.filled(free.size, 0.0), squares = 0.0
  var slopes = no_change(current), free_slopes = List.filled(free.size, 0.0)
  for point in points {
    scale = point.weight.sqrt()
    curve = find_slopes(current, point.x, units, edit slopes)
    residual = scale * (point.y - curve) / units.y
    for row, at in free {
      free_slopes[row] = scale * slopes[at]
      pull[row] += free_slopes[row] * residual
    }

    matrix.add_products(free_slopes)
    squares += residual * residual
  }

  Equations { matrix, pull, squares }
}

pub fn no_change(current: Model) -> List<F64> {
  List.filled(first_peak + 4 * current.peaks.size, 0.0)
}

// A cell for the matrix's diagonal that's just enough larger to outweigh rounding, so that the
// matrix can be factored even if two values do the same thing to the curve, or one does nothing.
pub fn steadied(cell: F64) -> F64 { cell * (1.0 + 1e-11) + 1e-200 }
