// The curve that's fitted: a baseline, with peaks on top of it.
import math { pi }
import ./spectrum { Point, Range }

const ln_2 = 0.6931471805599453

// Further than this many widths from its center, a Gaussian is under 1e-76 of its height.
const gaussian_reach = 8.0

// The areas of peaks whose height and width are 1.
const gaussian_area = (pi / (4.0 * ln_2)).sqrt()
const lorentzian_area = pi / 2.0

const mix_rounding = 1e-12

// Only widths and mixes are shared. Each peak has its own copy of a shared value, lock and all.
pub data Value { number: F64, is_locked: Bool = false, is_shared: Bool = false }

pub fn Value.unless_locked(self, number: F64) -> Value {
  if @is_locked { self } else { Value { ..self, number } }
}

pub table Shape | title: Str {
  gaussian      | "Gaussian"
  lorentzian    | "Lorentzian"
  mixed         | "Mixed"
}

// These are for a peak of height 1, at this many widths from its center.
fn gaussian(offset: F64) -> F64 {
  if offset.abs() > gaussian_reach { 0.0 } else { (-4.0 * ln_2 * offset * offset).exp() }
}

fn lorentzian(offset: F64) -> F64 { 1.0 / (1.0 + 4.0 * offset * offset) }

// Their derivatives, given the `value` that they have at this offset.
fn gaussian_slope(offset: F64, value: F64) -> F64 { -8.0 * ln_2 * offset * value }
fn lorentzian_slope(offset: F64, value: F64) -> F64 { -8.0 * offset * value * value }

pub const even_mix = Value { number: 0.5 }

// Adds to a mix, but stops at 0 and 1. If only rounding would keep it from one, it lands there.
pub fn moved_mix(mix: F64, by: F64) -> F64 {
  claim if 0.0 <= mix <= 1.0 { 0.0 <= result <= 1.0 }

  if by == 0.0 { return mix }
  moved = mix + by
  if moved > 1.0 - mix_rounding { 1.0 } else if moved >= mix_rounding { moved } else { 0.0 }
}

// A peak stores whichever of its height and its area was locked, so that the locked one is never
// worked out from other values, with the rounding that would bring.
pub type Measure = height | area

// Where a peak is on the x axis.
pub data Place { center: F64, width: F64 }

// Whether the peak's upper half reaches into the range.
pub fn Place.reaches(self, range: Range) -> Bool {
  half = @width / 2.0
  @center + half >= range.low and @center - half <= range.high
}

// The values of a peak that the user sees.
pub type Quantity = center | width | height | area | mix

pub data Peak {
  // What the user knows it by. It stays the same when other peaks are deleted.
  number: Int,
  shape: Shape,
  center: Value,
  // The full width at half of the height.
  width: Value,
  size: Value,
  measure: Measure = :height,
  // The area that its height was worked out from, if rounding keeps the height from giving it back.
  // Only `with_size` sets it, and `area` ignores it once it no longer leads to the height.
  given_area: F64? = none,
  // How much of a Mixed peak's height is Lorentzian. Other shapes ignore it.
  mix: Value = even_mix,
  // Where it was before fits moved it, if they have.
  moved_from: Place? = none,
}

pub fn Peak.new(number: Int, shape: Shape, center: F64, width: F64, height: F64) -> Peak {
  Peak {
    number,
    shape,
    center: Value { number: center },
    width: Value { number: width },
    size: Value { number: height },
  }
}

pub fn Peak.place(self) -> Place { Place { center: @center.number, width: @width.number } }

// Where the user put it or left it. However many fits follow, they all judge it by this.
pub fn Peak.origin(self) -> Place { @moved_from else @place() }

// Makes its place its origin, unless it's outside the range. A peak that a fit took out of the
// range has to stay in the fit, or its doubtful values would be held as if they were exact.
pub fn Peak.start_afresh(edit self, range: Range) {
  if @place().reaches(range) { @moved_from = none }
}

// The peak once the range has changed.
pub fn Peak.carried_over(self, from: Range, to: Range) -> Peak {
  var next = self
  next.start_afresh(from)
  next.start_afresh(to)
  next
}

pub fn Peak.height(self) -> F64 {
  match @measure {
    :height => @size.number
    :area => @height_for(@size.number)
  }
}

fn Peak.height_for(self, area: F64) -> F64 { area / (@width.number * @unit_area()) }

// This is the whole area, including any part that's beyond the measurements.
pub fn Peak.area(self) -> F64 {
  match @measure {
    :height if @given_area is some(area) and @height_for(area) == @size.number => area
    :height => @size.number * @width.number * @unit_area()
    :area => @size.number
  }
}

// Gives it a height or an area. An area is stored only while it's locked, since otherwise widening
// a peak should keep its height.
pub fn Peak.with_size(self, measure: Measure, size: Value) -> Peak {
  asked = Peak { ..self, size, measure }
  if size.is_locked { return asked }
  var next = Peak {
    ..asked,
    size: Value { number: asked.height() },
    measure: :height,
    given_area: none,
  }

  // Turning an area into a height and back can change its last bit, so a typed 3650 that's then
  // locked could be saved as 3649.9999999999995. NOTES.md rules that out for a Mixed peak, and
  // allows it for the others. The formulas would let them keep the area too, but that would change
  // the last digits in the saved file, of the area and of every value that's fitted while it's
  // locked.
  if @shape is :mixed and next.area() != asked.area() { next.given_area = asked.area() }
  next
}

fn Peak.blend(self, of_gaussian: F64, of_lorentzian: F64) -> F64 {
  @mix.number * of_lorentzian + (1.0 - @mix.number) * of_gaussian
}

// The area that it would have if its height and width were 1.
pub fn Peak.unit_area(self) -> F64 {
  match @shape {
    :gaussian => gaussian_area
    :lorentzian => lorentzian_area
    :mixed => @blend(gaussian_area, lorentzian_area)
  }
}

// How fast `unit_area` grows with the mix, as a share of itself.
pub fn Peak.area_growth(self) -> F64 {
  if @shape is :mixed { (lorentzian_area - gaussian_area) / @unit_area() } else { 0.0 }
}

// The value of a peak of height 1, and how fast that rises with the offset and with the mix.
pub data Profile { value: F64, by_offset: F64, by_mix: F64 = 0.0 }

// `offset` is the distance from the center, in widths.
pub inline fn Peak.profile(self, offset: F64) -> Profile {
  match @shape {
    :gaussian => {
      value = gaussian(offset)
      Profile { value, by_offset: gaussian_slope(offset, value) }
    }
    :lorentzian => {
      value = lorentzian(offset)
      Profile { value, by_offset: lorentzian_slope(offset, value) }
    }
    :mixed => {
      (core, wings) = (gaussian(offset), lorentzian(offset))
      Profile {
        value: @blend(core, wings),
        by_offset: @blend(gaussian_slope(offset, core), lorentzian_slope(offset, wings)),
        by_mix: wings - core,
      }
    }
  }
}

pub inline fn Peak.at(self, x: F64) -> F64 {
  @height() * @profile((x - @center.number) / @width.number).value
}

pub fn Peak.overlaps(self, other: Peak) -> Bool {
  (@center.number - other.center.number).abs() < @width.number + other.width.number
}

// A parabola, whose level and slope are those at x = pivot.
pub data Baseline { pivot: F64, level: Value, slope: Value, bend: Value }

// Most baselines are straight, so the bend starts out locked at 0.
pub fn Baseline.straight(pivot: F64, level: F64, slope: F64) -> Baseline {
  Baseline {
    pivot,
    level: Value { number: level },
    slope: Value { number: slope },
    bend: Value { number: 0.0, is_locked: true },
  }
}

pub fn Baseline.at(self, x: F64) -> F64 {
  offset = x - @pivot
  @level.number + offset * (@slope.number + offset * @bend.number)
}

pub data Model { baseline: Baseline, peaks: List<Peak> = [] }

pub fn Model.at(self, x: F64) -> F64 {
  var total = @baseline.at(x)
  for peak in @peaks { total += peak.at(x) }
  total
}

pub fn Model.residual(self, point: Point) -> F64 { point.y - @at(point.x) }

// The size of the largest measurement, or 1 if they're all 0. Residuals are divided by it before
// they're squared, so that the units of y can't make the squares underflow.
pub fn magnitude(points: [Point]) -> F64 {
  var largest = 0.0
  for point in points { largest = max(largest, point.y.abs()) }
  if largest > 0.0 { largest } else { 1.0 }
}

// The root mean square of the residuals, which is what a fit makes smaller.
pub fn Model.misfit(self, points: [Point]) -> F64 {
  unit = magnitude(points)
  var squares = 0.0, count = 0.0
  for point in points {
    residual = @residual(point) / unit
    squares += point.weight * residual * residual
    count += point.weight
  }

  unit * (squares / count).sqrt()
}
