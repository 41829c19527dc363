// Rough first values for a baseline and for a peak, read off the measurements.
import math
import ./model { Baseline, Model, Peak, Shape }
import ./spectrum { Point, Range, Spectrum }

// A peak's outline can be read off the measurements if it's this many times the noise.
const clear_of_noise = 12.0

// A line through both ends of the points. It uses medians, so a spike at an end doesn't tilt it.
pub fn baseline(points: [Point], pivot: F64) -> Baseline {
  require not points.is_empty()

  count = points.size.ceil_div(20)
  (left, right) = (median(points.first_items(count)), median(points.last_items(count)))
  slope = if right.x > left.x { (right.y - left.y) / (right.x - left.x) } else { 0.0 }
  Baseline.straight(pivot, left.y + slope * (pivot - left.x), slope)
}

fn median(points: [Point]) -> Point {
  middle = points.size / 2
  Point { x: points[middle].x, y: points.map(point => point.y).sorted_by(y => y)[middle] }
}

// The index of the measurement that's nearest to x.
pub fn nearest(measured: Spectrum, x: F64) -> Size {
  points = measured.points
  after = points.partition_point(point => point.x < x)
  if after == 0 { return 0 }
  if after == points.size or x - points[after - 1].x < points[after].x - x {
    after - 1
  } else {
    after
  }
}

// A peak for what the model leaves unexplained in `spot`, which is the cursor's column. It's no
// wider than `widest`, so that the first peak in a lumpy band leaves room for the others.
pub fn peak(measured: Spectrum, current: Model, shape: Shape, spot: Range, widest: F64) -> Peak {
  points = measured.points
  var top = nearest(measured, spot.middle())
  for index, point in points {
    if spot.has(point.x) and current.residual(point).abs() > current.residual(points[top]).abs() {
      top = index
    }
  }

  number = unused_number(current)
  (left_over, signal) =
    (current.residual(points[top]), points[top].y - current.baseline.at(points[top].x))

  // Where other peaks already cover the spot, a dip would be a poor start, so it takes a share.
  if left_over / signal < 0.25 {
    return Peak.new(number, shape, spot.middle(), widest / 2.0, signal / 4.0)
  }

  // The highest point of a weak peak is mostly noise, and a peak shaped on it would fit only that.
  if left_over.abs() < clear_of_noise * noise_near(points, current, top) {
    under = measured.within(spot) + [points[nearest(measured, spot.middle())]]
    average = math.sum(under.map(point => current.residual(point))) / F64(under.size)
    return Peak.new(number, shape, spot.middle(), widest / 2.0, average)
  }

  width = min(2.0 * half_width(points, current, top), widest)
  Peak.new(number, shape, points[top].x.clamp(spot.low, spot.high), width, left_over)
}

// The median jump from one residual to the next, which is about the noise's standard deviation.
fn noise_near(points: [Point], current: Model, index: Size) -> F64 {
  var jumps = List<F64>()
  for at in max(index - 100, 1)..min(index + 100, points.size) {
    jumps.push((current.residual(points[at]) - current.residual(points[at - 1])).abs())
  }

  jumps.sorted_by(jump => jump)[jumps.size / 2]
}

// How far it is to the nearest point whose residual is under half of the top's, or else infinity.
fn half_width(points: [Point], current: Model, top: Size) -> F64 {
  (center, height) = (points[top].x, current.residual(points[top]))
  var distance = F64.infinity()
  for point in points {
    away = (point.x - center).abs()
    if 0.0 < away < distance and current.residual(point) / height < 0.5 { distance = away }
  }

  distance
}

fn unused_number(current: Model) -> Int {
  var number = 1
  while current.peaks.any(other => other.number == number) { number += 1 }
  number
}
