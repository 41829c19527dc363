import ./helpers { with_shared }
import ./model { Measure, Shape, Value }

const units = Units { x: 20.0, y: 7.0 }

fn two_peaks(shape: Shape, measure: Measure) -> Model {
  Model {
    baseline: Baseline { ..Baseline.straight(4.0, 1.0, 0.2), bend: Value { number: 0.01 } },
    peaks: [
      Peak { ..Peak.new(1, shape, 3.0, 2.0, 5.0), measure },
      Peak.new(2, :lorentzian, 9.0, 4.0, -2.0),
    ],
  }
}

test "each slope is what a small change does to the curve" {
  var start = two_peaks(each(Shape.all), each(Measure.all))
  shares_mixes = start.peaks[0].shape is :mixed and each(false, true)
  if shares_mixes { start.peaks[1].shape = :mixed }
  start = with_shared(start, each(false, true), shares_mixes)
  x = each(-30.0, 2.2, 3.0, 8.0)
  var slopes = no_change(start)
  curve = find_slopes(start, x, units, edit slopes)
  expect curve == start.at(x)
  for at, slope in slopes {
    var change = no_change(start)
    change[at] = 1e-7
    rise = changed(start, change, units).at(x) - start.at(x)
    expect (rise / units.y / 1e-7).is_near(slope, 1e-5)
  }
}

test "locked values, and peaks outside the range, aren't free" {
  var start = two_peaks(:gaussian, :height)
  start.baseline.slope.is_locked = true
  start.peaks[0].width.is_locked = true
  expect free_positions(start, Range { low: 0.0, high: 6.9 }) == [0, 2, 5, 7]
  expect free_positions(start, Range { low: 0.0, high: 7.0 }) == [0, 2, 5, 7, 9, 10, 11]
  expect free_positions(start, Range { low: 4.1, high: 20.0 }) == [0, 2, 9, 10, 11]
}

test "a shared value is free once, unless a peak outside the range holds it" {
  var start = two_peaks(:mixed, :height)
  start.peaks[1].shape = :mixed
  start = with_shared(start, true, true)
  (neither, first, both) =
    (Range { low: 0.0, high: 1.0 }, Range { low: 0.0, high: 5.0 }, Range { low: 0.0, high: 9.0 })
  expect free_positions(start, both).size == 3 + 2 + 2 * 2 and held(start, both).is_empty()
  expect free_positions(start, first).size == 3 + 2 and held(start, first) == [:width, :mix]
  expect free_positions(start, neither).size == 3 and held(start, neither).is_empty()

  for edit peak in start.peaks { peak.width.is_locked = true }
  expect held(start, first) == [:mix]
}

test "the equations for a straight line are the textbook's" {
  flat = Model { baseline: Baseline.straight(0.0, 0.0, 0.0) }
  points = [Point { x: 1.0, y: 2.0 }, Point { x: 3.0, y: 5.0 }]
  found = Equations.new(flat, points, [0, 1], Units { x: 1.0, y: 1.0 })
  expect (found.matrix.at(0, 0), found.matrix.at(0, 1), found.matrix.at(1, 1)) == (2.0, 4.0, 10.0)
  expect found.pull == [7.0, 17.0] and found.squares == 29.0
}

test "a point of weight 4 counts as four measurements" {
  start = two_peaks(:gaussian, :height)
  (first, second) = (Point { x: 2.0, y: 4.0 }, Point { x: 8.0, y: 1.0 })
  weighted = [Point { ..first, weight: 4.0 }, second]
  repeated = [first, first, first, first, second]
  expect start.misfit(weighted).is_near(start.misfit(repeated), 1e-12)

  (ours, theirs) =
    (Equations.new(start, weighted, [0, 5], units), Equations.new(start, repeated, [0, 5], units))
  expect ours.squares.is_near(theirs.squares, 1e-12) and ours.pull[1].is_near(theirs.pull[1], 1e-12)
  expect ours.matrix.at(0, 1).is_near(theirs.matrix.at(0, 1), 1e-12)
}
