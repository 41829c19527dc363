import ./fit { Fit }
import ./helpers { finish, lumpy_band, measure, on_flat_baseline, sample }
import ./spectrum

fn around(x: F64) -> Range { Range { low: x - 5.0, high: x + 5.0 } }

fn bare_sample() -> Model { Model { baseline: baseline(sample().points, 1500.0) } }

test "the baseline is near the sample's true one, in spite of a spike at the end" {
  var points = sample().points
  points[2000].y = 1e6
  line = baseline(points, 1500.0)
  expect line.level.number.is_near(12.0, 0.5) and line.slope.number.is_near(0.008, 0.001)
}

test "a peak is about the size of what's under the cursor, even a dip or a spike" {
  found = peak(sample(), bare_sample(), :lorentzian, around(1183.0), 80.0)
  expect found.center.number.is_near(1180.0, 2.0) and found.width.number.is_near(18.0, 4.0)
  expect found.height().is_near(55.0, 3.0)

  spike = peak(sample(), bare_sample(), :gaussian, around(1903.0), 80.0)
  expect spike.center.number == 1900.0 and spike.width.number == 1.0

  dip = measure(on_flat_baseline([Peak.new(1, :gaussian, 40.0, 10.0, -8.0)]), 0.0)
  expect peak(dip, on_flat_baseline([]), :gaussian, around(40.0), 80.0).height() == -8.0
}

test "a peak that's barely above the noise is still found" {
  measured =
    measure(on_flat_baseline([Peak.new(1, :gaussian, 40.0, 12.0, 3.0)]), 1.0, u64(each(0..20)))
  start = on_flat_baseline([
    peak(measured, on_flat_baseline([]), :gaussian, Range { low: 40.0, high: 41.0 }, 8.0),
  ])
  expect start.peaks[0].width.number > 2.0

  var running = Fit.new(measured, measured.extent, start)
  expect finish(edit running) == :settled and running.model.peaks[0].width.number.is_near(12.0, 4.0)
}

test "a flat spectrum still gets a peak with a width" {
  flat = spectrum.parse("0 1\n0 1\n5 1")
  found = peak(flat, on_flat_baseline([]), :gaussian, around(each(-9.0, 0.0, 99.0)), 2.0)
  expect found.width.number == 2.0 and found.height() == 0.0
}

test "a new peak takes the lowest number that's free" {
  current = on_flat_baseline([1, 3].map(number => Peak.new(number, :gaussian, 1.0, 1.0, 1.0))[..])
  expect unused_number(current) == 2
}

test "peaks dropped on the lumpy band, in any order and a bit off, lead to the truth" {
  drops = [(Shape.gaussian, 1440.0), (Shape.gaussian, 1492.0), (Shape.lorentzian, 1541.0)]
  order = each([0, 1, 2], [1, 0, 2], [1, 2, 0], [2, 1, 0])
  (miss, widest) = (each(-10.0, 0.0, 10.0), each(20.0, 83.0))
  measured = sample()
  var start = bare_sample()
  for index in order {
    start.peaks.push(peak(measured, start, drops[index].0, around(drops[index].1 + miss), widest))
  }

  var running = Fit.new(measured, lumpy_band, start)
  expect finish(edit running) == :settled
  for place, index in order {
    expect running.model.peaks[place].center.number.is_near(drops[index].1, 0.2)
  }
}
