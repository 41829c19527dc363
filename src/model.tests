test "a peak has its height at its center, and half of that half a width away" {
  peak = Peak.new(1, each(Shape.all), 10.0, 4.0, 6.0)
  expect peak.at(10.0) == 6.0
  expect peak.at(8.0).is_near(3.0, 1e-12) and peak.at(12.0).is_near(3.0, 1e-12)
}

test "a whole width away, a Gaussian is down to a 16th and a Lorentzian to a fifth" {
  expect Peak.new(1, :gaussian, 0.0, 3.0, 80.0).at(3.0).is_near(5.0, 1e-12)
  expect Peak.new(1, :lorentzian, 0.0, 3.0, 80.0).at(3.0).is_near(16.0, 1e-12)
}

test "a Mixed peak is its mix of a Lorentzian, and the rest of a Gaussian" {
  (mix, x) = (each(0.0, 0.3, 1.0), each(-40.0, 0.7, 3.0))
  (core, wings) = (Peak.new(1, :gaussian, 0.0, 3.0, 80.0), Peak.new(1, :lorentzian, 0.0, 3.0, 80.0))
  peak = Peak { ..core, shape: :mixed, mix: Value { number: mix } }
  expect peak.at(x).is_near(mix * wings.at(x) + (1.0 - mix) * core.at(x), 1e-12)
  expect peak.area().is_near(mix * wings.area() + (1.0 - mix) * core.area(), 1e-12)
}

test "a peak's area is what's under its curve" {
  peak = Peak { ..Peak.new(1, each(Shape.all), 0.0, 2.0, 3.0), measure: each(Measure.all) }
  var total = 0.0
  for step in -100_000..100_000 { total += peak.at(F64(step) * 0.2) * 0.2 }
  expect total.is_near(peak.area(), 1e-3)
  expect peak.at(0.0) == peak.height()
}

test "the curve is the baseline plus the peaks" {
  baseline = Baseline { ..Baseline.straight(10.0, 1.0, 0.5), bend: Value { number: 0.25 } }
  peaks = [Peak.new(1, :lorentzian, 12.0, 1.0, 7.0), Peak.new(2, :lorentzian, 11.0, 2.0, -4.0)]
  expect Model { baseline, peaks: copy peaks[..] }.at(12.0) == 1.0 + 1.0 + 1.0 + 7.0 - 2.0
}

test "the misfit is the root mean square residual, in any units" {
  unit = each(1.0, 1e-200, 1e99)
  flat = Model { baseline: Baseline.straight(0.0, unit, 0.0) }
  points = [Point { x: 0.0, y: 2.0 * unit }, Point { x: 1.0, y: -6.0 * unit }]
  expect (flat.misfit(points) / unit).is_near(5.0, 1e-12)
}
