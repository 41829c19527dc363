import ./desks { Desk, guess_at_line, small_screen }
import ./helpers {
  Grid, finish, lone_line, lumpy_band, measure, mixed, on_flat_baseline, on_level, rough_band,
  sample, scan, with_area_locked, wobble,
}
import ./model { Baseline, Peak, Shape, Value }
import ./readback { Table, cell, figures, number, remarks }
import ./saving

const one_peak = on_flat_baseline([Peak.new(1, :gaussian, 40.0, 10.0, 8.0)])
const near_it = on_flat_baseline([Peak.new(1, :gaussian, 44.0, 6.0, 5.0)])

test "the sample's lumpy band is untangled from a poor guess" {
  var running = Fit.new(sample(), lumpy_band, rough_band())
  expect running.points.size == 661
  expect finish(edit running) == :settled and running.misfit.is_near(0.8, 0.05)

  // These are from the sample's heading.
  for index, (center, width, area) in [
    (1440.0, 46.0, 3035.9),
    (1492.0, 40.0, 4257.9),
    (1541.0, 30.0, 2261.9),
  ] {
    peak = running.model.peaks[index]
    expect peak.center.number.is_near(center, 0.2) and peak.width.number.is_near(width, 0.5)
    expect peak.area().is_near(area, area / 50.0)
  }
}

test "without noise, the true values are found, for a dip too" {
  shape = each(Shape.all)
  height = each(8.0, -8.0)
  measured = measure(on_flat_baseline([Peak.new(1, shape, 40.0, 10.0, height)]), 0.0)
  var running = Fit.new(measured, measured.extent, on_flat_baseline([
    Peak.new(1, shape, 44.0, 6.0, height / 2.0),
  ]))
  expect finish(edit running) == :settled
  peak = running.model.peaks[0]
  expect peak.center.number.is_near(40.0, 1e-9) and peak.width.number.is_near(10.0, 1e-9)
  expect peak.height().is_near(height, 1e-9)
}

test "a bend that's unlocked is fitted, and saved with the level at the middle of the range"
    with saving {
  points = lone_line().points
    .map(point => Point { ..point, y: point.y + 0.001 * (point.x - 200.0).powi(2) })
  var desk = Desk.new(Spectrum.new(points), small_screen)
  expect desk.fit_and_save("vvk{guess_at_line}") == "settled" and remarks() == ""
  baseline = Table.baseline.saved()[0]
  expect cell(baseline, "baseline_at") == "200" and cell(baseline, "locked") == ""
  expect number(cell(baseline, "level")).to_fixed(2) == "10.00"
  expect number(cell(baseline, "bend")).to_fixed(6) == "0.001000"
  expect figures("area", 0)[0].starts_with("1065 ±") and figures("area", 1)[0].ends_with(" ±3.9")
}

test "the units don't matter" {
  (x_unit, y_unit) = (each(1e-30, 1.0, 1e30), each(1e-200, 1.0, 1e90))
  points =
    measure(one_peak, 0.1).points.map(point => Point { x: point.x * x_unit, y: point.y * y_unit })
  measured = Spectrum.new(points)
  start = Model {
    baseline: Baseline.straight(50.0 * x_unit, 0.0, 0.0),
    peaks: [Peak.new(1, :gaussian, 44.0 * x_unit, 6.0 * x_unit, 5.0 * y_unit)],
  }

  var running = Fit.new(measured, measured.extent, start)
  expect finish(edit running) == :settled
  expect (running.model.peaks[0].center.number / x_unit).is_near(40.0, 0.1)
}

test "measurements outside the range have no effect" {
  clean = measure(one_peak, 0.1)
  range = Range { low: 20.0, high: 60.0 }
  spoiled = Spectrum.new(clean.points.map(point => if range.has(point.x) {
    point
  } else {
    Point { ..point, y: 1e6 }
  }))

  var first = Fit.new(clean, range, near_it), second = Fit.new(spoiled, range, near_it)
  expect finish(edit first) == finish(edit second) and first.model == second.model
}

test "a peak outside the range is left where it is" {
  var start = near_it
  start.peaks.push(Peak.new(2, :lorentzian, 90.0, 5.0, 3.0))
  var running = Fit.new(measure(one_peak, 0.1), Range { low: 0.0, high: 70.0 }, start)
  expect finish(edit running) == :settled and running.model.peaks[1] == start.peaks[1]
}

test "a locked area holds while the width and the height change" {
  var start = near_it
  start.peaks[0] = with_area_locked(start.peaks[0], one_peak.peaks[0].area())
  measured = measure(one_peak, 0.0)
  var running = Fit.new(measured, measured.extent, start)
  expect finish(edit running) == :settled
  expect running.model.peaks[0].area() == one_peak.peaks[0].area()
  expect running.model.peaks[0].height().is_near(8.0, 1e-9)
}

test "a mix that's best at a limit settles exactly there, however narrowly and from wherever" {
  (limit, outward) = each((0.0, -1.0), (1.0, 1.0))
  (beyond, noise) = each((0.3, 0.5), (0.02, 0.5), (1e-7, 0.0), (0.0, 0.0))
  truth = on_level(10.0, [mixed(1, 200.0, 30.0, 100.0, limit + outward * beyond)])
  measured = Grid { count: 401 }.read_off(truth, (index, y) => y + noise * wobble(index))
  start = on_level(0.0, [mixed(1, 195.0, 25.0, 80.0, each(0.0, 1e-17, 0.5, 1.0))])
  var running = Fit.new(measured, measured.extent, start)
  expect finish(edit running) == :settled and running.model.peaks[0].mix.number == limit
}

test "a fit that's otherwise settled goes on if its mix is just short of the limit that's best" {
  // The noise shifts the best mix a little, so this finds out how far.
  var truth = on_level(10.0, [mixed(1, 200.0, 30.0, 100.0, 0.001)])
  first = scan(truth.peaks)
  trial = Fit.new(first, first.extent, truth)
  shift =
    trial.solve(trial.equations(), equations.steadied)?.amounts.last() else panic("it has one")

  truth.peaks[0].mix.number = -shift - 1e-5
  measured = scan(truth.peaks)
  var start = copy truth
  start.peaks[0].mix = Value { number: 1e-5, is_locked: true }
  var running = Fit.new(measured, measured.extent, start)
  expect finish(edit running) == :settled

  start = running.model
  start.peaks[0].mix.is_locked = false
  running = Fit.new(measured, measured.extent, start)
  best = running.solve(running.equations(), equations.steadied) else panic("it has one")
  expect best.gain < settled_distance.powi(2) * running.noise_variance(running.equations())
  expect finish(edit running) == :settled and running.model.peaks[0].mix.number == 0.0
}

test "a mix that starts at a limit can leave it" {
  measured = measure(on_flat_baseline([mixed(1, 40.0, 10.0, 8.0, 0.3)]), 0.0)
  start = on_flat_baseline([mixed(1, 44.0, 6.0, 5.0, each(0.0, 1.0))])
  var running = Fit.new(measured, measured.extent, start)
  expect finish(edit running) == :settled and running.model.peaks[0].mix.number.is_near(0.3, 1e-9)
}

test "a fit needs something to change, and more points than that" {
  measured = measure(one_peak, 0.1)
  expect Fit.new(measured, Range { low: 42.0, high: 44.0 }, near_it) fails :too_few_points(5, 5)

  zero = Value { number: 0.0, is_locked: true }
  fixed = Model { baseline: Baseline { pivot: 0.0, level: zero, slope: zero, bend: zero } }
  expect Fit.new(measured, measured.extent, fixed) fails :nothing_free
}

test "a fit that's chasing values that don't exist says that it's creeping" {
  // Only an endlessly wide and tall peak is a parabola.
  var truth = on_flat_baseline([])
  truth.baseline.bend.number = -0.01
  measured = measure(truth, 0.0)
  var running = Fit.new(measured, measured.extent, on_flat_baseline([
    Peak.new(1, :lorentzian, 50.0, 40.0, 10.0),
  ]))
  expect finish(edit running) == :creeping
}

test "a model whose numbers overflow is stuck, and hasn't settled" {
  measured = measure(one_peak, 0.1)
  var running =
    Fit.new(measured, measured.extent, on_flat_baseline([Peak.new(1, :gaussian, 40.0, 5.0, 1e300)]))
  expect finish(edit running) == :stuck and running.steps == 0
}

// Written from the textbook's formulas, with nothing from the model's own code.
fn plain_squares(fitted: Model, points: [Point]) -> F64 {
  var total = 0.0
  for point in points {
    var y = fitted.baseline.level.number + fitted.baseline.slope.number * (point.x - 50.0)
    for peak in fitted.peaks {
      halves = 2.0 * (point.x - peak.center.number) / peak.width.number
      mix = match peak.shape {
        :gaussian => 0.0
        :lorentzian => 1.0
        :mixed => peak.mix.number
      }

      y += peak.size.number
        * (mix / (1.0 + halves * halves) + (1.0 - mix) * (-halves * halves).exp2())
    }

    total += (point.y - y).powi(2)
  }

  total
}

data Guess { shape: Shape, center: u8, width: u8, height: i8, mix: u8, locked: [Bool; 4] }

test "from any guess, no step is worse, locks hold, and no nudge beats a settled fit" (
  first: Guess,
  second: Guess,
) {
  peaks = [first, second].map(guess => Peak {
    number: 1,
    shape: guess.shape,
    center: Value { number: F64(guess.center) / 2.5, is_locked: guess.locked[0] },
    width: Value { number: 0.1 + F64(guess.width) / 4.0, is_locked: guess.locked[1] },
    size: Value { number: F64(guess.height) / 8.0, is_locked: guess.locked[2] },
    mix: Value { number: F64(guess.mix) / 255.0, is_locked: guess.locked[3] },
  })

  measured = measure(one_peak, 0.1)
  var running = Fit.new(measured, measured.extent, on_flat_baseline(peaks)), ending: Ending? = none
  while ending is none {
    before = plain_squares(running.model, measured.points)
    ending = running.step()
    expect plain_squares(running.model, measured.points) <= before * (1.0 + 1e-9)
  }

  for index, peak in running.model.peaks {
    expect peak.width.number > 0.0 and 0.0 <= peak.mix.number <= 1.0
    for (was, now) in [
      (peaks[index].center, peak.center),
      (peaks[index].width, peak.width),
      (peaks[index].size, peak.size),
      (peaks[index].mix, peak.mix),
    ] {
      expect now.is_locked == was.is_locked and (now == was or not was.is_locked)
    }
  }

  if ending != :settled { return }
  best = plain_squares(running.model, measured.points)
  for at in running.free {
    for amount in [-1e-4, 1e-4] {
      var change = equations.no_change(running.model)
      change[at] = amount
      nudged = equations.changed(running.model, change, running.units)
      expect plain_squares(nudged, measured.points) > best * (1.0 - 1e-5)
    }
  }
}
