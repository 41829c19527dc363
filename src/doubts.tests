import ./helpers {
  fit_to, gaussian, lumpy_band, measure, mixed, on_flat_baseline, rough_band, sample,
}
import ./model { Baseline, Model }
import ./spectrum { Range }

test "the sample's lumpy band leaves no doubt" {
  found = fit_to(sample(), rough_band(), lumpy_band).assess()
  expect found.doubts.is_empty() and not found.has_pattern
}

test "the sample's close pair can't be told apart, until what's known of them is locked" {
  range = Range { low: 1680.0, high: 1850.0 }
  var start = Model {
    baseline: Baseline.straight(1765.0, 14.0, 0.0),
    peaks: [gaussian(5, 1760.0, 36.0, 10.0), gaussian(6, 1766.0, 36.0, 30.0)],
  }

  expect fit_to(sample(), start, range).assess().doubts == [:inseparable(5, 6)]

  for edit peak in start.peaks { (peak.center.is_locked, peak.width.is_locked) = (true, true) }
  known = fit_to(sample(), start, range)
  expect known.assess().doubts.is_empty()
    and known.fitted.model.peaks[0].height().is_near(25.0, 2.0)
}

test "identical peaks can't be told apart, even with no noise, and a third isn't blamed" {
  truth = on_flat_baseline([
    gaussian(1, 20.0, 5.0, 4.0),
    gaussian(2, 60.0, 10.0, 4.0),
    gaussian(3, 60.0, 10.0, 4.0),
  ])
  expect fit_to(measure(truth, 0.0), truth).assess().doubts == [:inseparable(2, 3)]
}

test "a narrow peak can be told from a broad one at the same center" {
  truth = on_flat_baseline([gaussian(1, 50.0, 30.0, 4.0), gaussian(2, 50.0, 4.0, 4.0)])
  expect fit_to(measure(truth, 0.1), truth).assess().doubts.is_empty()
}

test "a peak where there's nothing is loose" {
  measured = measure(on_flat_baseline([gaussian(1, 20.0, 5.0, 4.0)]), each(0.0, 0.1))
  start = on_flat_baseline([gaussian(1, 20.0, 5.0, 4.0), gaussian(2, 70.0, 8.0, each(0.0, 1.0))])
  expect fit_to(measured, start).assess().doubts == [:loose(2)]
}

test "a loose peak that was dropped on another is confused with it, wherever that one came from" {
  measured = measure(on_flat_baseline([gaussian(1, 20.0, 5.0, 4.0)]), 0.1)
  var start = on_flat_baseline([gaussian(1, 20.0, 5.0, 4.0), gaussian(2, 70.0, 8.0, 0.0)])
  start.peaks[0].moved_from = Place { center: each(20.0, 12.0), width: 5.0 }
  start.peaks[1].moved_from = Place { center: 22.0, width: 5.0 }
  expect fit_to(measured, start).assess().doubts == [:inseparable(1, 2)]
}

test "a mix that's poorly known raises no doubt by itself" {
  var truth = on_flat_baseline([mixed(1, 50.0, 10.0, 1.0, 0.3)])
  (truth.peaks[0].width.is_locked, truth.peaks[0].size.is_locked) = (true, true)
  found = fit_to(measure(truth, 0.2), truth).assess()
  expect found.errors is [some(errors)] and errors.mix > 0.25 and found.doubts.is_empty()
}

// The harm to rule out is a confident answer that's far from the truth.
test "however close two peaks are, a result that's given without doubt is near the truth" {
  var confident = 0, doubted = 0
  for gap in 0..=12 {
    truth =
      on_flat_baseline([gaussian(1, 45.0, 12.0, 6.0), gaussian(2, 45.0 + F64(gap), 12.0, 4.0)])
    start = on_flat_baseline([gaussian(1, 42.0, 10.0, 5.0), gaussian(2, 54.0, 10.0, 5.0)])

    // The last five misled laxer rules.
    for seed in List.filled_by(20, seed => seed) + [29, 252, 295, 342, 345] {
      outcome = fit_to(measure(truth, 0.1, u64(100 * gap + seed)), start)
      found = outcome.assess()
      if outcome.ending != :settled or not found.doubts.is_empty() {
        doubted += 1
        expect gap < 11
        continue
      }

      confident += 1
      errors = found.errors[0] else panic("it was fitted")
      expect outcome.fitted.model.peaks[0].area().is_near(truth.peaks[0].area(), 5.0 * errors.area)
    }
  }

  expect confident > 50 and doubted > 50
}
