import ./helpers { fit_to, gaussian, measure, on_flat_baseline, with_area_locked }
import ./model { Measure, Shape }
import ./spectrum { Range }

test "a locked value has no error, and a peak that wasn't fitted has none at all" {
  var truth = on_flat_baseline([gaussian(1, 20.0, 5.0, 4.0), gaussian(2, 90.0, 5.0, 4.0)])
  truth.peaks[0] = with_area_locked(truth.peaks[0], truth.peaks[0].area())
  found = fit_to(measure(truth, 0.1), truth, Range { low: 0.0, high: 50.0 }).assess()
  expect found.errors is [some(first), none] and first.area == 0.0 and first.height > 0.0
}

test "the standard errors are how much the results scatter when the measurement is repeated" {
  first = Peak { ..Peak.new(1, each(Shape.all), 40.0, 10.0, 30.0), measure: each(Measure.all) }
  truth = on_flat_baseline([first, gaussian(2, 55.0, 12.0, 5.0)])
  var squares = List.filled(if first.shape is :mixed { 5 } else { 4 }, 0.0)
  for seed in 0..300 {
    outcome = fit_to(measure(truth, 0.05, u64(seed)), truth)
    errors = outcome.assess().errors[0] else panic("it was fitted")
    peak = outcome.fitted.model.peaks[0]
    squares[0] += ((peak.center.number - 40.0) / errors.center).powi(2)
    squares[1] += ((peak.width.number - 10.0) / errors.width).powi(2)
    squares[2] += ((peak.height() - first.height()) / errors.height).powi(2)
    squares[3] += ((peak.area() - first.area()) / errors.area).powi(2)
    if first.shape is :mixed { squares[4] += ((peak.mix.number - 0.5) / errors.mix).powi(2) }
  }

  for total in squares { expect (total / 300.0).sqrt().is_near(1.0, 0.12) }
}
