import random
import ./helpers { Grid, fit_to, on_level }
import ./model { Peak, Shape }

// A made-up band, fitted with the shapes of its first two peaks the wrong way round.
fn fitted_with_wrong_shapes(seed: Int) -> Fit {
  var rng = random.new(seed), peaks = List<Peak>(), center = 450.0
  for number in 1..=2 + rng.below(2) {
    peaks.push(
      Peak.new(
        number,
        Shape.all[number % 2],
        center,
        25.0 + 25.0 * rng.float(),
        1.0 + 8.0 * rng.float(),
      )
    )
    center += 5.0 + 50.0 * rng.float()
  }

  var start = on_level(1.0, peaks)
  noise = 0.2 * rng.float()
  measured = Grid { count: 1000 }.read_off(start, (_, y) => y + noise * rng.normal())
  (start.peaks[0].shape, start.peaks[1].shape) = (peaks[1].shape, peaks[0].shape)
  fit_to(measured, start).fitted
}

test "nothing hides a far better fit" {
  seed = each(
    16,   // The widened errors put both of its peaks in doubt.
    963,  // It's within five errors of this fit.
    497,  // The same pair has a close rival too.
    14,   // Another pair has a close rival.
  )

  fitted = fitted_with_wrong_shapes(seed)
  found = assess(fitted)
  :beaten_by(better) = found.contest else panic("none was reported")
  expect better.model.misfit(fitted.points.value) < fitted.misfit
  expect found.doubts.is_empty()
}
