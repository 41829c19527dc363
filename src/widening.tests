import random
import ./desks { Desk, large_screen, typed_in }
import ./helpers { Grid, fit_to, is_near_truth, on_level, with_shared, wobble }
import ./model { Peak, Shape }
import ./readback { figures, remarks }
import ./report { Report }
import ./saving

// A line of 5,000 counts on a background of 10.
const counted_line = on_level(10.0, [Peak.new(1, :gaussian, 500.0, 11.0, 5000.0)])

test "the errors of a counted line are widened to match the residuals under it" with saving {
  measured =
    Grid { count: 1000 }.read_off(counted_line, (index, mean) => mean + wobble(index) * mean.sqrt())
  var desk = Desk.new(measured, large_screen)
  expect desk.fit_and_save("g") == "settled"
  expect desk.row("1 Gaussian") == "500.000 ±0.029, 11.00 ±0.07, 5000 ±27, 58546 ±323"
  expect remarks() == "The residuals are larger under peak 1, so its errors are widened."
}

test "with even noise or none, nothing is widened" with saving {
  (noise, area) = each((3.0, "58546 ±15"), (0.0, ""))
  measured =
    Grid { count: 1000 }.read_off(counted_line, (index, mean) => mean + noise * wobble(index))
  var desk = Desk.new(measured, large_screen)
  expect desk.fit_and_save("g") == "settled" and remarks() == ""
  expect desk.row("1 Gaussian").ends_with(area)
}

test "two counted lines with a shared width get the larger of its widened errors" with saving {
  truth = on_level(10.0, [
    Peak.new(1, :gaussian, 300.0, 11.0, 5000.0),
    Peak.new(2, :gaussian, 700.0, 11.0, 1000.0),
  ])
  var desk = Desk.new(
    Grid { count: 1000 }.read_off(truth, (x, mean) => mean + wobble(x) * mean.sqrt()),
    large_screen,
  )
  expect desk.fit_and_save("{typed_in("g", 300, 10, 4000.0)}Vj{typed_in("g", 700, 10, 900.0)}Vj")
    == "settled"
  expect remarks() == "The residuals are larger under peaks 1 and 2, so their errors are widened."
  expect figures("width", 3) == ["11.000 ±0.068", "11.000 ±0.068"]
  expect figures("area", 0) == ["58546 ±323", "11709 ±120"]
}

// Counts the events that come at random in a time when `mean` are expected.
fn poisson(edit rng: random.Rng, mean: F64) -> F64 {
  var count = 0.0, left = mean + (1.0 - rng.float()).ln()
  while left > 0.0 {
    count += 1.0
    left += (1.0 - rng.float()).ln()
  }

  count
}

test "the errors of counted lines, weak or strong, seldom leave the truth far outside" {
  set_time_limit(120s)
  (shape, width, height, background) = each(
    (Shape.gaussian, 11.0, 5000.0, 10.0),
    (Shape.gaussian, 30.0, 300.0, 1.0),
    (Shape.gaussian, 20.0, 500.0, 100.0),
    (Shape.lorentzian, 16.0, 2000.0, 5.0),
  )

  truth = on_level(background, [Peak.new(1, shape, 500.0, width, height)])
  var rng = random.new(1), misled = 0
  for _ in 0..200 {
    measured = Grid { count: 1000 }.read_off(truth, (_, mean) => poisson(edit rng, mean))
    found = fit_to(measured, truth).report()
    errors = found.errors(0) else panic("a clear line has errors")
    if not is_near_truth(truth, found.model.peaks[0], errors) { misled += 1 }
  }

  expect misled <= 200 / 50
}

// Fits two lone peaks to data that wobble by 1, but by `noise` within half a width of the second.
fn fit_with_noisy_peak(noise: F64, height: F64, are_alike: Bool = false) -> Report {
  shape = if are_alike { Shape.mixed } else { Shape.gaussian }
  truth = on_level(10.0, [
    Peak.new(1, shape, 200.0, 20.0, 900.0),
    Peak.new(7, shape, 600.5, 20.0, height),
  ])
  measured = Grid { count: 1000 }.read_off(
    truth,
    (x, y) => y + wobble(x) * if 590 < x <= 610 { noise } else { 1.0 },
  )
  fit_to(measured, with_shared(truth, are_alike, are_alike)).report()
}

test "errors are widened from a ratio of 2, and only for the peak that has it" {
  even = fit_with_noisy_peak(1.0, 900.0)
  noise = each(1.9, 2.2, 8.0)
  found = fit_with_noisy_peak(noise, 900.0)
  overall = (0.98 + 0.02 * noise * noise).sqrt()
  is_widened = noise / overall > 2.0
  for peak, expected in [overall, if is_widened { noise } else { overall }] {
    growth = (found.errors(peak)?.area else 0.0) / (even.errors(peak)?.area else 0.0)
    expect growth.is_near(expected, expected / 50.0)
  }

  expect found.message().contains("under peak 7,") == is_widened and found.is_clean() != is_widened
  expect not found.message().contains("peak 1")
}

test "doubts go by the widened errors, and don't blame a distant peak for them" {
  found = fit_with_noisy_peak(30.0, 40.0)
  expect found.message() == "The data don't pin down peak 7. Lock a known value, or delete a peak."
  expect found.errors(0) is not none and found.errors(1) is none
}

test "a shared value's error is widened by its noisiest peak, and the others by their own" {
  even = fit_with_noisy_peak(1.0, 900.0, are_alike: true).errors(0) else panic("it's clear")
  found = fit_with_noisy_peak(8.0, 900.0, are_alike: true)
  (some(quiet), some(noisy)) = (found.errors(0), found.errors(1)) else panic("they're clear")
  expect quiet.width == noisy.width and (quiet.width / even.width).is_near(8.0, 0.2)
  expect quiet.mix == noisy.mix and (quiet.mix / even.mix).is_near(8.0, 0.2)
  expect (quiet.area / even.area).is_near(1.5, 0.05)
  expect found.message()
    .ends_with(" steps. The residuals are larger under peak 7, so its errors are widened.")
}

test "a peak in doubt is named if it has widened a shared error that's given" {
  found = fit_with_noisy_peak(30.0, 20.0, are_alike: true)
  expect found.errors(0) is not none and found.errors(1) is none
  expect found.verdict() == :undetermined and found.message().contains("larger under peak 7,")
}

test "a peak with no points within half a width of its center isn't widened" {
  var truth = on_level(10.0, [Peak.new(1, :lorentzian, 500.5, 0.9, 9000.0)])
  truth.peaks[0].width.is_locked = true
  measured = Grid { count: 1000 }.read_off(truth, (x, mean) => mean + wobble(x) * mean.sqrt())
  found = fit_to(measured, truth).report()
  expect found.errors(0) is not none and not found.message().contains("widened")
}
