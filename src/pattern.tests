import random
import server/scenarios
import ./assessment { assess }
import ./desks { typed_in }
import ./fit
import ./helpers { fit_to, gaussian, measure, on_flat_baseline, on_level, scan }
import ./main { on_machine, open_spectrum, press, saved, saved_area, saved_row, screen }
import ./model { Peak }
import ./spectrum { Spectrum }

test "a missing peak leaves a pattern" {
  truth = on_flat_baseline([gaussian(1, 40.0, 10.0, 8.0), gaussian(2, 52.0, 8.0, 1.0)])
  expect fit_to(measure(truth, 0.1), on_flat_baseline(truth.peaks[..1])).assess().has_pattern
  expect not fit_to(measure(truth, each(0.0, 0.1)), truth).assess().has_pattern
}

// Measures each x up to `most` times, at offsets that average to 0.
fn repeated(edit rng: random.Rng, once: Spectrum, most: Int, offset: F64) -> Spectrum {
  var points = List<Point>()
  for point in once.points {
    count = max(most - rng.below(3), 1)
    for scan in 0..count {
      points.push(Point { x: point.x, y: point.y + offset * F64(2 * scan + 1 - count) })
    }
  }

  Spectrum.new(points)
}

test "however often each x is repeated, and at any offsets, a pattern is found as in their average" {
  (most, offset) = (each(2, 3, 4), each(1.0, 1000.0))
  var rng = random.new(most), warned = 0
  lone = on_flat_baseline([gaussian(1, 40.0, 10.0, 8.0)])

  // The missing peak goes from far under the noise to far over it.
  for step in 0..100 {
    truth = on_flat_baseline(lone.peaks + [gaussian(2, 60.0, 8.0, F64(step) / 200.0)])
    once = measure(truth, 0.1, u64(step))
    scans = repeated(edit rng, once, most, offset)
    found = assess(Fit.new(scans, scans.extent, lone)).has_pattern
    expect found == assess(Fit.new(once, once.extent, lone)).has_pattern
    if found { warned += 1 }
  }

  expect 30 <= warned <= 70
}

test "averages that are only rounding have no pattern" {
  truth = on_flat_baseline([gaussian(1, 40.0, 10.0, 8.0)])
  var rng = random.new(1)
  scans = repeated(edit rng, measure(on_level(1.0 + 1e-12, truth.peaks), 0.0), 2, 1.0)
  expect not fit_to(scans, truth).assess().has_pattern
}

test "a pattern that only the repeats themselves have is still found" {
  truth = on_flat_baseline([gaussian(1, 40.0, 10.0, 8.0)])
  once = measure(truth, 0.1)
  expect not fit_to(once, truth).assess().has_pattern
  expect fit_to(Spectrum.new(once.points + once.points), truth).assess().has_pattern
}

test "a second scan at an offset doesn't hide a missing peak, or suggest one" with scenarios {
  on_machine(() => {
    first =
      scan([Peak.new(1, :gaussian, 190.0, 20.0, 50.0), Peak.new(2, :gaussian, 212.0, 20.0, 20.0)])
    both =
      Spectrum.new(first.points + first.points.map(point => Point { x: point.x, y: point.y + 8.0 }))
    warning = "The residuals aren't just noise"

    program = open_spectrum(both)
    press(program, "{typed_in("g", 190, 20, 40.0)}f", "Settled")
    press(program, "Sone\r", "Saved in one")
    expect saved_row("one", "settled")[3] == "802" and saved_area("one", "1", 0) == "1471 ±30"
    expect screen(program).contains(warning) and saved("one").contains(warning)

    fresh = open_spectrum(both)
    press(fresh, "{typed_in("g", 190, 20, 40.0)}{typed_in("g", 212, 20, 15.0)}f", "Can't tell")
    press(fresh, "Stwo\r", "Saved in two")
    expect saved_area("two", "1", 0) == "1064" and saved_area("two", "2", 0) == "426"
    expect not screen(fresh).contains(warning) and not saved("two").contains(warning)
  })
}
