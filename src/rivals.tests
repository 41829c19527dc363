import random
import ./desks { Desk, back_tab, large_screen, typed_in }
import ./helpers {
  Grid, fit_to, lumpy_band, measure, mixed, on_flat_baseline, on_level, rough_band, sample,
  with_area_locked, wobble,
}
import ./model { Baseline, Shape }
import ./readback { remarks }
import ./saving
import ./spectrum { Range }
import ./work { Work }

// A small peak on a large one's shoulder. With its area locked, it fits about as well on the other
// shoulder, and both fits used to be called settled, with errors of 2 or 3 on centers 95 apart.
const shoulder = Model {
  baseline: Baseline.straight(2200.0, 0.3, 0.0),
  peaks: [
    Peak.new(1, :gaussian, 1397.5, 167.5, 0.845),
    Peak.new(2, :gaussian, 1452.5, 138.0, 0.294),
  ],
}

const shoulder_grid = Grid { count: 1500, first: 400.0, step: 2.4 }

fn shoulder_from(large: F64, small: F64) -> Model {
  var start = shoulder
  start.peaks[1] = with_area_locked(start.peaks[1], start.peaks[1].area())
  (start.peaks[0].center.number, start.peaks[1].center.number) = (large, small)
  start
}

test "a peak that fits on either side of another isn't called settled on either" {
  // The larger spectrum is searched by way of a sketch, and has as much to go on in all.
  (grid, noise) =
    each((shoulder_grid, 0.01), (Grid { ..shoulder_grid, count: 24_000, step: 0.15 }, 0.04))
  measured = measure(shoulder, noise, u64(each(1..=3)), grid)
  on_right = fit_to(measured, shoulder_from(1397.0, 1452.0)).converged_report()
  on_left = fit_to(measured, shoulder_from(1430.0, 1350.0)).converged_report()
  expect on_right.model.peaks[1].center.number - on_left.model.peaks[1].center.number > 70.0
  for (found, other) in [(on_right, on_left), (on_left, on_right)] {
    expect found.verdict() == :inseparable and found.errors(0) is none and found.errors(1) is none
    expect found.message()
      .starts_with("Can't tell peaks 1 and 2 apart. Another fit, with peak 1 at")
    place = (found.message().cut_text("peak 2 at ").1 else "").cut(',').0.to_float() else 0.0
    expect place.is_near(other.model.peaks[1].center.number, 2.0)
  }
}

test "a rival fit is named on the screen and in the file, with no errors in either" with saving {
  var begun = Work.new(measure(shoulder, 0.01, grid: shoulder_grid))
  begun.set_model(each(shoulder_from(1397.0, 1452.0), shoulder_from(1430.0, 1350.0)))
  var desk = Desk.with_work(begun, large_screen)
  _ = desk.press("f")
  screen = desk.wait_for_fit()
  expect screen.contains("Can't tell peaks 1 and 2 apart. Another fit") and not screen.contains("±")
  expect desk.save_and_compare() == "inseparable"
}

test "a rival is found for a narrow band in a long range" {
  measured = measure(shoulder, 0.01, grid: Grid { ..shoulder_grid, count: 75_000 })
  found = fit_to(measured, shoulder_from(1430.0, 1350.0)).converged_report()
  expect found.message().contains("peak 2 at 145")
}

test "however much bare baseline is beside a band, it has a rival just where it would without" {
  set_time_limit(120s)
  count = each(360, 1200, 4000, 13_000, 40_000)
  measured = measure(shoulder, 0.005, u64(each(1..=3)), Grid { ..shoulder_grid, count, step: 10.0 })
  for (large, small) in [(1397.0, 1452.0), (1430.0, 1350.0)] {
    found = fit_to(measured, shoulder_from(large, small)).converged_report()
    expect found.message().contains("Another fit")
  }

  // With its center known, there's none to find.
  var known = shoulder_from(1397.0, 1452.5)
  known.peaks[1].center.is_locked = true
  expect fit_to(measured, known).converged_report().verdict() == :settled
}

test "locking the center too ends the doubt" {
  var start = shoulder_from(1397.0, 1452.5)
  start.peaks[1].center.is_locked = true
  measured = measure(shoulder, 0.01, grid: shoulder_grid)
  expect fit_to(measured, start).converged_report().verdict() == :settled
}

test "with less noise the true side is settled, and the other side points to it" {
  measured = measure(shoulder, 0.0002, grid: shoulder_grid)
  expect fit_to(measured, shoulder_from(1397.0, 1452.0)).converged_report().verdict() == :settled
  found = fit_to(measured, shoulder_from(1430.0, 1350.0)).converged_report()
  expect found.message().contains("peak 2 at 145")
}

test "two peaks that could only trade numbers are no rivals" {
  truth = on_flat_baseline([
    Peak.new(1, :gaussian, 44.0, 10.0, 6.0),
    Peak.new(2, :gaussian, 54.0, 10.0, 3.0),
  ])

  // With just one width locked, a trade would move the lock to the other peak, which is a real
  // change.
  are_locked = each(false, true)
  var start = copy truth
  for edit peak in start.peaks { peak.width.is_locked = are_locked }
  expect fit_to(measure(truth, each(0.0, 0.05)), start).converged_report().verdict() == :settled
}

test "three peaks that could only pass their numbers round are no rivals" {
  truth = on_flat_baseline([
    Peak.new(1, :lorentzian, 25.0, 9.12, 8.43),
    Peak.new(2, :lorentzian, 36.82, 5.93, 4.45),
    Peak.new(3, :lorentzian, 44.37, 8.49, 1.28),
  ])
  expect fit_to(measure(truth, 0.01), truth).converged_report().message().starts_with("Settled")
}

// The harm to rule out is a false alarm, which withholds the errors of a good fit.
test "however many peaks a clear band has, no other fit is named" {
  set_time_limit(120s)
  (shape, count) = (each(Shape.all), each(3..=5))
  var rng = random.new(u64(each(0..25))), peaks = List<Peak>(), center = 25.0
  for number in 1..=count {
    peaks.push(Peak.new(number, shape, center, 5.0 + 5.0 * rng.float(), 1.0 + 9.0 * rng.float()))
    center += 8.0 + 5.0 * rng.float()
  }

  truth = on_flat_baseline(peaks)
  found = fit_to(measure(truth, 0.01), truth).converged_report()
  expect not found.message().contains("Another fit")
}

test "the sample's lumpy band has no rival, whichever area is locked" {
  var start = rough_band()
  index = each(0..3)
  start.peaks[index] = with_area_locked(start.peaks[index], [3035.9, 4257.9, 2261.9][index])
  expect fit_to(sample(), start, lumpy_band).converged_report().is_clean()
}

test "a doubt about other peaks doesn't hide a rival" {
  var start = shoulder_from(1430.0, 1350.0)
  start.peaks.push(Peak.new(3, :gaussian, 3000.0, 100.0, 0.0))
  start.peaks[2].center.is_locked = true
  start.peaks[2].width.is_locked = true
  found = fit_to(measure(shoulder, 0.01, grid: shoulder_grid), start).converged_report()
  expect found.message()
    .starts_with("Can't tell peaks 1 and 2 apart. The data don't pin down peak 3.")
}

test "a peak that's outside the range neither hides a rival nor is blamed for one" {
  var start = shoulder_from(1430.0, 1350.0)
  start.peaks.push(Peak.new(3, :gaussian, 3500.0, 100.0, 1.0))
  measured = measure(shoulder, 0.01, grid: shoulder_grid)
  found = fit_to(measured, start, Range { low: 400.0, high: 3000.0 }).converged_report()

  expect found.message().starts_with("Can't tell peaks 1 and 2 apart. Another fit")
}

test "two clear peaks with each other's shapes have stalled, and settle where it says to move them"
    with saving {
  truth = on_level(0.3, [
    Peak.new(1, :gaussian, 1400.0, 160.0, 0.85),
    Peak.new(2, :lorentzian, 1540.0, 140.0, 0.5),
  ])
  measured = Grid { count: 1800, first: 400.0, step: 2.0 }.read_off(
    truth,
    (index, y) => y + 0.004 * wobble(index),
  )
  var desk = Desk.new(measured, large_screen)
  expect desk.fit_and_save(typed_in("l", 1400, 160, 0.8) + typed_in("g", 1540, 140, 0.5))
    == "stalled"
  expect desk.state.work.draft.model.misfit(measured.points).is_near(0.0121, 0.00005)
  expect not desk.press("").contains("±")
  expect remarks()
    == ": a better fit has peak 1 at 1540 and peak 2 at 1400. Move them there and fit again. The residuals aren't just noise, so a peak may be missing or the wrong shape."

  expect desk.fit_and_save("VV\r1400\r{back_tab}\r1540\r") == "settled" and remarks() == ""
  expect desk.state.work.draft.model.misfit(measured.points).is_near(0.004, 0.00005)
  expect desk.row("1 Lorentzian").ends_with("109.9 ±0.5")
    and desk.row("2 Gaussian").ends_with("144.8 ±0.4")
}

// Where the message says that another fit has this peak.
fn place_in(message: Str, number: Int) -> F64 {
  rest = message.cut_text("peak {number} at ").1 else panic("{message} doesn't place peak {number}")
  (rest.words().first() else "").trim_chars(ascii_set(".,")).to_float() else panic("it's a number")
}

// The harm to rule out is a poor fit that's passed off as the best that the data allow.
test "clear peaks that are given each other's shapes get no errors or doubts, but the way out" {
  set_time_limit(120s)
  var rng = random.new(u64(each(0..60)))
  width = 30.0 + 20.0 * rng.float()
  truth = on_level(1.0, [
    Peak.new(1, :gaussian, 480.0, width, 3.0 + 5.0 * rng.float()),
    Peak.new(
      2,
      :lorentzian,
      480.0 + width * (0.8 + 0.7 * rng.float()),
      width * (0.7 + 0.6 * rng.float()),
      3.0 + 5.0 * rng.float(),
    ),
  ])

  // In a long range, the residuals under the peaks also widen their errors.
  (count, noise) = ([400, 1500][rng.below(2)], 0.002 + 0.02 * rng.float())
  measured = Grid { count, first: 300.0 }.read_off(truth, (_, y) => y + noise * rng.normal())
  var start = copy truth
  (start.peaks[0].shape, start.peaks[1].shape) = (:lorentzian, :gaussian)
  found = fit_to(measured, start).converged_report()
  expect found.verdict() == :stalled and found.errors(0) is none and found.errors(1) is none
  expect not found.message().contains("Can't") and not found.message().contains("Lock")

  var moved = copy found.model
  for edit peak in moved.peaks { peak.center.number = place_in(found.message(), peak.number) }
  again = fit_to(measured, moved).converged_report()
  expect again.verdict() == :settled and again.model.misfit(measured.points) < 1.2 * noise
}

test "a rival keeps the sharing, the mix's limits, and a width that's held from outside" {
  truth = on_level(1.0, [
    mixed(1, 480.0, 40.0, 6.0, -0.05),
    Peak.new(2, :lorentzian, 525.0, 40.0, 4.0),
    Peak.new(3, :gaussian, 900.0, 40.0, 4.0),
  ])

  measured = measure(truth, 0.01, grid: Grid { count: 700, first: 300.0 })
  var start = copy truth
  start.peaks[0] = Peak.new(1, :lorentzian, 480.0, 40.0, 6.0)
  start.peaks[1].shape = :mixed
  sharers = each([true, true, true], [true, false, true], [false, true, true], [true, false, false])
  for index, is_shared in sharers { start.peaks[index].width.is_shared = is_shared }

  range = Range { low: 300.0, high: each(700.0, 999.0) }
  outcome = fit_to(measured, start, range)
  expect outcome.ending == :settled
  :beaten_by(better) = outcome.assess().contest else panic("none was found")
  peaks = better.model.peaks
  expect peaks.map(peak => peak.width.is_shared) == sharers and peaks[1].mix.number == 0.0
  widths = peaks.map(peak => peak.width).filter(width => width.is_shared)
  expect widths.all(width => width == widths[0])
  expect (peaks[2] == start.peaks[2]) == (range.high < 900.0)
}

test "far better starts at 9 variances lower, unless the residuals are only rounding" {
  truth = on_flat_baseline([Peak.new(1, :gaussian, 40.0, 10.0, 8.0)])
  (noise, lower_by) = (each(0.1, 1e-13), each(8.9, 9.1))
  measured = measure(truth, noise)
  fitted = Fit.new(measured, measured.extent, truth)

  // There are 201 points, and 5 free values.
  squares = 201.0 * fitted.misfit * fitted.misfit
  other_squares = squares - lower_by * squares / 196.0
  expect is_far_better(fitted, (other_squares / 201.0).sqrt()) == (lower_by > 9.0 and noise == 0.1)
}
