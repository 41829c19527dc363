import random
import ./helpers {
  Grid, fit_to, measure, on_flat_baseline, on_level, rough_band, sharing, with_area_locked, wobble,
}
import ./model { Shape, Value }
import ./spectrum { Spectrum }

fn report_of(ending: Ending?, take doubts: List<Doubt>, has_pattern: Bool = false) -> Report {
  errors = Errors { center: 1.0, width: 1.0, height: 1.0, area: 1.0, mix: 0.0 }
  found = Assessment { errors: [errors, errors, errors], doubts, has_pattern }
  Report {
    model: rough_band(),
    range: Range { low: 0.0, high: 1.0 },
    steps: 7,
    spare_points: 90,
    ending,
    found,
  }
}

test "each way that a fit can end has its own words" {
  expect report_of(:settled, []).message() == "Settled after 7 steps."
  expect report_of(none, []).message().starts_with("Stopped after 7 steps")
  expect report_of(:stuck, []).message().starts_with("Stalled after 7 steps: no step helps")
  expect report_of(:settled, [:loose(1), :loose(3)])
    .message()
    .starts_with("The data don't pin down peak 1 or 3.")
  expect report_of(:settled, [:loose(3), :inseparable(1, 2)])
    .message()
    .starts_with("Can't tell peaks 1 and 2 apart.")
}

test "a stall doesn't hide an overlap, and settling doesn't hide a pattern" {
  stalled = report_of(:creeping, [:inseparable(1, 2)]).message()
  expect stalled.starts_with("Stalled") and stalled.contains("Can't tell peaks 1 and 2 apart.")

  patterned = report_of(:settled, [], has_pattern: true)
  expect patterned.message().contains("a peak may be missing") and not patterned.is_clean()
}

test "one sentence names all the widened peaks, and one all the neighbors, in order of number" {
  var found = report_of(:settled, [])
  (found.model.peaks[0].number, found.model.peaks[2].number) = (4, 1)
  (found.found.widened, found.neighbors) = ([0, 1, 2], [5, 3])
  expect found.remarks() == [
    "The residuals are larger under peaks 1, 2 and 4, so their errors are widened.",
    "Peaks 3 and 5 are outside the range, and were taken as exact.",
  ]
}

test "however a fit ends, it says which shared values were held" {
  var found = report_of(each(none, Ending.settled, Ending.stuck, Ending.creeping), [])
  for edit peak in found.model.peaks { peak.shape = :mixed }
  (found.model, found.range) =
    (sharing(found.model, true, true), Range { low: 1400.0, high: 1450.0 })
  expect found.message().ends_with(
    " The shared width was held by a peak outside the range. The shared mix was held by a peak outside the range."
  )
  expect not found.is_clean()
}

test "only a fit that settled without doubts is called settled" (
  ending: Ending?,
  doubts: List<Doubt>,
) {
  is_good = ending == :settled and doubts.is_empty()
  expect report_of(ending, doubts).message().contains("Settled") == is_good
}

test "errors are given only where they can be trusted" {
  // Peak 2 overlaps both of the others, which don't overlap each other.
  for (doubt, withheld) in [
    (Doubt.inseparable(1, 3), [true, true, true]),
    (Doubt.loose(1), [true, true, false]),
    (Doubt.loose(3), [false, true, true]),
  ] {
    expect [0, 1, 2].map(peak => report_of(:settled, [doubt]).errors(peak) is none) == withheld
  }

  expect report_of(:settled, []).errors(each(0..3)) is not none
  expect report_of(each(none, Ending.stuck, Ending.creeping), []).errors(0) is none
}

type Known = nothing | center | width | height | area | every_width

// Makes up a band of overlapping peaks, and fits it from a rough guess in which something that's
// known is locked at its true value. Returns the truth and the report.
fn fit_made_up_band(count: Size, known: Known, seed: u64) -> (Model, Report) {
  var rng = random.new(seed), peaks = List<Peak>(), center = 40.0
  for number in 1..=count {
    shape = if rng.below(4) == 0 { Shape.lorentzian } else { Shape.gaussian }
    peaks.push(Peak.new(number, shape, center, 8.0 + 8.0 * rng.float(), 2.0 + 6.0 * rng.float()))
    center += 1.0 + 13.0 * rng.float()
  }

  truth = on_flat_baseline(peaks)
  chosen = rng.below(count)
  var start = copy truth
  for index, peak in truth.peaks {
    edit guess = start.peaks[index]
    guess.center.number += 6.0 * rng.normal()
    guess.width.number *= (0.2 * rng.normal()).exp()
    guess.size.number *= (0.2 * rng.normal()).exp()
    if index != chosen and known != :every_width { continue }
    match known {
      :nothing => {}
      :center => guess.center = Value { ..peak.center, is_locked: true }
      :width | :every_width => guess.width = Value { ..peak.width, is_locked: true }
      :height => guess.size = Value { ..peak.size, is_locked: true }
      :area => guess = with_area_locked(guess, peak.area())
    }
  }

  measured = measure(truth, 0.015 + 0.07 * rng.float(), seed + 1_000_000)
  (truth, fit_to(measured, start).report())
}

// Whether some true peak is within five errors of this one, in each value that has an error.
fn is_near_truth(truth: Model, peak: Peak, errors: Errors) -> Bool {
  truth.peaks.any(
    real => [
      (peak.center.number - real.center.number, errors.center),
      (peak.width.number - real.width.number, errors.width),
      (peak.height() - real.height(), errors.height),
      (peak.area() - real.area(), errors.area),
    ].all(((miss, error)) => error == 0.0 or miss.abs() <= 5.0 * error)
  )
}

// The harm to rule out is a ± figure beside a value that's far from the truth. Noise makes that
// happen now and then whatever the rule, so this limits how often, and README.md says where.
test "whatever is locked, values that are given with errors are seldom far from the truth" {
  set_time_limit(120s)
  count = each(2, 3)
  var answered = 0, misled = 0
  for known in Known.all {
    var settled = 0
    for seed in 0..50 {
      (truth, found) = fit_made_up_band(count, known, u64(seed))
      var are_near = List<Bool>()
      for index, peak in found.model.peaks {
        if found.errors(index) is some(errors) { are_near.push(is_near_truth(truth, peak, errors)) }
      }

      for index in found.found.rival?.moved else [] {
        expect found.found.doubts.any(doubt => doubt.is_about(found.model.peaks[index]))
      }

      if found.verdict() is :settled { settled += 1 }
      if not are_near.is_empty() { answered += 1 }
      if are_near.has(false) { misled += 1 }
    }

    // Doubting everything would be no use either.
    expect settled >= if count == 2 { 30 } else { 10 }
  }

  expect misled * 100 <= answered
}

test "for three lines that are alike, two errors cover the true area 95 times in 100" {
  set_time_limit(120s)
  (widths, mixes) = (each(false, true), each(false, true))
  var rng = random.new(1), given = 0, covered = 0
  for _ in 0..60 {
    var peaks = List<Peak>(), center = 38.0
    mix = rng.float()
    for number in 1..=3 {
      peaks.push(helpers.mixed(number, center, 8.0, 4.0 + 6.0 * rng.float(), mix))
      center += 8.0 + 4.0 * rng.float()
    }

    guesses =
      peaks.map(peak => Peak.new(peak.number, :mixed, peak.center.number + rng.normal(), 6.0, 6.0))
    measured = measure(on_flat_baseline(peaks), 0.02, u64(rng.below(1_000_000)))
    found = fit_to(measured, sharing(on_flat_baseline(guesses), widths, mixes)).report()
    for index, peak in found.model.peaks {
      errors = found.errors(index) else continue
      given += 1
      if peak.area().is_near(peaks[index].area(), 2.0 * errors.area) { covered += 1 }
    }
  }

  expect given == 180 and 162 <= covered < 180
}

// Counts the events that come at random in a time when `mean` are expected.
fn poisson(edit rng: random.Rng, mean: F64) -> F64 {
  var count = 0.0, left = mean + (1.0 - rng.float()).ln()
  while left > 0.0 {
    count += 1.0
    left += (1.0 - rng.float()).ln()
  }

  count
}

test "the errors of counted lines, weak or strong, seldom leave the truth far outside" {
  set_time_limit(120s)
  (shape, width, height, background) = each(
    (Shape.gaussian, 11.0, 5000.0, 10.0),
    (Shape.gaussian, 30.0, 300.0, 1.0),
    (Shape.gaussian, 20.0, 500.0, 100.0),
    (Shape.lorentzian, 16.0, 2000.0, 5.0),
  )

  truth = on_level(background, [Peak.new(1, shape, 500.0, width, height)])
  var rng = random.new(1), misled = 0
  for _ in 0..200 {
    measured = Grid { count: 1000 }.read_off(truth, (_, mean) => poisson(edit rng, mean))
    found = fit_to(measured, truth).report()
    errors = found.errors(0) else panic("a clear line has errors")
    if not is_near_truth(truth, found.model.peaks[0], errors) { misled += 1 }
  }

  expect misled <= 200 / 50
}

// Fits two lone peaks to data that wobble by 1, but by `noise` within half a width of the second.
fn fit_with_noisy_peak(noise: F64, height: F64, are_alike: Bool = false) -> Report {
  shape = if are_alike { Shape.mixed } else { Shape.gaussian }
  truth = on_level(10.0, [
    Peak.new(1, shape, 200.0, 20.0, 900.0),
    Peak.new(7, shape, 600.5, 20.0, height),
  ])
  measured = Grid { count: 1000 }.read_off(
    truth,
    (x, y) => y + wobble(x) * if 590 < x <= 610 { noise } else { 1.0 },
  )
  fit_to(measured, sharing(truth, are_alike, are_alike)).report()
}

test "errors are widened from a ratio of 2, and only for the peak that has it" {
  even = fit_with_noisy_peak(1.0, 900.0)
  noise = each(1.9, 2.2, 8.0)
  found = fit_with_noisy_peak(noise, 900.0)
  overall = (0.98 + 0.02 * noise * noise).sqrt()
  is_widened = noise / overall > 2.0
  for peak, expected in [overall, if is_widened { noise } else { overall }] {
    growth = (found.errors(peak)?.area else 0.0) / (even.errors(peak)?.area else 0.0)
    expect growth.is_near(expected, expected / 50.0)
  }

  expect found.message().contains("under peak 7,") == is_widened and found.is_clean() != is_widened
  expect not found.message().contains("peak 1")
}

test "doubts go by the widened errors, and don't blame a distant peak for them" {
  found = fit_with_noisy_peak(30.0, 40.0)
  expect found.message() == "The data don't pin down peak 7. Lock a known value, or delete a peak."
  expect found.errors(0) is not none and found.errors(1) is none
}

test "a shared value's error is widened by its noisiest peak, and the others by their own" {
  even = fit_with_noisy_peak(1.0, 900.0, are_alike: true).errors(0) else panic("it's clear")
  found = fit_with_noisy_peak(8.0, 900.0, are_alike: true)
  (some(quiet), some(noisy)) = (found.errors(0), found.errors(1)) else panic("they're clear")
  expect quiet.width == noisy.width and (quiet.width / even.width).is_near(8.0, 0.2)
  expect quiet.mix == noisy.mix and (quiet.mix / even.mix).is_near(8.0, 0.2)
  expect (quiet.area / even.area).is_near(1.5, 0.05)
  expect found.remarks() == ["The residuals are larger under peak 7, so its errors are widened."]
}

test "a peak in doubt is named if it has widened a shared error that's given" {
  found = fit_with_noisy_peak(30.0, 20.0, are_alike: true)
  expect found.errors(0) is not none and found.errors(1) is none
  expect found.verdict() == :undetermined and found.message().contains("larger under peak 7,")
}

test "a peak with no points within half a width of its center isn't widened" {
  var truth = on_level(10.0, [Peak.new(1, :lorentzian, 500.5, 0.9, 9000.0)])
  truth.peaks[0].width.is_locked = true
  measured = Grid { count: 1000 }.read_off(truth, (x, mean) => mean + wobble(x) * mean.sqrt())
  found = fit_to(measured, truth).report()
  expect found.errors(0) is not none and not found.message().contains("widened")
}

test "whatever is locked, errors are given from five points to spare, and the verdict is as usual" {
  (locked, spare) = (each(0..=2), each(1..=6))
  var truth = on_level(1.0, [Peak.new(1, :gaussian, 2.0, 2.0, 100.0)])
  truth.baseline.slope.is_locked = locked >= 1
  truth.peaks[0].width.is_locked = locked >= 2
  noise = each(0.1, 60.0)
  measured = Grid { count: 5 - locked + spare }.read_off(truth, (x, y) => y + noise * wobble(x))
  found = fit_to(measured, truth).report()
  is_clear = noise < 1.0
  if is_clear {
    expect found.verdict() == :settled and found.is_clean() == (spare >= 5)
  }

  if spare < 5 or is_clear { expect (found.errors(0) is none) == (spare < 5) }
  if spare == 4 and not is_clear { expect found.verdict() == :undetermined }

  remark =
    "Only {spare} {if spare == 1 { "point" } else { "points" }} to spare, too few to give errors."
  expect found.message().contains(remark) == (spare < 5)
}
