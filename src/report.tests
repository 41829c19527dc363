import random
import ./desks { Desk, large_screen }
import ./helpers {
  Grid, fit_to, is_near_truth, measure, on_flat_baseline, on_level, rough_band, with_shared,
  with_area_locked, wobble,
}
import ./model { Shape, Value }
import ./readback { remarks }
import ./saving
import ./spectrum

fn report_of(ending: Ending?, take doubts: List<Doubt>, has_pattern: Bool = false) -> Report {
  errors = Errors { center: 1.0, width: 1.0, height: 1.0, area: 1.0, mix: 0.0 }
  found = Assessment { errors: [errors, errors, errors], doubts, has_pattern }
  Report {
    model: rough_band(),
    range: Range { low: 0.0, high: 1.0 },
    steps: 7,
    spare_points: 90,
    ending,
    found,
  }
}

test "each way that a fit can end has its own words" {
  expect report_of(:settled, []).message() == "Settled after 7 steps."
  expect report_of(none, []).message().starts_with("Stopped after 7 steps")
  expect report_of(:stuck, []).message().starts_with("Stalled after 7 steps: no step helps")
  expect report_of(:settled, [:loose(1), :loose(3)])
    .message()
    .starts_with("The data don't pin down peak 1 or 3.")
  expect report_of(:settled, [:loose(3), :inseparable(1, 2)])
    .message()
    .starts_with("Can't tell peaks 1 and 2 apart.")
}

test "a stall doesn't hide an overlap, and settling doesn't hide a pattern" {
  stalled = report_of(:creeping, [:inseparable(1, 2)]).message()
  expect stalled.starts_with("Stalled") and stalled.contains("Can't tell peaks 1 and 2 apart.")

  patterned = report_of(:settled, [], has_pattern: true)
  expect patterned.message().contains("a peak may be missing") and not patterned.is_clean()
}

test "one sentence names all the widened peaks, and one all the neighbors, in order of number" {
  var found = report_of(:settled, [])
  (found.model.peaks[0].number, found.model.peaks[2].number) = (4, 1)
  (found.found.widened, found.neighbors) = ([0, 1, 2], [5, 3])
  expect found.remarks() == [
    "The residuals are larger under peaks 1, 2 and 4, so their errors are widened.",
    "Peaks 3 and 5 are outside the range, and were taken as exact.",
  ]
}

test "however a fit ends, it says which shared values were held" {
  var found = report_of(each(none, Ending.settled, Ending.stuck, Ending.creeping), [])
  for edit peak in found.model.peaks { peak.shape = :mixed }
  (found.model, found.range) =
    (with_shared(found.model, true, true), Range { low: 1400.0, high: 1450.0 })
  expect found.message().ends_with(
    " The shared width was held by a peak outside the range. The shared mix was held by a peak outside the range."
  )
  expect not found.is_clean()
}

test "only a fit that settled without doubts is called settled" (
  ending: Ending?,
  doubts: List<Doubt>,
) {
  is_good = ending == :settled and doubts.is_empty()
  expect report_of(ending, doubts).message().contains("Settled") == is_good
}

test "errors are given only where they can be trusted" {
  // Peak 2 overlaps both of the others, which don't overlap each other.
  for (doubt, withheld) in [
    (Doubt.inseparable(1, 3), [true, true, true]),
    (Doubt.loose(1), [true, true, false]),
    (Doubt.loose(3), [false, true, true]),
  ] {
    expect [0, 1, 2].map(peak => report_of(:settled, [doubt]).errors(peak) is none) == withheld
  }

  expect report_of(:settled, []).errors(each(0..3)) is not none
  expect report_of(each(none, Ending.stuck, Ending.creeping), []).errors(0) is none
}

type Known = nothing | center | width | height | area | every_width

// Makes up a band of overlapping peaks, and fits it from a rough guess in which something that's
// known is locked at its true value. Returns the truth and the report.
fn fit_made_up_band(count: Size, known: Known, seed: u64) -> (Model, Report) {
  var rng = random.new(seed), peaks = List<Peak>(), center = 40.0
  for number in 1..=count {
    shape = if rng.below(4) == 0 { Shape.lorentzian } else { Shape.gaussian }
    peaks.push(Peak.new(number, shape, center, 8.0 + 8.0 * rng.float(), 2.0 + 6.0 * rng.float()))
    center += 1.0 + 13.0 * rng.float()
  }

  truth = on_flat_baseline(peaks)
  chosen = rng.below(count)
  var start = copy truth
  for index, peak in truth.peaks {
    edit guess = start.peaks[index]
    guess.center.number += 6.0 * rng.normal()
    guess.width.number *= (0.2 * rng.normal()).exp()
    guess.size.number *= (0.2 * rng.normal()).exp()
    if index != chosen and known != :every_width { continue }
    match known {
      :nothing => {}
      :center => guess.center = Value { ..peak.center, is_locked: true }
      :width | :every_width => guess.width = Value { ..peak.width, is_locked: true }
      :height => guess.size = Value { ..peak.size, is_locked: true }
      :area => guess = with_area_locked(guess, peak.area())
    }
  }

  measured = measure(truth, 0.015 + 0.07 * rng.float(), seed + 1_000_000)
  (truth, fit_to(measured, start).report())
}

// The harm to rule out is a ± figure beside a value that's far from the truth. Noise makes that
// happen now and then whatever the rule, so this limits how often, and README.md says where.
test "whatever is locked, values that are given with errors are seldom far from the truth" {
  set_time_limit(120s)
  count = each(2, 3)
  var answered = 0, misled = 0
  for known in Known.all {
    var settled = 0
    for seed in 0..50 {
      (truth, found) = fit_made_up_band(count, known, u64(seed))
      var are_near = List<Bool>()
      for index, peak in found.model.peaks {
        if found.errors(index) is some(errors) { are_near.push(is_near_truth(truth, peak, errors)) }
      }

      if found.found.contest is :tied_with(rival) {
        for index in rival.moved {
          expect found.found.doubts.any(doubt => doubt.is_about(found.model.peaks[index]))
        }
      }

      if found.verdict() is :settled { settled += 1 }
      if not are_near.is_empty() { answered += 1 }
      if are_near.has(false) { misled += 1 }
    }

    // Doubting everything would be no use either.
    expect settled >= if count == 2 { 30 } else { 10 }
  }

  expect misled * 100 <= answered
}

test "a fit with four points to spare has no errors, and one with five has" with saving {
  truth = on_level(1.0, [Peak.new(1, :gaussian, 4.0, 3.0, 100.0)])
  count = each(9, 10)
  var desk = Desk.new(Grid { count }.read_off(truth, (x, y) => y + 0.1 * wobble(x)), large_screen)
  expect desk.fit_and_save("g") == "settled"
  if count == 9 {
    expect not desk.press("").contains("±")
    expect remarks() == "Only 4 points to spare, too few to give errors."
  } else {
    expect desk.row("1 Gaussian").ends_with("318.3 ±0.3") and remarks() == ""
  }
}

test "whatever is locked, errors are given from five points to spare, and the verdict is as usual" {
  (locked, spare) = (each(0..=2), each(1..=6))
  var truth = on_level(1.0, [Peak.new(1, :gaussian, 2.0, 2.0, 100.0)])
  truth.baseline.slope.is_locked = locked >= 1
  truth.peaks[0].width.is_locked = locked >= 2
  noise = each(0.1, 60.0)
  measured = Grid { count: 5 - locked + spare }.read_off(truth, (x, y) => y + noise * wobble(x))
  found = fit_to(measured, truth).report()
  is_clear = noise < 1.0
  if is_clear {
    expect found.verdict() == :settled and found.is_clean() == (spare >= 5)
  }

  if spare < 5 or is_clear { expect (found.errors(0) is none) == (spare < 5) }
  if spare == 4 and not is_clear { expect found.verdict() == :undetermined }

  remark =
    "Only {spare} {if spare == 1 { "point" } else { "points" }} to spare, too few to give errors."
  expect found.message().contains(remark) == (spare < 5)
}
