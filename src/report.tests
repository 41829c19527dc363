import ./helpers { rough_band }

fn report_of(ending: Ending?, take doubts: List<Doubt>, has_pattern: Bool = false) -> Report {
  errors = Errors { center: 1.0, width: 1.0, height: 1.0, area: 1.0 }
  found = Assessment { errors: [errors, errors, errors], doubts, has_pattern }
  Report { model: rough_band(), range: Range { low: 0.0, high: 1.0 }, steps: 7, ending, found }
}

test "each way that a fit can end has its own words" {
  expect report_of(:settled, []).message() == "Settled after 7 steps."
  expect report_of(none, []).message().starts_with("Stopped after 7 steps")
  expect report_of(:stuck, []).message().starts_with("Stalled after 7 steps: no step helps")
  expect report_of(:settled, [:loose(1), :loose(3)])
    .message()
    .starts_with("The data don't pin down peak 1 or 3.")
  expect report_of(:settled, [:loose(3), :inseparable(1, 2)])
    .message()
    .starts_with("Can't tell peaks 1 and 2 apart.")
}

test "a stall doesn't hide an overlap, and settling doesn't hide a pattern" {
  stalled = report_of(:creeping, [:inseparable(1, 2)]).message()
  expect stalled.starts_with("Stalled") and stalled.contains("Can't tell peaks 1 and 2 apart.")

  patterned = report_of(:settled, [], has_pattern: true)
  expect patterned.message().contains("a peak may be missing") and not patterned.is_clean()
}

test "only a fit that settled without doubts is called settled" (
  ending: Ending?,
  doubts: List<Doubt>,
) {
  is_good = ending == :settled and doubts.is_empty()
  expect report_of(ending, doubts).message().contains("Settled") == is_good
}

test "errors are given only where they can be trusted" {
  // Peak 2 overlaps both of the others, which don't overlap each other.
  for (doubt, withheld) in [
    (Doubt.inseparable(1, 3), [true, true, true]),
    (Doubt.loose(1), [true, true, false]),
    (Doubt.loose(3), [false, true, true]),
  ] {
    expect [0, 1, 2].map(peak => report_of(:settled, [doubt]).errors(peak) is none) == withheld
  }

  expect report_of(:settled, []).errors(each(0..3)) is not none
  expect report_of(each(none, Ending.stuck, Ending.creeping), []).errors(0) is none
}
