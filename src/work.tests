import random
import ./helpers { lumpy_band, measure, on_flat_baseline, rough_band, sample }
import ./model { Peak, Shape }

fn ready_to_fit() -> Work {
  var work = Work.new(sample())
  work.set_range(lumpy_band)
  work.set_model(rough_band())
  work
}

test "a whole fit is undone at once, even while it's running" {
  var work = ready_to_fit()
  work.start_fit()
  for _ in 0..each(0, 2, 100) { work.advance() }
  expect work.undo() and work.running is none
  expect work.draft.model == rough_band() and work.draft.report is none
}

test "a stopped fit keeps its last step, and can be taken up again" {
  var work = ready_to_fit()
  work.start_fit()
  work.advance()
  reached = work.draft.model
  work.stop_fit()
  work.advance()
  expect work.draft.model == reached and reached != rough_band()
  expect work.draft.report?.verdict() == :stopped

  work.start_fit()
  while work.running is not none { work.advance() }
  expect work.draft.report?.verdict() == :settled
}

test "a change clears the verdict, and undoing it brings the verdict back" {
  var work = ready_to_fit()
  work.start_fit()
  while work.running is not none { work.advance() }
  work.set_model(work.draft.model)
  expect work.draft.report is not none

  if each(true, false) { work.set_model(rough_band()) } else { work.set_range(sample().extent) }
  expect work.draft.report is none
  expect work.undo() and work.draft.report?.verdict() == :settled
}

type Action = move_peak(u8) | end_range(u8) | start | advance | stop | undo

test "undo retraces any series of actions" (actions: List<Action>) {
  var work = Work.new(measure(on_flat_baseline([Peak.new(1, :gaussian, 40.0, 10.0, 8.0)]), 0.1))
  var expected = List<(Model, Range)>()
  for action in actions {
    before = (work.draft.model, work.draft.range)
    match action {
      :move_peak(to) =>
        work.set_model(on_flat_baseline([Peak.new(1, :gaussian, F64(to), 9.0, 5.0)]))
      :end_range(at) => work.set_range(Range { low: 0.0, high: 20.0 + F64(at) })
      :start => work.start_fit()
      :advance => work.advance()
      :stop => work.stop_fit()
      :undo => expect work.undo() == not expected.is_empty()
    }

    after = (work.draft.model, work.draft.range)
    match action {
      :move_peak(_) | :end_range(_) => if after != before { expected.push(before) }
      :start => expected.push(before)
      :advance | :stop => {}
      :undo => expect after == (expected.pop() else before)
    }
  }
}

test "a new range takes the peaks as they are now, and not as they were first dropped" {
  var work = Work.new(measure(on_flat_baseline([Peak.new(1, :gaussian, 40.0, 10.0, 8.0)]), 0.1))
  work.set_model(on_flat_baseline([Peak.new(1, :gaussian, 48.0, 10.0, 5.0)]))
  expect work.fit_to_end().verdict() == :settled

  (range, is_fitted) =
    each((Range { low: 0.0, high: 41.0 }, true), (Range { low: 47.0, high: 100.0 }, false))
  work.set_range(range)
  expect equations.takes_part(work.draft.model.peaks[0], range) == is_fitted
}

fn Work.fit_to_end(edit self) -> Report {
  @start_fit()
  while @running is not none { @advance() }
  @draft.report else panic("a fit that ends has a verdict")
}

test "in any range of the sample, a second fit frees the same values and has the same doubts" {
  set_time_limit(120s)
  var rng = random.new(u64(each(0..150))), work = Work.new(sample())
  low = 1100.0 + 750.0 * rng.float()
  range = Range { low, high: low + 40.0 + 100.0 * rng.float() }
  work.set_range(range)
  for _ in 0..2 {
    (shape, x) = (Shape.all[rng.below(2)], low + range.length() * rng.float())
    var next = work.draft.model
    next.peaks.push(guess.peak(work.spectrum.value, next, shape, Range { low: x, high: x }, 80.0))
    work.set_model(next)
  }

  free = equations.free_positions(work.draft.model, range)
  first = work.fit_to_end()
  expect equations.free_positions(work.draft.model, range) == free

  // A fit that stalled may get further.
  if first.verdict() is :stalled { return }
  second = work.fit_to_end()
  expect second.verdict() == first.verdict()
  expect [0, 1].all(peak => second.errors(peak) == first.errors(peak))
}
