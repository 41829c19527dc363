// A fit names the peaks outside its range that it took as exact.
import ./desks { Desk, large_screen, two_peaks, typed_in }
import ./helpers { measure, on_flat_baseline, sample }
import ./model { Peak, Shape }
import ./readback { remarks }
import ./saving
import ./spectrum { Range }
import ./work { Work }

test "a rough peak just outside the range is named" with saving {
  var begun = Work.new(sample())
  begun.set_range(Range { low: 1393.8, high: 1508.8 })
  var desk = Desk.with_work(begun, large_screen)
  keys =
    typed_in("g", 1440, 46, 60.0) + typed_in("g", 1492, 40, 100.0) + typed_in("l", 1541, 40, 70.0)
  expect desk.fit_and_save(keys) == "settled"
  expect desk.row("1 Gaussian").ends_with("3459 ±106")
    and desk.row("2 Gaussian").ends_with("4785 ±243")
  expect remarks() == "Peak 3 is outside the range, and was taken as exact."
}

data Neighbor { shape: Shape, center: u8, height: i8, is_locked: Bool }

test "whatever peaks and dips are around the range, those that reach into it are named" (
  first: Neighbor,
  second: Neighbor,
  is_stopped: Bool,
) with saving {
  set_time_limit(120s)
  var peaks: List<Peak> = [Peak.new(1, :gaussian, 50.0, 8.0, 8.0)]
  for at, neighbor in [first, second] {
    center = F64(neighbor.center % 101)
    var peak = Peak.new(2 + at, neighbor.shape, center, 20.0, F64(neighbor.height) / 8.0)
    is_locked = neighbor.is_locked
    (peak.center.is_locked, peak.width.is_locked, peak.size.is_locked) =
      (is_locked, is_locked, is_locked)
    peaks.push(peak)
  }

  var begun = Work.new(measure(on_flat_baseline(peaks), 0.1))
  begun.set_model(on_flat_baseline(peaks))
  begun.set_range(Range { low: 35.0, high: 65.0 })
  var desk = Desk.with_work(begun, large_screen)
  _ = desk.press(if is_stopped { "ff" } else { "f" })
  _ = desk.wait_for_fit()
  _ = desk.save_and_compare()
}

test "a neighbor is named even if it was fitted earlier" with saving {
  var desk = two_peaks()
  expect desk.fit_and_save("") == "settled" and remarks() == ""
  desk.state.window.show(Range { low: 0.0, high: 60.0 })
  expect desk.fit_and_save("r") == "settled" and remarks().starts_with("Peak 2 is outside")
  expect desk.state.work.draft.report?.is_clean() == false
}
