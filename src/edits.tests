import server/scenarios
import ./desks { Desk, down, guess_at_line, small_screen, typed_in, up }
import ./helpers { lone_line, mixed, on_flat_baseline, scan }
import ./main { on_machine, open_spectrum, press, saved_area, saved_row }
import ./model { Quantity, Shape }
import ./readback { cell, number, saved_peaks }
import ./saving

const one_peak = on_flat_baseline([Peak.new(1, :gaussian, 40.0, 10.0, 8.0)])

fn targets() -> List<Target> {
  Term.all.map(term => Target.baseline(term))
    + Quantity.all.map(quantity => Target.peak(0, quantity))
}

test "any value can be set, locked and unlocked" {
  target = targets()[each(0..8)]
  (free, number) = match target {
    :baseline(:bend) => (with_lock_toggled(one_peak, target), 3.0)
    :peak(_, :mix) => (on_flat_baseline([Peak.new(1, :mixed, 40.0, 10.0, 8.0)]), 0.3)
    else => (one_peak, 3.0)
  }

  set = with_number(free, target, number)
  expect value_of(set, target).number.is_near(number, 1e-12)

  locked = with_lock_toggled(set, target)
  expect value_of(locked, target) == Value { ..value_of(set, target), is_locked: true }
  expect with_number(locked, target, 4.0) fails :locked
  expect not value_of(with_lock_toggled(locked, target), target).is_locked
  expect nudged(free, target, -1.0, 100.0, 10.0) < value_of(free, target).number
}

test "a nudge is a tenth of the width for a center or a width, and goes by the plot for a height"
    with saving {
  var desk = Desk.new(lone_line(), small_screen)
  _ = desk.press("{guess_at_line}VV{up}{up}{down}v{up}v{up}")
  expect desk.save_and_compare() == "not_fitted"
  for (name, expected) in [("center", 202.0), ("width", 22.0), ("height", 41.0608)] {
    expect number(cell(saved_peaks()[0], name)).is_near(expected, 1e-9)
  }
}

test "widening a peak keeps its height, or its area if that's locked" {
  sized = with_number(one_peak, :peak(0, :area), 50.0)
  expect with_number(sized, :peak(0, :width), 20.0).peaks[0].height() == sized.peaks[0].height()

  locked = with_lock_toggled(one_peak, :peak(0, :area))
  wider = with_number(locked, :peak(0, :width), 20.0).peaks[0]
  expect wider.area() == one_peak.peaks[0].area() and wider.height().is_near(4.0, 1e-12)
  expect with_other_shape(locked, 0).peaks[0].area() == one_peak.peaks[0].area()
}

test "a Mixed peak's typed area is locked exactly, unless another value has changed it since" {
  area = F64(each(3600..3700))
  typed =
    with_number(on_flat_baseline([Peak.new(1, :mixed, 40.0, 30.1, 8.0)]), :peak(0, :area), area)
  expect with_lock_toggled(typed, :peak(0, :area)).peaks[0].area() == area
  expect with_number(typed, :peak(0, :width), 60.2).peaks[0].area().is_near(2.0 * area, 1e-9)
}

test "a locked height or area can't be changed by way of the other" {
  (first, second) = each((Quantity.height, Quantity.area), (Quantity.area, Quantity.height))
  locked = with_lock_toggled(one_peak, :peak(0, first))
  expect with_number(locked, :peak(0, second), 1.0) fails :other_locked
  expect with_lock_toggled(locked, :peak(0, second)) fails :both_locked
}

test "for any shape, the advice names just the values that could still move the height or the area" {
  (first, second) = each((Quantity.height, Quantity.area), (Quantity.area, Quantity.height))
  peak = Peak.new(1, each(Shape.all), 40.0, 10.0, 8.0)
  locked = with_lock_toggled(on_flat_baseline([peak]), :peak(0, first))
  _ = with_lock_toggled(locked, :peak(0, second)) catch refusal {
    (_, some(advice)) = refusal.message.cut_text(" Lock ") else panic("it gives no advice")
    for quantity in Quantity.all.filter(other => other != first and other != second) {
      changed = with_number(locked, :peak(0, quantity), 0.25)
      matters = value_of(changed, :peak(0, second)) != value_of(locked, :peak(0, second))
      expect advice.contains(quantity.name) == matters
    }

    return
  }

  panic("both were locked")
}

test "a Mixed peak's area is held by locking what the advice names" with scenarios {
  on_machine(() => {
    program = open_spectrum(scan([mixed(1, 200.0, 30.0, 100.0, 0.3)]))
    press(program, "{typed_in("m", 200, 30, 100.0)}kvk", "Lock the width and mix to hold both.")
    press(program, "vkvvkf", "Settled")
    press(program, "Sout\r", "Saved in out")
    expect saved_row("out", "1")[10] == "width height mix"
    expect saved_area("out", "1") == "3952.9 ±0.0"

    press(program, "x{typed_in("g", 200, 30, 100.0)}kvk", "Lock the width to hold both.")
  })
}

expect with_number(one_peak, :peak(0, :width), 0.0) fails :not_positive
expect with_number(one_peak, :peak(0, :center), -1e101) fails :too_large

test "moving the pivot keeps the curve" {
  line = Baseline { ..Baseline.straight(10.0, 1.0, 0.5), bend: Value { number: 0.25 } }
  moved = repivoted(line, 30.0)
  x = each(0.0, 7.0, 50.0)
  expect moved.pivot == 30.0 and moved.at(x) == line.at(x)
}
