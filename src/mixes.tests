// Typing, nudging and fitting a Mixed peak's mix. fit.tests has how a step treats its limits.
import ./desks { Desk, back_tab, down, large_screen, typed_in, up }
import ./helpers { mixed, sample, scan }
import ./readback { cell, figures, remarks, saved_peaks }
import ./saving

test "a mix is typed, nudged and locked, and t goes round the three shapes" {
  var desk = Desk.new(sample())
  expect desk.peak_after(typed_in("m", 1500, 30, 100.0)).area().is_near(3952.9, 0.05)
  expect desk.refuses("vv\r1.01\r", "from 0 to 1") and desk.refuses("\r-0.01\r", "from 0 to 1")
  nudged = desk.peak_after("\r0.98\r{up}")
  expect nudged.mix.number == 1.0
    and nudged.height() == 100.0
    and nudged.area().is_near(4712.4, 0.05)

  locked = desk.peak_after("\r0.5\rVkv\r1\r")
  expect locked.height().is_near(83.88, 0.005)
  expect desk.selection("k") == "1 locked" and desk.refuses("t", "while the mix is locked")
  expect desk.press("k").contains("  mix") and not desk.press("t").contains("mix")
  plain = desk.peak_after("")
  expect plain.shape == :gaussian
    and plain.height().is_near(123.78, 0.005)
    and plain.size == locked.size

  again = desk.peak_after("tt")
  expect again.shape == :mixed and again.mix.number == 0.5 and again.height().is_near(100.0, 1e-9)
}

test "ten nudges take a new mix exactly to a limit" {
  var desk = Desk.new(sample())
  (key, limit) = each((down, 0.0), (up, 1.0))
  expect desk.peak_after("mV{key.repeat(each(10, 11))}").mix.number == limit
}

test "a mix is never selected on a peak that has none" {
  var desk = Desk.new(sample())
  expect desk.selection("gmV") == "0.500"
  _ = desk.press(each(back_tab, "t", "x", "u", "gV", "gvvvvvvv"))
  expect desk.state.selected is :peak(_, :area)
}

test "a Mixed peak's mix is fitted, and is better known once its area is locked" with saving {
  var desk = Desk.new(scan([mixed(1, 1500.0, 30.0, 100.0, 0.3)], 1300.0), large_screen)
  expect desk.fit_and_save("m") == "settled" and remarks() == ""
  expect figures("width", 2) == ["30.00 ±0.06"] and figures("height", 2) == ["100.00 ±0.16"]
  expect figures("area", 0) == ["3649 ±12"] and figures("mix", 3) == ["0.300 ±0.007"]

  expect desk.fit_and_save("vvv\r3650\rk") == "settled"
  expect cell(saved_peaks()[0], "area") == "3650" and figures("mix", 4) == ["0.3005 ±0.0035"]
}

test "a mix that settles at a limit still counts as free, until it's locked" with saving {
  (true_mix, limit, mix, area) =
    each((-0.02, "0", "0.000 ±0.007", "3193 ±12"), (1.02, "1", "1.000 ±0.008", "4724 ±12"))
  var desk = Desk.new(scan([mixed(1, 1500.0, 30.0, 100.0, true_mix)], 1300.0), large_screen)
  expect desk.fit_and_save("m") == "settled" and remarks() == ""
  expect cell(saved_peaks()[0], "mix") == limit
  expect figures("mix", 3)[0] == mix and figures("area", 0)[0] == area

  expect desk.fit_and_save("Vk") == "settled" and cell(saved_peaks()[0], "locked") == "mix"
  if limit == "0" { expect figures("area", 1) == ["3192.7 ±4.6"] }
}
