import ./desks { Desk, back_tab, guess_at_line, right, small_screen, three_alike }
import ./helpers { lone_line, sample }
import ./keys
import ./readback { compare_peak, saved_peaks }
import ./saving
import ./spectrum

test "the table scrolls to the selected peak" {
  var desk = Desk.new(sample())
  screen = desk.press("g{right}".repeat(12))
  expect screen.contains("12 peaks")
    and screen.contains("12 Gaussian")
    and not screen.contains("3 Gaussian")
}

test "a locked center is shown in full, however far it is from 0" {
  var desk = Desk.new(spectrum.parse("15797.9 0\n15798 1\n15798.1 0"))
  expect desk.selection("g\r15798.0042\rk") == "15798.0042 locked"
}

test "locking a peak's value never makes it less exact on the screen" {
  offset = each(0.0, 1e3, -1e5, 2.4e10)
  var desk = Desk.new(spectrum.parse("{offset} 0\n{offset + 1.0} 1\n{offset + 2.0} 0"), (140, 30))
  (moves, typed) = each(("", offset + 1.2345678), ("v", 0.12345678), ("vv", 1.2345678e9))
  free = desk.selection("g{moves}\r{typed}\r").to_float() else panic("it's a number")
  locked = desk.selection("k").trim_suffix(" locked").to_float() else panic("it's a number")
  expect (locked - typed).abs() <= (free - typed).abs()
}

test "the errors give way on a narrow screen, and a shared width closes up the columns"
    with saving {
  var desk = Desk.new(lone_line(), small_screen)
  _ = desk.press("{guess_at_line}f")
  expect desk.wait_for_fit()
    .lines()
    .has("1 Gaussian     200.00 ±0.03  20.00 ±0.07  50.00 ±0.16  1064 ±4")

  desk.session.resize((62, 24))
  expect desk.press("s").lines().has("1 Gaussian     200.00      20.00       50.00       1064")
  expect desk.press_and_serve("").contains("Saved in")
    and readback.figures("area", 1) == ["1064.4 ±3.6"]

  desk.session.resize(small_screen)
  _ = desk.press("Vjf")
  expect desk.wait_for_fit()
    .lines()
    .has("1 Gaussian  200.00 ±0.03  20.00 ±0.07 shared  50.00 ±0.16  1064 ±4")
}

test "on 80 by 24, three Mixed peaks show all their values and marks, however many are locked"
    with saving {
  var desk = three_alike()
  expect desk.fit_and_save("vvj{back_tab}j{back_tab}jvvj\tj\tj") == "settled"
  _ = desk.press(each("", "k", "kvkvvkvk", "kvvkvkvk{back_tab}kvvk"))
  _ = desk.save_and_compare()

  desk.session.resize(small_screen)
  screen = desk.press("0")
  for row in saved_peaks() {
    line = screen.lines()
        .first_where(line => line.starts_with("{readback.cell(row, "peak")} Mixed"))
      else panic("a peak is missing")
    var bare = copy row
    for name in ["center", "width", "height", "area", "mix"] { bare["{name}_error"] = "" }
    compare_peak(line.replace(" L", " locked").replace(" S", " shared"), bare)
  }

  help = desk.press("?")
  expect keys.help.all(((key, meaning)) => help.contains("{key.pad_end(12)}{meaning}"))
  expect help.contains(" g l m ") and help.contains(" j ")
}
