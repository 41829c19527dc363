import ./desks { Desk, back_tab, down, escape, left, right, rough_in_band, small_screen, up }
import ./helpers { lone_line, measure, on_flat_baseline, sample, wobble }
import ./model { Peak }
import ./spectrum { Point, Range, Spectrum }

fn is_braille(char: Char) -> Bool { 0x2800 < Int(char) <= 0x28ff }

test "the keys move the cursor, zoom and pan" {
  var desk = Desk.new(sample())
  expect desk.press("").contains("x 1500")
  expect desk.press("{right}{right}{left}..,").contains("x 1590")
  expect desk.press("++>").contains("x 1652.5") and not desk.press("").contains("1200")
  expect desk.press("0").contains("1200")
}

test "a spike of one point reaches the top of the plot, at any size of screen" (
  at: u16,
  columns: u8,
  rows: u8,
) {
  spike = at % 3000
  points = List.filled_by(3000, x => Point { x: F64(x), y: if x == spike { 9.0 } else { 1.0 } })
  var desk = Desk.new(Spectrum.new(points), (20 + columns / 2, 16 + rows / 16))

  // The spike may be before, in or after the fit's range.
  top_row = desk.press(each("", "[", "]")).lines()[1].char_list()
  expect top_row.count(char => is_braille(char)) == 1

  margin = plot.usual_margin
  expected = margin + spike * (20 + columns / 2 - margin) / 2999
  expect top_row.find_where(char => is_braille(char)) is some(column)
    and (column - expected).abs() <= 1
}

test "a spike at either end is still drawn, and taken by r, once the view is full again" {
  (first, step, count, spike, typed, saved) = each(
    (100.3, 1.0, 401, 0, ">", "100.3,500.3,401"),
    (400.0, 1.0, 3601, 0, "+,,-", "400,4000,3601"),
    (153.75, 8.3951, 401, 400, "+-", "153.75,3511.79,401"),
  )

  lines = List.filled_by(count, at => {
    y = if at == spike { 110.0 } else { 10.0 + 0.5 * wobble(at) }
    "{(first + step * F64(at)).to_fixed(4)} {y}"
  })

  var desk = Desk.new(spectrum.parse(lines.join("\n")), small_screen)
  top_row = desk.press(typed).lines()[1].char_list()
  expect top_row.count(char => is_braille(char)) == 1
  expect top_row.find_where(char => is_braille(char))
    == if spike == 0 { plot.usual_margin } else { 79 }
  expect desk.press("r").contains(", {count.with_commas()} points")
  expect desk.text_to_save().contains("\nnot_fitted,{saved},")
}

test "a flat spectrum, and a gap with no measurements, can be drawn" {
  var desk = Desk.new(spectrum.parse("0 5\n1 5\n100 5"))
  expect desk.press("").char_list().any(char => is_braille(char))
  expect desk.press("++").contains("x 50.00")
    and desk.press("g").lines().any(line => line.contains("━") and line.has('1'))
}

test "a screen of any size can be drawn" (columns: u8, rows: u8) {
  var desk = Desk.new(spectrum.parse("0 5\n1 7\n100 5"), (Int(columns), rows / 4))
  expect desk.frame().columns == columns
}

test "g and l drop peaks at the cursor, each drawn in its own color, and u takes them back" {
  var desk = Desk.new(sample())
  runs = desk.frame("{left}g,,,,{right}l").runs()
  peaks = desk.state.work.draft.model.peaks
  expect peaks.map(peak => peak.shape) == [:gaussian, :lorentzian]
  expect peaks[0].center.number.is_near(1490.0, 5.0) and peaks[1].center.number.is_near(1180.0, 5.0)
  for style in [palette.of_peak(1), palette.of_peak(2), palette.fitted_curve] {
    expect runs.any(
      row => row.any(
        run => run.style == style and run.text.char_list().any(char => is_braille(char))
      )
    )
  }

  expect not desk.press("uu").contains("Nothing to undo")
    and desk.state.work.draft.model.peaks.is_empty()
  expect desk.press("u").contains("Nothing to undo") and not desk.press("+").contains("Nothing")
}

test "the range is chosen by its ends or from the view, and zooming leaves it alone" {
  var desk = Desk.new(sample())
  _ = desk.press(",[..]+++>")
  expect desk.state.work.draft.range == Range { low: 1420.0, high: 1580.0 }
  _ = desk.press("z")
  expect desk.state.window.view == Range { low: 1420.0, high: 1580.0 }
  _ = desk.press("0r")
  expect desk.state.work.draft.range == Range { low: 1000.0, high: 2000.0 }
}

test "= zooms in as + does" {
  var desk = Desk.new(lone_line(), small_screen)
  expect desk.press("g==r").contains("range 150.0 to 250.0, 101 points")
}

test "marking one end past the other opens the range out again" {
  var desk = Desk.new(sample())
  _ = desk.press("].[")
  expect desk.state.work.draft.range == Range { low: 1580.0, high: 2000.0 }
  _ = desk.press(",]")
  expect desk.state.work.draft.range == Range { low: 1000.0, high: 1500.0 }
  expect desk.press(".......[").contains("would be empty")
}

test "a value is typed, nudged and locked" {
  var desk = Desk.new(sample())
  expect desk.press("gv\r").contains("Peak 1's width")
  expect desk.selection("40\r") == "40.00" and desk.selection("{up}{up}{down}") == "44.00"
  expect desk.selection("k") == "44 locked"
  expect desk.press(each(up, "\r5\r")).contains("That value is locked.")
  expect desk.selection("k") == "44.00"
}

test "a number that's mistyped or abandoned changes nothing" {
  var desk = Desk.new(sample())
  expect desk.press("gv\rq1\r").contains("That isn't a number.") and not desk.session.has_quit()
  expect desk.press("\r-3\r").contains("A width has to be more than 0.")
  expect not desk.press("\r7{escape}").contains("Peak 1's") and desk.state.work.history.size == 1
}

test "Tab goes round the table, and t and x act on the selected peak" {
  var desk = Desk.new(sample())
  expect desk.press("x").contains("Select a peak")
  expect desk.press("g,g,g\t\tt").contains("1 Lorentzian")
  screen = desk.press("{back_tab}{back_tab}{back_tab}x")
  expect screen.contains("3 Gaussian") and not screen.contains("2 Gaussian")
  _ = desk.press("xx")
  expect desk.state.selected == :baseline(:level)
}

test "b puts the baseline through the measurement at the cursor" {
  var desk = Desk.new(spectrum.parse("0 1\n5 7\n10 3"))
  expect desk.selection("b") == "7" and desk.selection("v") == "0.2"
  expect desk.selection("v") == "0 locked"
}

fn Desk.misfit(self) -> F64 {
  @state.work.draft.model.misfit(@state.work.spectrum.value.within(@state.work.draft.range))
}

test "a fit runs a step at a time, and settles on the sample's true peaks" {
  var desk = Desk.new(sample())
  expect desk.press(rough_in_band).contains("Not fitted.")
  expect desk.press("f").contains("Fitting: step 0")
  for step in 1..=3 {
    before = desk.misfit()
    expect desk.tick().contains("Fitting: step {step}") and desk.misfit() < before
  }

  screen = desk.wait_for_fit()
  expect screen.contains("Settled after") and screen.contains("641 points, rms residual")
  expect desk.misfit().is_near(0.8, 0.01)
  for index, center in [1492.0, 1440.0, 1541.0] {
    expect desk.state.work.draft.model.peaks[index].center.number.is_near(center, 0.2)
  }

  expect screen.contains("±")
    and not desk.press(up).contains("±")
    and desk.press("").contains("Not fitted.")
}

test "the README's first example gives the table that it shows" {
  var desk = Desk.new(sample(), small_screen)
  _ = desk.press(",[...],,g{left.repeat(4)}g.lzf")
  expect desk.wait_for_fit().lines()[16..23] == [
    "baseline at 1554.8  level 12.5949  slope 0.007679  bend 0 locked",
    "peak           center         width        height       area",
    "1 Gaussian     1492.02 ±0.05  40.15 ±0.14  99.83 ±0.16  4266 ±15",
    "2 Gaussian     1439.98 ±0.09  45.87 ±0.28  61.95 ±0.21  3025 ±25",
    "3 Lorentzian   1541.16 ±0.07  29.58 ±0.24  48.06 ±0.20  2234 ±19",
    "range 1390.4 to 1719.2, 658 points, rms residual 0.80714",
    "Settled after 7 steps.",
  ]
}

test "the residual strip holds its scale during a fit, and then magnifies what's left" {
  var desk = Desk.new(sample())
  scale = strip_scale(desk.press("{rough_in_band}f"))
  _ = desk.tick()
  expect strip_scale(desk.tick()) == scale and strip_scale(desk.wait_for_fit()) < scale / 2.0
}

fn strip_scale(screen: Str) -> F64 {
  line = screen.lines().last_where(line => line.contains("┤")) else panic("there's no axis")
  -(line.cut_text("┤").0.trim().to_float() else panic("there's no label"))
}

test "zooming and panning, before a fit or during it, don't change its result" {
  var plain = Desk.new(sample()), restless = Desk.new(sample(), (107, 50))
  _ = plain.press("{rough_in_band}f")
  _ = plain.wait_for_fit()
  _ = restless.press("{rough_in_band}+++++>>f")
  for typed in ["<", "0", "+++"] {
    _ = restless.tick()
    _ = restless.press(typed)
  }

  _ = restless.wait_for_fit()
  expect restless.state.work.draft.model == plain.state.work.draft.model
}

test "a fit can be stopped, and undone" {
  var desk = Desk.new(sample())
  before = desk.press(rough_in_band)
  _ = desk.press("f")
  _ = desk.tick()
  expect desk.press(each("f", escape)).contains("Stopped after 1 step,")
  expect desk.tick().contains("Stopped after 1 step,") and desk.press("u") == before
}

test "the sample's close pair is reported as inseparable" {
  var desk = Desk.new(sample())
  _ = desk.press("..{right}{right}[..]{left},g{right}gf")
  screen = desk.wait_for_fit()
  expect screen.contains("Can't tell peaks 1 and 2 apart.") and not screen.contains("Settled")
}

// This range cuts through the lumpy band, and the fit takes peak 2 out past its end.
const cut_band = ",{left}{left}{left}[.]{left}{left}{left}g{right}{right}g"

test "a peak that a fit took out of the range is still in doubt in the next fit" {
  var desk = Desk.new(sample())
  _ = desk.press("{cut_band}f")
  expect desk.wait_for_fit().contains("Can't tell peaks 1 and 2 apart.")

  // In between, the user may nudge that peak or start the range earlier.
  _ = desk.press(each("f", "{up}f", ",[f"))
  screen = desk.wait_for_fit()
  expect screen.contains("Can't tell peaks 1 and 2 apart.") and not screen.contains("±")
}

test "a peak that wandered off from another is still confused with it in the next fit" {
  var desk = Desk.new(sample())
  _ = desk.press(
    ",,,,{left}{left}[..{right}{right}],{left}g{left}{left}{left}{left}l.{right}{right}{right}{right}g"
  )
  for _ in 0..2 {
    _ = desk.press("f")
    screen = desk.wait_for_fit()
    expect screen.contains("Can't tell peaks 1 and 2 apart.") and not screen.contains("±")
  }
}

test "a wandering peak that's put back by hand is judged by its new place" {
  var desk = Desk.new(sample())
  _ = desk.press("{cut_band}f")
  _ = desk.wait_for_fit()
  _ = desk.press("\r1400\r")
  expect desk.state.work.draft.model.peaks[1].origin().center == 1400.0
}

test "a lock that's been taken off the baseline doesn't stall a fit in a short, distant range" {
  var truth = on_flat_baseline([Peak.new(1, :lorentzian, 50.0, 15.0, 2.0)])
  truth.baseline.bend.number = 1e-4
  var desk =
    Desk.new(Spectrum.new(measure(truth, 0.005).points + [Point { x: -100_000.0, y: 1.0 }]))
  _ = desk.press("k")
  desk.state.window.show(Range { low: 0.0, high: 100.0 })
  _ = desk.press("rkvvk.......lf")
  expect desk.wait_for_fit().contains("Settled")
}

test "a fit that can't start says why" {
  var desk = Desk.new(spectrum.parse("0 1\n5 7\n10 3"))
  expect desk.press("kvkf").contains("Nothing in the range is free")
  expect desk.press("gf").contains("The range has 3 points, and this fit needs at least 4.")
}

test "the help fits on a small screen, and closes" {
  var desk = Desk.new(spectrum.parse("nm counts\n0 1\n5 7"), small_screen)
  expect desk.press("").contains("Took 1 line at the top for a heading.")
  screen = desk.press("?")
  expect keys.help.all(((_, meaning)) => screen.contains(meaning))
  expect desk.press(escape).contains(keys.hints)
}

test "the help takes every key, and q or Enter only closes it" {
  var desk = Desk.new(lone_line(), small_screen)
  before = desk.press("g==r")
  expect desk.press("?g").contains("Esc closes this.")
  expect desk.press(each("q", "\r")) == before and not desk.session.has_quit()
  expect desk.state.work.draft.model.peaks.size == 1
}
