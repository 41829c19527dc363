// A Session runs the view with no terminal.
import extra/tui { Frame }
import ./helpers { sample }
import ./spectrum { Point, Range, Spectrum }

const left = "\x1b[D"
const right = "\x1b[C"

type Desk { state: App, session: ui.Session }

fn Desk.new(take measured: Spectrum, size: (Int, Int) = (107, 30)) -> Desk {
  Desk { state: App.new("sample", measured), session: ui.Session.new(size) }
}

// Types the keys, and returns the screen.
fn Desk.frame(edit self, typed: Str = "") -> Frame {
  @session.send_keys(typed)
  @session.render((edit provider) => with ui.View = edit provider { show(edit @state) })
}

fn Desk.press(edit self, typed: Str) -> Text { @frame(typed).text() }

fn is_braille(char: Char) -> Bool { 0x2800 < Int(char) <= 0x28ff }

test "the keys move the cursor, zoom and pan" {
  var desk = Desk.new(sample())
  expect desk.press("").contains("x 1500")
  expect desk.press("{right}{right}{left}..,").contains("x 1590")
  expect desk.press("++>").contains("x 1652.5") and not desk.press("").contains("1200")
  expect desk.press("0").contains("1200")
}

test "a spike of one point reaches the top of the plot, at any size of screen" (
  at: u16,
  columns: u8,
  rows: u8,
) {
  spike = at % 3000
  points = List.filled_by(3000, x => Point { x: F64(x), y: if x == spike { 9.0 } else { 1.0 } })
  var desk = Desk.new(Spectrum.new(points), (20 + columns / 2, 16 + rows / 16))
  top_row = desk.press("").lines()[1].char_list()
  expect top_row.count(char => is_braille(char)) == 1

  margin = plot.usual_margin
  expected = margin + spike * (20 + columns / 2 - margin) / 2999
  expect top_row.find_where(char => is_braille(char)) is some(column)
    and (column - expected).abs() <= 1
}

test "a flat spectrum, and a gap with no measurements, can be drawn" {
  var desk = Desk.new(spectrum.parse("0 5\n1 5\n100 5"))
  expect desk.press("").char_list().any(char => is_braille(char))
  expect desk.press("++").contains("x 50.00") and desk.press("g").lines()[22].has('1')
}

test "a screen of any size can be drawn" (columns: u8, rows: u8) {
  var desk = Desk.new(spectrum.parse("0 5\n1 7\n100 5"), (Int(columns), rows / 4))
  expect desk.frame().columns == columns
}

test "g and l drop peaks at the cursor, each drawn in its own color, and u takes them back" {
  var desk = Desk.new(sample())
  runs = desk.frame("{left}g,,,,{right}l").runs()
  peaks = desk.state.work.draft.model.peaks
  expect peaks.map(peak => peak.shape) == [:gaussian, :lorentzian]
  expect peaks[0].center.number.is_near(1490.0, 5.0) and peaks[1].center.number.is_near(1180.0, 5.0)
  for style in [palette.of_peak(1), palette.of_peak(2), palette.fitted_curve] {
    expect runs.any(
      row => row.any(
        run => run.style == style and run.text.char_list().any(char => is_braille(char))
      )
    )
  }

  expect not desk.press("uu").contains("Nothing to undo")
    and desk.state.work.draft.model.peaks.is_empty()
  expect desk.press("u").contains("Nothing to undo") and not desk.press("+").contains("Nothing")
}

test "the range is chosen by its ends or from the view, and zooming leaves it alone" {
  var desk = Desk.new(sample())
  _ = desk.press(",[..]+++>")
  expect desk.state.work.draft.range == Range { low: 1420.0, high: 1580.0 }
  _ = desk.press("z")
  expect desk.state.window.view == Range { low: 1420.0, high: 1580.0 }
  _ = desk.press("0r")
  expect desk.state.work.draft.range == Range { low: 1000.0, high: 2000.0 }
}

test "marking one end past the other opens the range out again" {
  var desk = Desk.new(sample())
  _ = desk.press("].[")
  expect desk.state.work.draft.range == Range { low: 1580.0, high: 2000.0 }
  _ = desk.press(",]")
  expect desk.state.work.draft.range == Range { low: 1000.0, high: 1500.0 }
  expect desk.press(".......[").contains("would be empty")
}
