// Draws the spectrum, with its axes and the cursor.
import extra/tui { Frame, Style }
import ./dots { Axis, Dots }
import ./numbers
import ./spectrum { Point, Range, Spectrum }
import ./viewport { Viewport }

// The columns for the labels of the y axis, unless they need more.
pub const usual_margin = 7

const muted = Style { dim: true }
const cursor_style = Style { bold: true }

// A rectangle of cells, and what its dots stand for.
type Panel { left: Int, top: Int, columns: Size, rows: Size, across: Axis, up: Axis }

fn Panel.new(left: Int, top: Int, columns: Size, rows: Size, view: Range, heights: Range) -> Panel {
  across = Axis { range: view, dots: 2 * columns }
  Panel { left, top, columns, rows, across, up: Axis { range: heights, dots: 4 * rows } }
}

fn Panel.column(self, x: F64) -> Int { @left + @across.dot(x) / 2 }
fn Panel.row(self, y: F64) -> Int { @top + @rows - 1 - @up.dot(y) / 4 }

pub fn draw(edit frame: Frame, measured: Spectrum, window: Viewport) {
  visible = measured.within(window.view)
  heights = heights_of(if visible.is_empty() { measured.points } else { visible })
  rows = frame.rows - 2
  y_ticks = ticks(heights, rows / 2)
  var margin = usual_margin
  for tick in y_ticks { margin = max(margin, tick.label.size + 2) }
  columns = frame.columns - margin
  if rows < 1 or columns < 1 { return frame.put(0, 0, "No room for the plot", muted) }

  panel = Panel.new(margin, 0, columns, rows, window.view, heights)
  draw_frame(edit frame, panel, y_ticks, window.cursor)
  var picture = Dots.new(columns, rows)
  picture.plot(visible, panel.across, panel.up, Style {})
  picture.draw(edit frame, panel.left, panel.top)
  draw_x_axis(edit frame, panel, window.cursor)
}

// A range that holds every point's y, with a little room below for the baseline.
fn heights_of(points: [Point]) -> Range {
  var low = points[0].y, high = points[0].y
  for point in points { (low, high) = (min(low, point.y), max(high, point.y)) }
  if high > low { return Range { low: low - (high - low) / 25.0, high } }
  spare = max(high.abs(), 1.0)
  Range { low: low - spare, high: high + spare }
}

type Tick { at: F64, label: Text }

// Round numbers that divide the range into at most this many parts.
fn ticks(range: Range, parts: Int) -> List<Tick> {
  most = max(parts, 3)
  step = numbers.round_step(range.length() / F64(most))
  first = (range.low / step).ceil()
  var found = List<Tick>()
  for index in 0..=most {
    at = (first + F64(index)) * step
    if range.has(at) { found.push(Tick { at, label: numbers.rounded(at, step) }) }
  }

  found
}

// Draws the y axis and the cursor's line, which the dots will cover wherever they meet it.
fn draw_frame(edit frame: Frame, panel: Panel, y_ticks: [Tick], cursor: F64) {
  for row in panel.top..panel.top + panel.rows {
    frame.put(panel.left - 1, row, "│", muted)
    frame.put(panel.column(cursor), row, "┊", cursor_style)
  }

  for tick in y_ticks {
    frame.put(0, panel.row(tick.at), "{tick.label} ┤".pad_start(panel.left), muted)
  }
}

fn draw_x_axis(edit frame: Frame, panel: Panel, cursor: F64) {
  row = panel.top + panel.rows
  frame.put(panel.left - 1, row, "└{"─".repeat(panel.columns)}", muted)

  var next_free = 0
  for tick in ticks(panel.across.range, panel.columns / 7) {
    column = panel.column(tick.at)
    frame.put(column, row, "┬", muted)
    start = min(column - tick.label.size / 2, frame.columns - tick.label.size)
    if start >= next_free {
      frame.put(start, row + 1, tick.label, muted)
      next_free = start + tick.label.size + 1
    }
  }

  frame.put(panel.column(cursor), row, "▲", cursor_style)
}
