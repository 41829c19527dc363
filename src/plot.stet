// Draws the spectrum and the model, with the residuals in a strip below.
import extra/tui { Frame, Style }
import ./dots { Axis, Dots, Stroke }
import ./model { Baseline, Model, Peak }
import ./numbers
import ./palette { muted, strong }
import ./spectrum { Point, Range, Spectrum }
import ./viewport { Viewport }
import ./work { Draft }

// The columns for the labels of the y axis, unless they need more.
pub const usual_margin = 7

// A rectangle of cells, and what its dots stand for.
type Panel { left: Int, top: Int, columns: Size, rows: Size, across: Axis, up: Axis }

fn Panel.new(left: Int, top: Int, columns: Size, rows: Size, view: Range, heights: Range) -> Panel {
  across = Axis { range: view, dots: 2 * columns }
  Panel { left, top, columns, rows, across, up: Axis { range: heights, dots: 4 * rows } }
}

fn Panel.column(self, x: F64) -> Int { @left + @across.dot(x) / 2 }
fn Panel.row(self, y: F64) -> Int { @top + @rows - 1 - @up.dot(y) / 4 }

// The residual strip reaches at least `least_reach` on each side of 0.
pub fn draw(
  edit frame: Frame,
  measured: Spectrum,
  draft: Draft,
  window: Viewport,
  least_reach: F64,
) {
  // The plot is given every point in view, on a y axis that cuts none of them off.
  claim before draw_curves(_, panel, points, _) {
    identical(
      points,
      measured.points.filter(point => window.view.low <= point.x <= window.view.high),
    )
      and identical(panel.across.range, window.view)
      and every point in points { panel.up.range.low <= point.y <= panel.up.range.high }
  }

  visible = measured.within(window.view)
  heights = visible_heights(measured, window.view)
  residuals = visible.map(point => Point { x: point.x, y: draft.model.residual(point) })
  reach = max(residual_reach(residuals, draft.range), least_reach)

  strip_rows = max(frame.rows / 5, 3)
  rows = frame.rows - 2 - strip_rows
  y_ticks = ticks(heights, rows / 2)
  strip_ticks = [reach, -reach].map(at => Tick { at, label: numbers.rounded(at, reach / 10.0) })
  var margin = usual_margin
  for tick in y_ticks + strip_ticks[..] { margin = max(margin, tick.label.size + 2) }
  columns = frame.columns - margin
  if rows < 1 or columns < 1 { return frame.put(0, 0, "No room for the plot", muted) }

  panel = Panel.new(margin, 0, columns, rows, window.view, heights)
  draw_frame(edit frame, panel, y_ticks, window.cursor)
  draw_curves(edit frame, panel, visible, draft)
  draw_x_axis(edit frame, panel, draft, window.cursor)

  strip = Panel.new(margin, rows + 2, columns, strip_rows, window.view, Range {
    low: -reach,
    high: reach,
  })

  draw_frame(edit frame, strip, strip_ticks, window.cursor)
  draw_residuals(edit frame, strip, residuals, draft.range)
}

// The range of the y axis. It goes by the measurements alone, so it holds still during a fit.
pub fn visible_heights(measured: Spectrum, view: Range) -> Range {
  claim every point in measured.points {
    if view.low <= point.x <= view.high { result.low <= point.y <= result.high }
  }

  visible = measured.within(view)
  heights_of(if visible.is_empty() { measured.points } else { visible })
}

// The strip is scaled to the residuals in the fit's range, if any of those are on the screen.
fn residual_reach(residuals: [Point], range: Range) -> F64 {
  inside = residuals.filter(point => range.has(point.x))
  model.magnitude(if inside.is_empty() { residuals } else { inside[..] })
}

fn draw_curves(edit frame: Frame, panel: Panel, visible: [Point], draft: Draft) {
  var picture = Dots.new(panel.columns, panel.rows)
  for x in 0..panel.across.dots by 2 {
    level = draft.model.baseline.at(panel.across.number_at(F64(x) + 0.5))
    picture.set(x, panel.unclipped(level), muted)
  }

  // A small peak goes over a large one, so that its color shows.
  peaks = draft.model.peaks.sorted_by(peak => -peak.area().abs())
  for peak in peaks { shade_peak(edit picture, panel, draft.model.baseline, peak) }
  plot_points(edit picture, panel, visible, draft.range)
  for x in 0..panel.across.dots {
    if not peaks.is_empty() and draft.range.has(panel.across.number_at(F64(x) + 0.5)) {
      picture.stroke(x, panel.sweep(draft.model, x), palette.fitted_curve)
    }
  }

  for peak in peaks {
    outline_peak(edit picture, panel, draft.model.baseline, peak)
  }

  picture.draw(edit frame, panel.left, panel.top)
}

fn shade_peak(edit picture: Dots, panel: Panel, baseline: Baseline, peak: Peak) {
  (alone, bare) = (Model { baseline, peaks: [peak] }, Model { baseline })
  style = palette.of_peak(peak.number)
  for x in 0..panel.across.dots {
    (outline, floor) = (panel.sweep(alone, x), panel.sweep(bare, x))
    if outline == floor { continue }
    for y in min(outline.low, floor.low) + 1..max(outline.high, floor.high) {
      if (y + 2 * x) % 4 == 0 { picture.set(x, y, style) }
    }
  }
}

// The far tails are left out, or each peak would paint the whole baseline in its color.
fn outline_peak(edit picture: Dots, panel: Panel, baseline: Baseline, peak: Peak) {
  alone = Model { baseline, peaks: [peak] }
  style = palette.of_peak(peak.number)
  for x in 0..panel.across.dots {
    nearest =
      peak.center.number.clamp(panel.across.number_at(F64(x)), panel.across.number_at(F64(x + 1)))
    if peak.at(nearest).abs() > peak.height().abs() / 25.0 {
      picture.stroke(x, panel.sweep(alone, x), style)
    }
  }
}

// The dot for a height, which is just off the panel if the height is.
fn Panel.unclipped(self, y: F64) -> Int { @up.position(y).floor().to_int_clamped(-1, @up.dots) }

// The dots that a curve passes through in one column. A peak may be narrower than the column, so
// this looks at its center too.
fn Panel.sweep(self, curve: Model, x: Int) -> Stroke {
  column = Range { low: @across.number_at(F64(x)), high: @across.number_at(F64(x + 1)) }
  centers = curve.peaks.map(peak => peak.center.number).filter(center => column.has(center))
  var stroke = Stroke { low: @up.dots, high: -1 }
  for at in centers + [column.low, column.high] {
    y = @unclipped(curve.at(at))
    stroke = Stroke { low: min(stroke.low, y), high: max(stroke.high, y) }
  }

  stroke
}

// Points outside the fit's range are dimmed. Each dim part takes one more point, to join the rest.
fn plot_points(edit picture: Dots, panel: Panel, points: [Point], range: Range) {
  first = points.partition_point(point => point.x < range.low)
  end = points.partition_point(point => point.x <= range.high)
  picture.plot(points.first_items(first + 1), panel.across, panel.up, muted)
  picture.plot(points.last_items(points.size - end + 1), panel.across, panel.up, muted)
  picture.plot(points[first..end], panel.across, panel.up, Style {})
}

fn draw_residuals(edit frame: Frame, strip: Panel, residuals: [Point], range: Range) {
  var picture = Dots.new(strip.columns, strip.rows)
  for x in 0..strip.across.dots by 4 { picture.set(x, strip.up.dot(0.0), muted) }
  plot_points(edit picture, strip, residuals, range)
  picture.draw(edit frame, strip.left, strip.top)
  frame.put(0, strip.top + strip.rows / 2, "resid", muted)
}

// A range that holds every point's y, with a little room below for the baseline.
fn heights_of(points: [Point]) -> Range {
  proved require every point in points { point.is_within_limits() }
  claim every point in points { result.low <= point.y <= result.high }

  var low = points[0].y, high = points[0].y
  for at, point in points {
    invariant -1e100 <= low <= high <= 1e100
    invariant every done in points[..at] { low <= done.y <= high }

    (low, high) = (min(low, point.y), max(high, point.y))
  }

  if high > low { return Range { low: low - (high - low) / 25.0, high } }
  spare = max(high.abs(), 1.0)
  Range { low: low - spare, high: high + spare }
}

type Tick { at: F64, label: Text }

// Round numbers that divide the range into at most this many parts.
fn ticks(range: Range, parts: Int) -> List<Tick> {
  most = max(parts, 3)
  step = numbers.round_step(range.length() / F64(most))
  first = (range.low / step).ceil()
  var found = List<Tick>()
  for index in 0..=most {
    at = (first + F64(index)) * step
    if range.has(at) { found.push(Tick { at, label: numbers.rounded(at, step) }) }
  }

  found
}

// Draws the y axis and the cursor's line, which the dots will cover wherever they meet it.
fn draw_frame(edit frame: Frame, panel: Panel, y_ticks: [Tick], cursor: F64) {
  for row in panel.top..panel.top + panel.rows {
    frame.put(panel.left - 1, row, "│", muted)
    frame.put(panel.column(cursor), row, "┊", strong)
  }

  for tick in y_ticks {
    frame.put(0, panel.row(tick.at), "{tick.label} ┤".pad_start(panel.left), muted)
  }
}

// The axis is thick along the fit's range, and has each peak's number at its center.
fn draw_x_axis(edit frame: Frame, panel: Panel, draft: Draft, cursor: F64) {
  row = panel.top + panel.rows
  frame.put(panel.left - 1, row, "└{"─".repeat(panel.columns)}", muted)
  view = panel.across.range
  if draft.range.low <= view.high and view.low <= draft.range.high {
    (first, last) = (panel.column(draft.range.low), panel.column(draft.range.high))
    frame.put(first, row, "━".repeat(last - first + 1), Style {})
  }

  var next_free = 0
  for tick in ticks(view, panel.columns / 7) {
    column = panel.column(tick.at)
    if draft.range.has(tick.at) {
      frame.put(column, row, "┯", Style {})
    } else {
      frame.put(column, row, "┬", muted)
    }

    start = min(column - tick.label.size / 2, frame.columns - tick.label.size)
    if start >= next_free {
      frame.put(start, row + 1, tick.label, muted)
      next_free = start + tick.label.size + 1
    }
  }

  frame.put(panel.column(cursor), row, "▲", strong)
  for peak in draft.model.peaks {
    if view.has(peak.center.number) {
      style = Style { ..palette.of_peak(peak.number), reverse: true }
      frame.put(panel.column(peak.center.number), row, "{peak.number}", style)
    }
  }
}
