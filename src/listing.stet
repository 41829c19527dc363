// The table of the baseline's and the peaks' values.
import printf
import extra/term_ui as ui
import extra/tui { Run, Style }
import ./edits { Target, Term }
import ./equations
import ./model { Peak, Quantity }
import ./numbers
import ./palette { muted }
import ./work { Draft }

// These are wide enough for most names and values, so the columns seldom shift as a fit runs.
const name_columns = 13
const cell_columns = 10

const gap = 2

// How much a cell has besides its value: its error and its marks, its marks, or their initials.
type Detail = errors | marks | initials

// `details` are those to try, from the fullest to the barest.
type Layout { name_width: Int, least_cell_width: Int, details: List<Detail> }

// Shows at most `room` peaks, including the selected one.
pub fn show(draft: Draft, selected: Target, columns: Size, room: Size) {
  ui.styled_text(baseline_row(draft, selected), wraps: false)
  count = draft.model.peaks.size
  if count == 0 { return }

  title: Text = if count > room { "{count} peaks" } else { "peak" }
  layout = Layout.new(draft.model.peaks, title)
  detail = layout.detail(draft, columns)
  widths = layout.column_widths(draft, detail)
  var header = title.pad_end(layout.name_width)
  for at, quantity in quantities(draft) { header.add("  {quantity.name}".pad_end(widths[at])) }
  ui.label(header.trim_end(), style: muted)

  first = if selected is :peak(index, _) { max(index + 1 - room, 0) } else { 0 }
  for index in first..min(first + room, count) {
    ui.styled_text(
      peak_row(draft, index, selected, layout.name_width, widths, detail),
      wraps: false,
    )
  }
}

// A mix or a shared value takes more room, so the columns are then no wider than they have to be,
// and the marks may be cut to their initials.
fn Layout.new(peaks: [Peak], title: Str) -> Layout {
  if peaks.any(peak => peak.shape is :mixed or peak.width.is_shared) {
    longest_name = peaks.map(peak => name(peak).size).max() else panic("there are peaks")
    Layout {
      name_width: max(title.size, longest_name),
      least_cell_width: 0,
      details: [:errors, :marks, :initials],
    }
  } else {
    Layout { name_width: name_columns, least_cell_width: cell_columns, details: [:errors, :marks] }
  }
}

// The fullest that fits in this many columns, or else the barest.
fn Layout.detail(self, draft: Draft, columns: Size) -> Detail {
  barest = @details.size - 1
  for detail in @details[..barest] {
    if @name_width + @column_widths(draft, detail).sum() <= columns { return detail }
  }

  @details[barest]
}

// Each includes the gap before its column.
fn Layout.column_widths(self, draft: Draft, detail: Detail) -> List<Int> {
  quantities(draft).map(quantity => {
    var widest = max(@least_cell_width, quantity.name.size)
    for index in 0..draft.model.peaks.size {
      widest = max(widest, cell(draft, index, quantity, detail).char_count())
    }

    gap + widest
  })
}

fn name(peak: Peak) -> Text { "{peak.number} {peak.shape.title}" }

// Those that any peak has. Each gets a column.
fn quantities(draft: Draft) -> List<Quantity> {
  Quantity.all.filter(
    quantity => draft.model.peaks.any(peak => edits.quantities(peak).has(quantity))
  )
}

fn baseline_row(draft: Draft, selected: Target) -> List<Run> {
  pivot = numbers.rounded(draft.model.baseline.pivot, draft.range.length() / 1000.0)
  var runs: List<Run> = [Run { text: "baseline at {pivot}".pad_end(name_columns) }]
  for term in Term.all {
    value = edits.value_of(draft.model, :baseline(term))
    text = printf.format_double(value.number, 'g', if term is :level { 6 } else { 4 })
    runs.push(Run { text: "  {term.name} ", style: muted })
    runs.push(Run {
      text: if value.is_locked { "{text} locked" } else { text },
      style: Style { reverse: selected == :baseline(term) },
    })
  }

  runs
}

fn peak_row(
  draft: Draft,
  index: Size,
  selected: Target,
  name_width: Int,
  widths: [Int],
  detail: Detail,
) -> List<Run> {
  peak = draft.model.peaks[index]
  style = Style { ..palette.of_peak(peak.number), dim: not equations.takes_part(peak, draft.range) }
  var runs: List<Run> = [Run { text: name(peak).pad_end(name_width), style }]
  for at, quantity in quantities(draft) {
    text = cell(draft, index, quantity, detail)
    runs.push(Run { text: " ".repeat(gap) })
    runs.push(Run { text, style: Style { ..style, reverse: selected == :peak(index, quantity) } })
    runs.push(Run { text: " ".repeat(widths[at] - gap - text.char_count()) })
  }

  runs
}

fn cell(draft: Draft, index: Size, quantity: Quantity, detail: Detail) -> Text {
  if not edits.quantities(draft.model.peaks[index]).has(quantity) { return "" }
  value = edits.value_of(draft.model, :peak(index, quantity))
  var text = figures(draft, index, quantity, detail)
  if value.is_locked {
    text.add(if detail is :initials { " L" } else { " locked" })
  }

  if value.is_shared {
    text.add(if detail is :initials { " S" } else { " shared" })
  }

  text
}

fn figures(draft: Draft, index: Size, quantity: Quantity, detail: Detail) -> Text {
  value = edits.value_of(draft.model, :peak(index, quantity))
  scale = match quantity {
    :center => draft.model.peaks[index].width.number
    :mix => 1.0
    else => value.number.abs()
  }

  if value.is_locked { return numbers.in_full(value.number, scale / 1000.0) }
  if detail is :errors and draft.report?.errors(index) is some(errors) {
    error = errors.of(quantity)
    if error > 0.0 {
      return "{numbers.rounded(value.number, error / 3.0)} ±{numbers.rounded(error, error / 3.0)}"
    }
  }

  numbers.rounded(value.number, scale / 1000.0)
}
