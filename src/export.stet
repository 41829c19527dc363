// The saved results, which are four CSV tables with a blank line between them: a summary, the
// peaks, the baseline and the curve. Every number has all of its digits.
import csv
import ./edits { Target, Term }
import ./equations
import ./model { Model, Quantity, Value }
import ./report
import ./spectrum { Point, Spectrum }
import ./work { Draft }

pub fn to_csv(measured: Spectrum, draft: Draft) -> Text {
  points = measured.within(draft.range)
  var out = ""
  add_summary(edit out, draft, points)
  out.add("\n")
  add_peaks(edit out, draft)
  out.add("\n")
  add_baseline(edit out, draft.model)
  out.add("\n")
  add_curve(edit out, draft.model, points)
  out
}

fn add_row(edit out: Text, cells: [Text]) {
  csv.add_exact_row(edit out, cells, ',', line_ending: :lf)
}

fn add_summary(edit out: Text, draft: Draft, points: [Point]) {
  status: Text = if draft.report is some(found) { found.verdict().name } else { "not_fitted" }
  message: Text = if draft.report is some(found) { found.message() } else { report.not_fitted }
  misfit: Text = if points.is_empty() { "" } else { "{draft.model.misfit(points)}" }
  add_row(edit out, ["status", "from", "to", "points", "rms_residual", "message"])
  add_row(edit out, [
    status,
    "{draft.range.low}",
    "{draft.range.high}",
    "{points.size}",
    misfit,
    message,
  ])
}

fn add_peaks(edit out: Text, draft: Draft) {
  var header: List<Text> = ["peak", "shape"]
  for quantity in edits.common_quantities {
    header.extend([quantity.name, "{quantity.name}_error"])
  }

  add_row(edit out, header + ["locked", "in_range", "mix", "mix_error", "shared"])

  for index, peak in draft.model.peaks {
    var cells: List<Text> = ["{peak.number}", peak.shape.name]
    for quantity in edits.common_quantities {
      cells.extend(value_and_error(draft, index, quantity))
    }

    cells.push(names_where(draft.model, index, value => value.is_locked))
    cells.push("{equations.takes_part(peak, draft.range)}")
    cells.extend(if peak.shape is :mixed { value_and_error(draft, index, :mix) } else { ["", ""] })
    cells.push(names_where(draft.model, index, value => value.is_shared))
    add_row(edit out, cells)
  }
}

fn value_and_error(draft: Draft, index: Size, quantity: Quantity) -> List<Text> {
  [
    "{edits.value_of(draft.model, :peak(index, quantity)).number}",
    if draft.report?.errors(index) is some(errors) { "{errors.of(quantity)}" } else { "" },
  ]
}

fn names_where(fitted: Model, index: Size, is_listed: fn(Value) -> Bool) -> Text {
  edits.quantities(fitted.peaks[index])
    .filter(quantity => is_listed(edits.value_of(fitted, :peak(index, quantity))))
    .map(quantity => quantity.name)
    .join(" ")
}

fn add_baseline(edit out: Text, fitted: Model) {
  values = Term.all.map(term => "{edits.value_of(fitted, :baseline(term)).number}")
  locked = Term.all.filter(term => edits.value_of(fitted, :baseline(term)).is_locked)
  add_row(edit out, ["baseline_at", "level", "slope", "bend", "locked"])
  add_row(edit out, [
    "{fitted.baseline.pivot}",
    values[0],
    values[1],
    values[2],
    locked.map(term => term.name).join(" "),
  ])
}

fn add_curve(edit out: Text, fitted: Model, points: [Point]) {
  header: List<Text> = ["x", "measured", "fit", "residual", "baseline"]
  add_row(edit out, header + fitted.peaks.map(peak => "peak_{peak.number}"))
  for point in points {
    out.add(
      "{point.x},{point.y},{fitted.at(point.x)},{fitted.residual(point)},{fitted.baseline.at(point.x)}"
    )
    for peak in fitted.peaks { out.add(",{peak.at(point.x)}") }
    out.add("\n")
  }
}
