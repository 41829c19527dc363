// Reads the saved file and the screen back as text, for the tests of several modules.
import csv
import io
import extra/tui { Frame }

pub type Row = Map<Text, Text>

fn rows_of(text: Str) -> List<Row> {
  lines = csv.rows(text, ',')
  lines[1..].map(cells => Map.of_pairs(List.filled_by(cells.size, at => (lines[0][at], cells[at]))))
}

pub fn cell(row: Row, name: Str) -> Text { row.get(name) else panic("there's no column {name}") }

// It's NaN for a number that has overflowed, however that's spelled.
pub fn number(text: Str) -> F64 {
  text.to_float()
    else if ["?", "inf", "infinity", "nan"].has(text.trim_prefix("-").lower_ascii()) {
      F64.nan()
    } else {
      panic("{text} isn't a number")
    }
}

// The saved file's tables, in their order.
pub type Table = summary | peaks | baseline | curve

pub fn Table.rows_in(self, file: Str) -> List<Row> {
  rows_of(file.split_text("\n\n").get(Int(self)) else panic("there's no table for the {@name}"))
}

pub fn Table.saved(self) -> List<Row> { @rows_in(io.read_text("results.csv")) }
pub fn saved_peaks() -> List<Row> { Table.peaks.saved() }

// What the saved message says after its count of steps.
pub fn remarks() -> Text {
  message = cell(Table.summary.saved()[0], "message")
  (message.cut_text(" steps").1 else message).trim_prefix(".").trim()
}

// Each peak's saved value and its error, to this many places.
pub fn figures(name: Str, places: Int) -> List<Text> {
  saved_peaks().map(
    row => [cell(row, name), cell(row, "{name}_error")]
      .filter(text => not text.is_empty())
      .map(text => number(text).to_fixed(places))
      .join(" ±")
  )
}

// Whether the screen has the saved number, to within half of `resolution`.
fn agrees(shown: Str, saved: Str, resolution: F64) -> Bool {
  (rough, exact) = (number(shown), number(saved))
  if exact.is_nan() { return rough.is_nan() }
  (rough - exact).abs() <= 0.501 * resolution + 1e-15 * exact.abs()
}

fn agrees_in_digits(shown: Str, saved: Str, digits: Int) -> Bool {
  agrees(shown, saved, number(saved).abs() * F64(10.0).powi(1 - digits))
}

// The parts of a line that have two spaces or more between them, each as its words.
pub fn fields(line: Str) -> List<List<Text>> {
  line.split_text("  ")
    .filter(part => not part.is_blank())
    .map(part => part.words().map(word => copy word))
}

// Expects that the saved file has all that's on the screen, and returns the file's status.
pub fn compare_with(frame: Frame) -> Text {
  tables = io.read_text("results.csv").split_text("\n\n").map(text => rows_of(text))
  [[summary], peaks, [baseline], curve] = tables else panic("there should be four tables")
  lines = frame.text().lines()
  top = lines.find_where(line => line.starts_with("baseline at")) else panic("there's no table")
  end = lines.find_where(line => line.starts_with("range ")) else panic("there's no range")
  length = number(cell(summary, "to")) - number(cell(summary, "from"))

  compare_baseline(lines[top], baseline, length)
  expect end - top == if peaks.is_empty() { 1 } else { 2 + peaks.size }
  for index, peak in peaks {
    compare_peak(lines[top + 2 + index], peak)
    expect cell(peak, "in_range") == "{not frame.runs()[top + 2 + index][0].style.dim}"
  }

  compare_range(lines[end], summary, curve, length)
  compare_verdict(lines[end + 1..lines.size - 1].map(line => line.trim()).join(" "), summary, peaks)
  compare_outsiders(summary, peaks, curve)
  cell(summary, "status")
}

fn compare_baseline(line: Str, saved: Row, length: F64) {
  shown = fields(line)
  (pivot, terms) = (shown[0][2], shown[1..])
  expect agrees(pivot, cell(saved, "baseline_at"), length / 1000.0)
  expect terms.map(words => words[0]) == ["level", "slope", "bend"]
  for words in terms {
    expect agrees_in_digits(words[1], cell(saved, words[0]), 4)
    expect words.has("locked") == cell(saved, "locked").words().has(words[0])
  }
}

pub fn compare_peak(line: Str, saved: Row) {
  shown = fields(line)
  var names: List<Text> = ["center", "width", "height", "area"]
  if cell(saved, "shape") == "mixed" {
    names.push("mix")
  } else {
    expect cell(saved, "mix") == "" and cell(saved, "mix_error") == ""
  }

  expect shown.size == 1 + names.size
  expect shown[0].join(" ").lower_ascii() == "{cell(saved, "peak")} {cell(saved, "shape")}"
  for at, name in names {
    (value, error) = (cell(saved, name), cell(saved, "{name}_error"))
    expect shown[at + 1].has("locked") == cell(saved, "locked").words().has(name)
    expect shown[at + 1].has("shared") == cell(saved, "shared").words().has(name)
    match shown[at + 1].filter(word => word != "shared") {
      [rough, "locked"] => expect agrees_in_digits(rough, value, 7) and ["", "0"].has(error)
      [rough, margin] => {
        expect agrees(margin.trim_prefix("±"), error, number(error) / 3.0)
        expect agrees(rough, value, number(error) / 3.0)
      }
      [rough] => {
        scale = match name {
          "center" => number(cell(saved, "width"))
          "mix" => 1.0
          else => number(value).abs()
        }

        expect agrees(rough, value, scale / 1000.0) and ["", "0"].has(error)
      }
      else => panic("{line} isn't a peak")
    }
  }
}

fn compare_range(line: Str, summary: Row, curve: [Row], length: F64) {
  words = line.replace(",", "").words().map(word => copy word)
  expect agrees(words[1], cell(summary, "from"), length / 1000.0)
  expect agrees(words[3], cell(summary, "to"), length / 1000.0)
  expect words[4] == cell(summary, "points") and words[4] == "{curve.size}"
  if curve.is_empty() { return }
  expect agrees_in_digits(words[8], cell(summary, "rms_residual"), 5)

  // The saved curve is the one that the screen's rms residual is about.
  var total = 0.0
  for row in curve {
    total = total.hypot(number(cell(row, "measured")) - number(cell(row, "fit")))
  }

  if number(words[8]) > 1e-300 {
    expect agrees_in_digits(words[8], "{total / F64(curve.size).sqrt()}", 5)
  }
}

fn compare_verdict(message: Str, summary: Row, peaks: [Row]) {
  expect message == cell(summary, "message")
  status = cell(summary, "status")
  expect status == match message.words().first() else "" {
    "Not" => "not_fitted"
    "Settled" => "settled"
    "Stalled" => "stalled"
    "Stopped" => "stopped"
    "Can't" => "inseparable"
    "The" => "undetermined"
    else => "unknown"
  }

  if ["not_fitted", "stalled", "stopped"].has(status) {
    expect peaks.all(peak => cell(peak, "center_error").is_empty())
  }
}

// A fit that has settled names just the peaks that it left out, and whose curve is above the noise.
fn compare_outsiders(summary: Row, peaks: [Row], curve: [Row]) {
  has_settled = ["settled", "inseparable", "undetermined"].has(cell(summary, "status"))
  var names = List<Text>()
  for peak in peaks.sorted_by(peak => number(cell(peak, "peak"))) {
    name = cell(peak, "peak")
    matters = has_settled
      and cell(peak, "in_range") == "false"
      and curve.any(
        row => number(cell(row, "peak_{name}")).abs() > number(cell(summary, "rms_residual"))
      )
    if matters { names.push(name) }
  }

  message = cell(summary, "message")
  expect message.count("taken as exact") == min(names.size, 1)
  last = names.pop() else return
  expect message.contains(
    if names.is_empty() {
      "Peak {last} is outside the range, and was taken as exact."
    } else {
      "Peaks {names.join(", ")} and {last} are outside the range, and were taken as exact."
    }
  )
}
