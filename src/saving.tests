// When a save asks before it replaces a file, and what happens if it fails.
import file_details
import system
import ./desks {
  Desk, Job, back_tab, guess_at_line, large_screen, left, right, small_screen, two_peaks, typed_in,
  usual_files,
}
import ./helpers {
  Grid, arch, counted_line, lone_line, measure, mixed, on_flat_baseline, on_level, sample, scan,
  shoulder, shoulder_from, shoulder_grid, wobble,
}
import ./keys as key_list
import ./model { Peak, Shape }
import ./readback { Table, cell, compare_peak, figures, number, remarks, saved_peaks }
import ./spectrum { Point, Range, Spectrum }
import ./work { Work }

const other_results = Clash { destination: :usual, file: "results.csv", obstacle: :other_file }

// A file's status, and its tables after the summary, whose count of steps doesn't matter.
fn findings(text: Str) -> (Text, Text) {
  (cell(Table.summary.rows_in(text)[0], "status"), text.cut_text("\n\n").1 else "")
}

test "whatever came before and after a save, q asks unless the file has all that's on the screen"
    with saving {
  // The other tests here try the same code on damaged input.
  run_as_written()
  set_time_limit(120s)
  choices: List<Text> = [
    "",
    "f",
    "f{desks.escape}",
    "k",
    "kk",
    "kf",
    "kkf",
    "u",
    "t",
    "]",
    "+",
    "vj",
  ]
  var desk = two_peaks()
  _ = desk.press("f")
  _ = desk.wait_for_fit()
  _ = desk.press(choices[each(0..choices.size)])
  _ = desk.wait_for_fit()
  _ = desk.save_and_compare()
  in_file = findings(io.read_text("results.csv"))

  _ = desk.press(choices[each(0..choices.size)])
  _ = desk.wait_for_fit()
  on_screen = findings(desk.text_to_save())
  _ = desk.press("q")
  expect desk.session.has_quit() == (in_file == on_screen)
}

test "a rival fit is named on the screen and in the file, with no errors in either" with saving {
  var begun = Work.new(measure(shoulder, 0.01, grid: shoulder_grid))
  begun.set_model(each(shoulder_from(1397.0, 1452.0), shoulder_from(1430.0, 1350.0)))
  var desk = Desk.with_work(begun, large_screen)
  _ = desk.press("f")
  screen = desk.wait_for_fit()
  expect screen.contains("Can't tell peaks 1 and 2 apart. Another fit") and not screen.contains("±")
  expect desk.save_and_compare() == "inseparable"
}

test "a link to the spectrum isn't saved over, even once the user has agreed" with saving {
  io.save("spectrum.txt", arch())
  if each(true, false) {
    file_details.make_symlink("spectrum.txt", "results.csv")
  } else {
    file_details.make_hard_link("spectrum.txt", "results.csv")
  }

  // The spectrum may also have been opened by way of the link.
  files = if each(true, false) {
    usual_files()
  } else {
    Files { ..usual_files(), spectrum: "results.csv", results: "spectrum.txt" }
  }

  var desk = Desk.new(spectrum.parse(arch()))
  if each(false, true) {
    desk.state.agree_to_replace(other_results)
  } else {
    desk.state.ask_to_save(:usual)
  }

  serve(edit desk.state, files)
  expect desk.press("").contains("is the spectrum itself") and desk.state.last_save is none
  expect io.read_text("spectrum.txt") == arch() and io.read_text("results.csv") == arch()
}

// On the sample, these take 1100 to 1270 with a peak at 1180, and then 1390 to 1680 with three
// more.
const first_band = ",,,,,[..{right}],{left}l"

const second_band =
  "...{left.repeat(3)}[....{left.repeat(3)}],,{left.repeat(3)}g{left.repeat(5)}g.{right}{right}l"

test "saving a second band asks before the first band's errors are lost" with saving {
  var desk = Desk.new(sample())
  _ = desk.press("{first_band}f")
  _ = desk.wait_for_fit()
  expect desk.press_and_serve("s").contains("Saved in")
  expect desk.press_and_serve("s").contains("Saved in")
  first = io.read("results.csv")

  _ = desk.press("{second_band}f")
  expect desk.wait_for_fit().contains("range 1390.0 to 1680.0")
  message = desk.state.work.draft.report?.message() else ""
  expect message.starts_with("Settled") and message.ends_with(" steps.")

  question = desk.press_and_serve("s")
  expect question.contains("Replace it?") and question.contains("errors for peak 1 ")
  expect not desk.press_and_serve("n").contains("Saved in") and io.read("results.csv") == first
  expect desk.press_and_serve("q").contains("haven't been saved")

  expect desk.press_and_serve("ns").contains("Replace it?")
  expect desk.press_and_serve("y").contains("Saved in") and io.read("results.csv") != first
  expect desk.press_and_serve("s").contains("Saved in")
}

// The files that these tests use. The results go to the usual one, unless they're given a name.
table File | typed: Str {
  spectrum | "spectrum.txt"
  usual    | "results.csv"
  low      | "low q.csv"
  high     | "/tmp/µ"
  nowhere  | "missing/low.csv"
}

fn File.path(self) -> Path { system.any_path(@typed) }

fn File.contents(self) -> Text? {
  if io.exists(@path()) { io.read_text(@path()) } else { none }
}

fn all_contents() -> List<Text?> { File.all.map(file => file.contents()) }
fn results() -> Text? { File.usual.contents() }

// What another program does to the results file.
type Meddling = nothing | add_line | change_letter | replace | delete

fn meddle(how: Meddling) {
  text = results() else ""
  match how {
    :nothing => {}
    :add_line => io.save("results.csv", "{text}a note\n")
    :change_letter => io.save("results.csv", text.replace("peak,", "Peak,"))
    :replace => io.save("results.csv", "another run's results")
    :delete => io.remove("results.csv")
  }
}

// The numbers of the peaks that have errors in the file, and are outside the range either where
// the file has them or where the screen does.
fn Desk.outside_with_errors(self, file: Str) -> List<Text> {
  range = @state.work.draft.range
  peaks_in = [file, @text_to_save()].map(text => Table.peaks.rows_in(text))
  peaks_in[0]
    .filter(row => not cell(row, "area_error").is_empty())
    .filter(row => {
      (center, half) = (number(cell(row, "center")), number(cell(row, "width")) / 2.0)
      center + half < range.low
        or center - half > range.high
        or peaks_in[1].any(
          now => cell(now, "peak") == cell(row, "peak") and cell(now, "in_range") == "false"
        )
    })
    .map(row => cell(row, "peak"))
}

data Round { job: Job, meddling: Meddling, agrees: Bool }
type Rounds = List<Round> where it.size <= 8

test "whatever I or another program did, s asks just when something in the file would be lost" (
  rounds: Rounds,
) with saving {
  set_time_limit(120s)
  var desk = two_peaks(), own: Text? = none
  desk.carry_out(:refit(:both))
  for round in [Round { job: :nothing, meddling: :nothing, agrees: true }] + rounds {
    desk.carry_out(round.job)
    meddle(round.meddling)
    before = results()
    outside = if before is some(text) and before == own {
      desk.outside_with_errors(text)
    } else {
      []
    }

    asks = before is not none and (before != own or not outside.is_empty())

    screen = desk.press_and_serve("s")
    expect screen.contains("Replace it?") == asks
    if asks {
      expect results() == before
      if before == own {
        expect ["1", "2"].all(peak => screen.contains("peak {peak} at") == outside.has(peak))
      }

      _ = desk.press_and_serve(if round.agrees { "y" } else { "n" })
    }

    if asks and not round.agrees {
      expect results() == before
      expect desk.state.has_unsaved_peaks() == not desk.state.work.draft.model.peaks.is_empty()
    } else {
      own = desk.text_to_save()
      expect results() == own and not desk.state.has_unsaved_peaks()
    }
  }
}

test "a yes to losing a band's errors isn't a yes to losing a note that was added meanwhile"
    with saving {
  var desk = two_peaks()
  desk.carry_out(:refit(:both))
  _ = desk.press_and_serve("s")
  desk.carry_out(:refit(:upper))
  expect desk.press_and_serve("s").contains("results.csv has errors for peak 1 at 32.5")

  meddle(:add_line)
  with_note = results()
  screen = desk.press_and_serve("y")
  expect screen.contains("has changed since") and screen.contains("peak 1 at 32.5")
  expect results() == with_note and desk.press_and_serve("y").contains("Saved in")
}

test "a peak that a fit took out of the range isn't left behind until the range moves" with saving {
  truth = on_flat_baseline([Peak.new(1, :lorentzian, 60.0, 10.0, 8.0)])
  var begun = Work.new(measure(truth, 0.0001))
  begun.set_range(Range { low: 0.0, high: 53.0 })
  begun.set_model(on_flat_baseline([Peak.new(1, :lorentzian, 57.0, 10.0, 6.0)]))
  var desk = Desk.with_work(begun)
  _ = desk.press("f")
  expect desk.wait_for_fit().contains("±")
  expect desk.press_and_serve("s").contains("Saved in")
  expect desk.press_and_serve("s").contains("Saved in")
  expect desk.press_and_serve(",]s").contains("Replace it?")
}

test "a save that can't be read back is replaced only after y" with saving {
  var desk = two_peaks()
  _ = desk.press_and_serve("s")
  file_details.set_metadata(io.open_to_write("results.csv"), mode: 0o200)
  expect desk.press_and_serve("s").contains("Replace it?")
  expect desk.press_and_serve("y").contains("Saved in")
}

test "the errors of a counted line are widened to match the residuals under it" with saving {
  measured =
    Grid { count: 1000 }.read_off(counted_line, (index, mean) => mean + wobble(index) * mean.sqrt())
  var desk = Desk.new(measured, large_screen)
  expect desk.fit_and_save("g") == "settled"
  expect desk.row("1 Gaussian") == "500.000 ±0.029, 11.00 ±0.07, 5000 ±27, 58546 ±323"
  expect remarks() == "The residuals are larger under peak 1, so its errors are widened."
}

test "with even noise or none, nothing is widened" with saving {
  (noise, area) = each((3.0, "58546 ±15"), (0.0, ""))
  measured =
    Grid { count: 1000 }.read_off(counted_line, (index, mean) => mean + noise * wobble(index))
  var desk = Desk.new(measured, large_screen)
  expect desk.fit_and_save("g") == "settled" and remarks() == ""
  expect desk.row("1 Gaussian").ends_with(area)
}

test "a rough peak just outside the range is named" with saving {
  var begun = Work.new(sample())
  begun.set_range(Range { low: 1393.8, high: 1508.8 })
  var desk = Desk.with_work(begun, large_screen)
  keys =
    typed_in("g", 1440, 46, 60.0) + typed_in("g", 1492, 40, 100.0) + typed_in("l", 1541, 40, 70.0)
  expect desk.fit_and_save(keys) == "settled"
  expect desk.row("1 Gaussian").ends_with("3459 ±106")
    and desk.row("2 Gaussian").ends_with("4785 ±243")
  expect remarks() == "Peak 3 is outside the range, and was taken as exact."
}

data Neighbor { shape: Shape, center: u8, height: i8, is_locked: Bool }

test "whatever peaks and dips are around the range, those that reach into it are named" (
  first: Neighbor,
  second: Neighbor,
  is_stopped: Bool,
) with saving {
  set_time_limit(120s)
  var peaks: List<Peak> = [Peak.new(1, :gaussian, 50.0, 8.0, 8.0)]
  for at, neighbor in [first, second] {
    center = F64(neighbor.center % 101)
    var peak = Peak.new(2 + at, neighbor.shape, center, 20.0, F64(neighbor.height) / 8.0)
    is_locked = neighbor.is_locked
    (peak.center.is_locked, peak.width.is_locked, peak.size.is_locked) =
      (is_locked, is_locked, is_locked)
    peaks.push(peak)
  }

  var begun = Work.new(measure(on_flat_baseline(peaks), 0.1))
  begun.set_model(on_flat_baseline(peaks))
  begun.set_range(Range { low: 35.0, high: 65.0 })
  var desk = Desk.with_work(begun, large_screen)
  _ = desk.press(if is_stopped { "ff" } else { "f" })
  _ = desk.wait_for_fit()
  _ = desk.save_and_compare()
}

test "a neighbor is named even if it was fitted earlier" with saving {
  var desk = two_peaks()
  expect desk.fit_and_save("") == "settled" and remarks() == ""
  desk.state.window.show(Range { low: 0.0, high: 60.0 })
  expect desk.fit_and_save("r") == "settled" and remarks().starts_with("Peak 2 is outside")
  expect desk.state.work.draft.report?.is_clean() == false
}

test "two clear peaks with each other's shapes have stalled, and settle where it says to move them"
    with saving {
  truth = on_level(0.3, [
    Peak.new(1, :gaussian, 1400.0, 160.0, 0.85),
    Peak.new(2, :lorentzian, 1540.0, 140.0, 0.5),
  ])
  measured = Grid { count: 1800, first: 400.0, step: 2.0 }.read_off(
    truth,
    (index, y) => y + 0.004 * wobble(index),
  )
  var desk = Desk.new(measured, large_screen)
  expect desk.fit_and_save(typed_in("l", 1400, 160, 0.8) + typed_in("g", 1540, 140, 0.5))
    == "stalled"
  expect desk.state.work.draft.model.misfit(measured.points).is_near(0.0121, 0.00005)
  expect not desk.press("").contains("±")
  expect remarks()
    == ": a better fit has peak 1 at 1540 and peak 2 at 1400. Move them there and fit again. The residuals aren't just noise, so a peak may be missing or the wrong shape."

  expect desk.fit_and_save("VV\r1400\r{back_tab}\r1540\r") == "settled" and remarks() == ""
  expect desk.state.work.draft.model.misfit(measured.points).is_near(0.004, 0.00005)
  expect desk.row("1 Lorentzian").ends_with("109.9 ±0.5")
    and desk.row("2 Gaussian").ends_with("144.8 ±0.4")
}

test "a fit with four points to spare has no errors, and one with five has" with saving {
  truth = on_level(1.0, [Peak.new(1, :gaussian, 4.0, 3.0, 100.0)])
  count = each(9, 10)
  var desk = Desk.new(Grid { count }.read_off(truth, (x, y) => y + 0.1 * wobble(x)), large_screen)
  expect desk.fit_and_save("g") == "settled"
  if count == 9 {
    expect not desk.press("").contains("±")
    expect remarks() == "Only 4 points to spare, too few to give errors."
  } else {
    expect desk.row("1 Gaussian").ends_with("318.3 ±0.3") and remarks() == ""
  }
}

test "a bend that's unlocked is fitted, and saved with the level at the middle of the range"
    with saving {
  points = lone_line().points
    .map(point => Point { ..point, y: point.y + 0.001 * (point.x - 200.0).powi(2) })
  var desk = Desk.new(Spectrum.new(points), small_screen)
  expect desk.fit_and_save("vvk{guess_at_line}") == "settled" and remarks() == ""
  baseline = Table.baseline.saved()[0]
  expect cell(baseline, "baseline_at") == "200" and cell(baseline, "locked") == ""
  expect number(cell(baseline, "level")).to_fixed(2) == "10.00"
  expect number(cell(baseline, "bend")).to_fixed(6) == "0.001000"
  expect figures("area", 0)[0].starts_with("1065 ±") and figures("area", 1)[0].ends_with(" ±3.9")
}

test "a nudge is a tenth of the width for a center or a width, and goes by the plot for a height"
    with saving {
  var desk = Desk.new(lone_line(), small_screen)
  _ = desk.press("{guess_at_line}VV{desks.up}{desks.up}{desks.down}v{desks.up}v{desks.up}")
  expect desk.save_and_compare() == "not_fitted"
  for (name, expected) in [("center", 202.0), ("width", 22.0), ("height", 41.0608)] {
    expect number(cell(saved_peaks()[0], name)).is_near(expected, 1e-9)
  }
}

test "the errors give way on a narrow screen, and a shared width closes up the columns"
    with saving {
  var desk = Desk.new(lone_line(), small_screen)
  _ = desk.press("{guess_at_line}f")
  expect desk.wait_for_fit()
    .lines()
    .has("1 Gaussian     200.00 ±0.03  20.00 ±0.07  50.00 ±0.16  1064 ±4")

  desk.session.resize((62, 24))
  expect desk.press("s").lines().has("1 Gaussian     200.00      20.00       50.00       1064")
  expect desk.press_and_serve("").contains("Saved in") and figures("area", 1) == ["1064.4 ±3.6"]

  desk.session.resize(small_screen)
  _ = desk.press("Vjf")
  expect desk.wait_for_fit()
    .lines()
    .has("1 Gaussian  200.00 ±0.03  20.00 ±0.07 shared  50.00 ±0.16  1064 ±4")
}

test "a Mixed peak's mix is fitted, and is better known once its area is locked" with saving {
  var desk = Desk.new(scan([mixed(1, 1500.0, 30.0, 100.0, 0.3)], 1300.0), large_screen)
  expect desk.fit_and_save("m") == "settled" and remarks() == ""
  expect figures("width", 2) == ["30.00 ±0.06"] and figures("height", 2) == ["100.00 ±0.16"]
  expect figures("area", 0) == ["3649 ±12"] and figures("mix", 3) == ["0.300 ±0.007"]

  expect desk.fit_and_save("vvv\r3650\rk") == "settled"
  expect cell(saved_peaks()[0], "area") == "3650" and figures("mix", 4) == ["0.3005 ±0.0035"]
}

test "a mix that settles at a limit still counts as free, until it's locked" with saving {
  (true_mix, limit, mix, area) =
    each((-0.02, "0", "0.000 ±0.007", "3193 ±12"), (1.02, "1", "1.000 ±0.008", "4724 ±12"))
  var desk = Desk.new(scan([mixed(1, 1500.0, 30.0, 100.0, true_mix)], 1300.0), large_screen)
  expect desk.fit_and_save("m") == "settled" and remarks() == ""
  expect cell(saved_peaks()[0], "mix") == limit
  expect figures("mix", 3)[0] == mix and figures("area", 0)[0] == area

  expect desk.fit_and_save("Vk") == "settled" and cell(saved_peaks()[0], "locked") == "mix"
  if limit == "0" { expect figures("area", 1) == ["3192.7 ±4.6"] }
}

fn three_alike() -> Desk {
  var desk = Desk.new(
    scan(
      [
        mixed(1, 1470.0, 30.0, 60.0, 0.4),
        mixed(2, 1500.0, 30.0, 100.0, 0.4),
        mixed(3, 1530.0, 30.0, 40.0, 0.4),
      ],
      1300.0,
    ),
    large_screen,
  )
  _ = desk.press(
    typed_in("m", 1465, 25, 50.0) + typed_in("m", 1500, 25, 90.0) + typed_in("m", 1535, 25, 50.0)
  )
  desk
}

test "three lines that are alike are pinned down by sharing their mixes, and then their widths"
    with saving {
  var desk = three_alike()
  expect desk.fit_and_save("vvj{back_tab}j{back_tab}j") == "settled"
  expect figures("mix", 3).all(text => text == "0.399 ±0.010")
  expect figures("area", 0) == ["2281 ±29", "3799 ±67", "1521 ±31"]

  expect desk.fit_and_save("vvj\tj\tj") == "settled"
  expect figures("width", 2)[0] == "30.00 ±0.07" and figures("mix", 3)[0] == "0.400 ±0.008"
  expect figures("area", 0) == ["2280 ±7", "3800 ±12", "1520 ±6"]
  rows = saved_peaks()
  for row in rows {
    expect cell(row, "shared") == "width mix"
    expect ["width", "width_error", "mix", "mix_error"].all(
      name => cell(row, name) == cell(rows[0], name)
    )
  }
}

test "a peak outside the range holds a shared width, without locking it" with saving {
  var desk = Desk.new(
    scan(
      [Peak.new(1, :gaussian, 1350.0, 20.0, 50.0), Peak.new(2, :gaussian, 1600.0, 20.0, 100.0)],
      1300.0,
    ),
    large_screen,
  )
  _ = desk.press("g\r1350\rv\r20.2\rjv\r40\rg\r1600\rv\r20.2\rjv\r90\r")
  outside = desk.state.work.draft.model.peaks[0]
  expect desk.fit_and_save("[") == "settled"
  expect remarks() == "The shared width was held by a peak outside the range."
  expect saved_peaks().all(row => cell(row, "width") == "20.2" and cell(row, "locked") == "")
  expect desk.state.work.draft.model.peaks[0] == outside and figures("area", 1)[1] == "2141.3 ±3.2"

  expect desk.fit_and_save("r") == "settled" and remarks() == ""
  expect figures("width", 3) == ["20.000 ±0.034", "20.000 ±0.034"]
  expect figures("area", 1) == ["1064.3 ±3.3", "2128.9 ±3.6"]
}

test "a shared width counts once toward the points to spare" with saving {
  truth = on_level(10.0, [
    Peak.new(1, :gaussian, 3.0, 2.0, 100.0),
    Peak.new(2, :gaussian, 8.0, 2.0, 60.0),
  ])
  var desk =
    Desk.new(Grid { count: 12 }.read_off(truth, (x, y) => y + 0.1 * wobble(x)), large_screen)
  expect desk.fit_and_save(typed_in("g", 3, 2, 90.0) + typed_in("g", 8, 2, 50.0)) == "settled"
  expect remarks() == "Only 4 points to spare, too few to give errors."
  expect desk.fit_and_save("Vj{back_tab}j") == "settled"
    and desk.state.work.draft.report?.is_clean() == true

  // The best width is all but halfway between two figures of four places, so either will do.
  expect number(cell(saved_peaks()[0], "width")).is_near(2.0006, 0.0001)
  expect figures("width", 4)[0].ends_with(" ±0.0013")
  expect figures("area", 2) == ["212.64 ±0.18", "128.09 ±0.15"]
}

test "two counted lines with a shared width get the larger of its widened errors" with saving {
  truth = on_level(10.0, [
    Peak.new(1, :gaussian, 300.0, 11.0, 5000.0),
    Peak.new(2, :gaussian, 700.0, 11.0, 1000.0),
  ])
  var desk = Desk.new(
    Grid { count: 1000 }.read_off(truth, (x, mean) => mean + wobble(x) * mean.sqrt()),
    large_screen,
  )
  expect desk.fit_and_save("{typed_in("g", 300, 10, 4000.0)}Vj{typed_in("g", 700, 10, 900.0)}Vj")
    == "settled"
  expect remarks() == "The residuals are larger under peaks 1 and 2, so their errors are widened."
  expect figures("width", 3) == ["11.000 ±0.068", "11.000 ±0.068"]
  expect figures("area", 0) == ["58546 ±323", "11709 ±120"]
}

test "on 80 by 24, three Mixed peaks show all their values and marks, however many are locked"
    with saving {
  var desk = three_alike()
  expect desk.fit_and_save("vvj{back_tab}j{back_tab}jvvj\tj\tj") == "settled"
  _ = desk.press(each("", "k", "kvkvvkvk", "kvvkvkvk{back_tab}kvvk"))
  _ = desk.save_and_compare()

  desk.session.resize(small_screen)
  screen = desk.press("0")
  for row in saved_peaks() {
    line = screen.lines().first_where(line => line.starts_with("{cell(row, "peak")} Mixed"))
      else panic("a peak is missing")
    var bare = copy row
    for name in ["center", "width", "height", "area", "mix"] { bare["{name}_error"] = "" }
    compare_peak(line.replace(" L", " locked").replace(" S", " shared"), bare)
  }

  help = desk.press("?")
  expect key_list.help.all(((key, meaning)) => help.contains("{key.pad_end(12)}{meaning}"))
  expect help.contains(" g l m ") and help.contains(" j ")
}

test "a name that's taken is saved under only after y, and a no leaves s and q as they were"
    with saving {
  var desk = two_peaks()
  has_saved = each(false, true)
  if has_saved { _ = desk.press_and_serve("s") }
  io.save("notes", "Measured on Tuesday")
  expect desk.save_as("notes").contains("There's already a file called notes.")
  expect desk.press_and_serve(each("n", desks.escape)).contains("Not saved: notes was left")
  expect desk.state.has_unsaved_peaks() == not has_saved
  expect desk.press_and_serve("s").contains("Saved in results.csv")
  expect io.read_text("notes") == "Measured on Tuesday"

  before = results()
  _ = desk.press("t")
  expect desk.save_as("notes").contains("Replace it?")
  expect desk.press_and_serve("y").contains("Saved in notes")
  expect desk.press_and_serve("ts").contains("Saved in notes")
  expect io.read_text("notes") == desk.text_to_save() and results() == before
}

test "an earlier name is asked about, even if its file has the last save's bytes" with saving {
  var desk = two_peaks()
  _ = desk.press_and_serve("s")
  expect desk.save_as("copy").contains("Saved in copy")
  _ = desk.press("t")
  expect desk.save_as("results.csv").contains("There's already a file called results.csv.")
  expect results() == io.read_text("copy")
}

test "the last save's own name, however it's spelled, is asked about just when s would ask"
    with saving {
  io.make_folders("out")
  file_details.make_symlink("results.csv", "link")
  name = each("results.csv", "./results.csv", "out/../results.csv", "link")
  var desk = two_peaks()
  desk.carry_out(:refit(:both))
  _ = if each(false, true) { desk.press_and_serve("s") } else { desk.save_as("results.csv") }
  desk.carry_out(:refit(:both))
  expect desk.save_as(name).contains("Saved in") and results() == desk.text_to_save()

  desk.carry_out(:refit(:upper))
  expect desk.save_as("results.csv").contains("results.csv has errors for peak 1 at 32.5")
  meddle(:add_line)
  with_note = results()
  expect desk.press_and_serve("y").contains("has changed since") and results() == with_note
  expect desk.press_and_serve("y").contains("Saved in") and results() == desk.text_to_save()
}

test "no name for the spectrum is saved under" with saving {
  io.save("spectrum.txt", arch())
  file_details.make_symlink("spectrum.txt", "soft")
  file_details.make_hard_link("spectrum.txt", "hard")
  name = each("spectrum.txt", "./spectrum.txt", "soft", "hard")
  var desk = two_peaks()
  expect desk.save_as(name).contains("is the spectrum itself") and io.read_text("hard") == arch()
  expect desk.press_and_serve("s").contains("Saved in results.csv")
  expect io.read_text("spectrum.txt") == arch()
}

test "a fit runs on while a name is typed, and is stopped only by a save" with saving {
  var desk = two_peaks()
  _ = desk.press("fSxq{each(desks.escape, "\x7f\x7f\r")}Sa")
  expect desk.tick().contains("Fitting: step 1")
  expect desk.press_and_serve("\r").contains("Saved in a") and desk.state.work.running is none
  expect io.read_text("a").contains("\nstopped,")
}

test "a folder's name is refused, with no question" with saving {
  io.make_folders("out")
  name = each("out", "out/", ".", "/")
  var desk = two_peaks()
  expect desk.save_as(name).contains("Not saved: {name} is a folder.")
  expect desk.state.question is none and desk.press_and_serve("s").contains("Saved in results.csv")
}

type ResultsFile = File where it != :spectrum

// With no name typed, it's s that saves.
data Turn { job: Job, overwritten: ResultsFile?, typed: ResultsFile?, agrees: Bool }
type Turns = List<Turn> where it.size <= 8

test "whatever names I save under, just that file changes, and I'm asked before anything is lost" (
  turns: Turns,
) with saving {
  set_time_limit(120s)
  var desk = two_peaks(), current = File.usual, own: Text? = none
  desk.carry_out(:refit(:both))
  for turn in turns {
    desk.carry_out(turn.job)
    if turn.overwritten is some(file) and file is not :nowhere {
      io.save(file.path(), "{file.contents() else ""}a note\n")
    }

    chosen = turn.typed else current
    var expected = all_contents()
    asks = expected[Int(chosen)] is some(text)
      and (chosen != current or text != own or not desk.outside_with_errors(text).is_empty())

    var screen = if turn.typed is none {
      desk.press_and_serve("s")
    } else {
      desk.save_as(chosen.typed)
    }

    expect screen.contains("Replace it?") == asks
    if asks {
      expect all_contents() == expected
      screen = desk.press_and_serve(if turn.agrees { "y" } else { "n" })
    }

    if chosen is not :nowhere and (turn.agrees or not asks) {
      (current, own) = (chosen, desk.text_to_save())
      expected[Int(chosen)] = own
      expect screen.contains("Saved in {chosen.typed}") and not desk.state.has_unsaved_peaks()
    } else if turn.typed is not none {
      expect screen.contains("Not saved")
    }

    expect all_contents() == expected
  }
}

// With only three, moves and saves often meet at the same one.
type NearbyFile = File where it is :spectrum | :usual | :low

// What another program does to a file. An edit keeps its size.
type Shuffle = move_to(NearbyFile) | copy_to(NearbyFile) | link_from(NearbyFile) | alter
type Shuffles = List<(NearbyFile, Shuffle)> where it.size <= 3

fn carry_out_all(shuffles: Shuffles) {
  for (file, shuffle) in shuffles {
    text = file.contents() else continue
    match shuffle {
      :move_to(to) => io.rename(file.path(), to.path())
      :copy_to(to) => io.save(to.path(), text)
      :link_from(to) if to != file => {
        io.remove(to.path())
        file_details.make_hard_link(file.path(), to.path())
      }
      :link_from(_) => {}
      :alter => io.save(file.path(), text.replace("1", "7"))
    }
  }
}

// Types keys that would save in `chosen`, and checks that it's refused just if that's the spectrum.
fn Desk.try_saving(edit self, typed: Str, chosen: File) {
  before = all_contents()
  is_spectrum = chosen.contents() == arch() or io.is_same_file(chosen.path(), "spectrum.txt")
  expect @press_and_serve(typed).contains("Not saved") == is_spectrum
  if is_spectrum {
    expect @state.question is none and all_contents() == before
  } else {
    expect @state.question is not none or chosen.contents() == @text_to_save()
  }
}

data Attempt { before: Shuffles, chosen: NearbyFile, while_asked: Shuffles }
type Attempts = List<Attempt> where it.size <= 5

test "wherever the spectrum is moved or copied, and whenever, no save replaces it" (
  attempts: Attempts,
) with saving {
  io.save("spectrum.txt", arch())
  io.save(File.low.path(), "Measured on Tuesday")
  var desk = Desk.new(spectrum.parse(arch()), (40, 18)), current = File.usual
  for attempt in attempts {
    carry_out_all(attempt.before)
    chosen = attempt.chosen
    desk.try_saving(if chosen == current { "s" } else { "S{chosen.typed}\r" }, chosen)
    if desk.state.question is not none {
      carry_out_all(attempt.while_asked)
      desk.try_saving("y", chosen)
    }

    if desk.state.notice.starts_with("Saved in") { current = chosen }
  }
}

test "a file that may be the spectrum, but can't be read, isn't saved over" with saving {
  io.save("results.csv", arch())
  file_details.set_metadata(io.open_to_write("results.csv"), mode: 0o200)
  var desk = two_peaks()
  expect desk.press_and_serve("s").contains("Not saved") and desk.state.question is none
  desk.state.agree_to_replace(other_results)
  expect desk.press_and_serve("").contains("Not saved")
  expect Fs.files.get("results.csv") == arch().bytes
}
