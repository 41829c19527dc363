// When a save asks before it replaces a file, and what happens if it fails.
import file_details
import sim
import system
import server/scenarios { main_host, read_file, remove_file, wait, write_file }
import ./desks {
  Desk, Job, back_tab, guess_at_line, large_screen, left, right, small_screen, two_peaks, typed_in,
}
import ./helpers {
  Grid, lone_line, measure, mixed, on_flat_baseline, on_level, sample, scan, wobble,
}
import ./keys as key_list
import ./main { on_machine, open_band, press, saved, screen }
import ./model { Peak }
import ./readback { Table, cell, compare_peak, figures, number, remarks, saved_peaks }
import ./spectrum { Point, Range, Spectrum }
import ./work { Work }

test "another run's results are replaced only after y" with scenarios {
  on_machine(() => {
    (first, second) = (open_band(), open_band())
    press(first, "gs", "Saved in")
    press(second, "ls", "Replace it?")
    press(second, "nk", "locked  ")
    expect saved().contains("gaussian")
    press(second, "sy", "Saved in")
    expect saved().contains("lorentzian")
    press(first, "s", "has changed since")
    expect saved().contains("lorentzian")
  })
}

test "when two runs save at the same time, the one that didn't write the file asks" with scenarios {
  on_machine(() => {
    (first, second) = (open_band(), open_band())
    has_saved = each(false, true)
    press(first, if has_saved { "gsk" } else { "gk" }, "locked  ")
    press(second, "l", "Lorentzian")
    simulate(only: [], () => {
      first.type_text("s")
      second.type_text("s")
      wait(1m)
    })

    (writer, asker, shape) = if has_saved or saved().contains("gaussian") {
      (screen(first), screen(second), "gaussian")
    } else {
      (screen(second), screen(first), "lorentzian")
    }

    expect writer.contains("Saved in") and asker.contains("Replace it?") and saved().contains(shape)
  })
}

test "a save asks before a note that was added to the file is lost" with scenarios {
  on_machine(() => {
    program = open_band()
    press(program, "gs", "Saved in")
    with_note = "{saved()}Measured on Tuesday\n"
    write_file("band.txt.fit.csv", with_note)
    press(program, "s", "Replace it?")
    press(program, "nq", "haven't been saved")
    expect saved() == with_note

    remove_file("band.txt.fit.csv")
    press(program, "ns", "Saved in")
    expect saved().contains("gaussian") and not saved().contains("Tuesday")
  })
}

test "a save that fails says so, and the work is still there to save" with scenarios {
  on_machine(() => {
    program = open_band()
    main_host().edit_disk(disk => disk.free_bytes = 0)
    press(program, "gs", "Not saved")
    press(program, "q", "haven't been saved")
    expect read_file("band.txt.fit.csv") is none

    main_host().edit_disk(disk => disk.free_bytes = 1_000_000)
    press(program, "ns", "Saved in")
    expect saved().contains("gaussian")
  })
}

// On the sample, these take 1100 to 1270 with a peak at 1180, and then 1390 to 1680 with three
// more.
const first_band = ",,,,,[..{right}],{left}l"

const second_band =
  "...{left.repeat(3)}[....{left.repeat(3)}],,{left.repeat(3)}g{left.repeat(5)}g.{right}{right}l"

test "saving a second band asks before the first band's errors are lost" with saving {
  var desk = Desk.new(sample())
  _ = desk.press("{first_band}f")
  _ = desk.wait_for_fit()
  expect desk.press_and_serve("s").contains("Saved in")
  expect desk.press_and_serve("s").contains("Saved in")
  first = io.read("results.csv")

  _ = desk.press("{second_band}f")
  expect desk.wait_for_fit().contains("range 1390.0 to 1680.0")
  message = desk.state.work.draft.report?.message() else ""
  expect message.starts_with("Settled") and message.ends_with(" steps.")

  question = desk.press_and_serve("s")
  expect question.contains("Replace it?") and question.contains("errors for peak 1 ")
  expect not desk.press_and_serve("n").contains("Saved in") and io.read("results.csv") == first
  expect desk.press_and_serve("q").contains("haven't been saved")

  expect desk.press_and_serve("ns").contains("Replace it?")
  expect desk.press_and_serve("y").contains("Saved in") and io.read("results.csv") != first
  expect desk.press_and_serve("s").contains("Saved in")
}

// The files that these tests use. The results go to the usual one, unless they're given a name.
pub table File | typed: Str {
  spectrum     | "spectrum.txt"
  usual        | "results.csv"
  low          | "low q.csv"
  high         | "/tmp/µ"
  nowhere      | "missing/low.csv"
}

pub fn File.path(self) -> Path { system.any_path(@typed) }

pub fn File.contents(self) -> Text? {
  if io.exists(@path()) { io.read_text(@path()) } else { none }
}

pub fn all_contents() -> List<Text?> { File.all.map(file => file.contents()) }
pub fn results() -> Text? { File.usual.contents() }

// What another program does to the results file.
pub type Meddling = nothing | add_line | change_letter | replace | delete

pub fn meddle(how: Meddling) {
  text = results() else ""
  match how {
    :nothing => {}
    :add_line => io.save("results.csv", "{text}a note\n")
    :change_letter => io.save("results.csv", text.replace("peak,", "Peak,"))
    :replace => io.save("results.csv", "another run's results")
    :delete => io.remove("results.csv")
  }
}

// The numbers of the peaks that have errors in the file, and are outside the range either where
// the file has them or where the screen does.
pub fn outside_with_errors(desk: Desk, file: Str) -> List<Text> {
  range = desk.state.work.draft.range
  peaks_in = [file, desk.text_to_save()].map(text => Table.peaks.rows_in(text))
  peaks_in[0]
    .filter(row => not cell(row, "area_error").is_empty())
    .filter(row => {
      (center, half) = (number(cell(row, "center")), number(cell(row, "width")) / 2.0)
      center + half < range.low
        or center - half > range.high
        or peaks_in[1].any(
          now => cell(now, "peak") == cell(row, "peak") and cell(now, "in_range") == "false"
        )
    })
    .map(row => cell(row, "peak"))
}

data Round { job: Job, meddling: Meddling, agrees: Bool }
type Rounds = List<Round> where it.size <= 8

test "whatever I or another program did, s asks just when something in the file would be lost" (
  rounds: Rounds,
) with saving {
  set_time_limit(120s)
  var desk = two_peaks(), own: Text? = none
  desk.carry_out(:refit(:both))
  for round in [Round { job: :nothing, meddling: :nothing, agrees: true }] + rounds {
    desk.carry_out(round.job)
    meddle(round.meddling)
    before = results()
    outside = if before is some(text) and before == own {
      outside_with_errors(desk, text)
    } else {
      []
    }

    asks = before is not none and (before != own or not outside.is_empty())

    screen = desk.press_and_serve("s")
    expect screen.contains("Replace it?") == asks
    if asks {
      expect results() == before
      if before == own {
        expect ["1", "2"].all(peak => screen.contains("peak {peak} at") == outside.has(peak))
      }

      _ = desk.press_and_serve(if round.agrees { "y" } else { "n" })
    }

    if asks and not round.agrees {
      expect results() == before
      expect desk.state.has_unsaved_peaks() == not desk.state.work.draft.model.peaks.is_empty()
    } else {
      own = desk.text_to_save()
      expect results() == own and not desk.state.has_unsaved_peaks()
    }
  }
}

test "a yes to losing a band's errors isn't a yes to losing a note that was added meanwhile"
    with saving {
  var desk = two_peaks()
  desk.carry_out(:refit(:both))
  _ = desk.press_and_serve("s")
  desk.carry_out(:refit(:upper))
  expect desk.press_and_serve("s").contains("results.csv has errors for peak 1 at 32.5")

  meddle(:add_line)
  with_note = results()
  screen = desk.press_and_serve("y")
  expect screen.contains("has changed since") and screen.contains("peak 1 at 32.5")
  expect results() == with_note and desk.press_and_serve("y").contains("Saved in")
}

test "a peak that a fit took out of the range isn't left behind until the range moves" with saving {
  truth = on_flat_baseline([Peak.new(1, :lorentzian, 60.0, 10.0, 8.0)])
  var begun = Work.new(measure(truth, 0.0001))
  begun.set_range(Range { low: 0.0, high: 53.0 })
  begun.set_model(on_flat_baseline([Peak.new(1, :lorentzian, 57.0, 10.0, 6.0)]))
  var desk = Desk.with_work(begun)
  _ = desk.press("f")
  expect desk.wait_for_fit().contains("±")
  expect desk.press_and_serve("s").contains("Saved in")
  expect desk.press_and_serve("s").contains("Saved in")
  expect desk.press_and_serve(",]s").contains("Replace it?")
}

test "a save that can't be read back is replaced only after y" with saving {
  var desk = two_peaks()
  _ = desk.press_and_serve("s")
  file_details.set_metadata(io.open_to_write("results.csv"), mode: 0o200)
  expect desk.press_and_serve("s").contains("Replace it?")
  expect desk.press_and_serve("y").contains("Saved in")
}

test "a bend that's unlocked is fitted, and saved with the level at the middle of the range"
    with saving {
  points = lone_line().points
    .map(point => Point { ..point, y: point.y + 0.001 * (point.x - 200.0).powi(2) })
  var desk = Desk.new(Spectrum.new(points), small_screen)
  expect desk.fit_and_save("vvk{guess_at_line}") == "settled" and remarks() == ""
  baseline = Table.baseline.saved()[0]
  expect cell(baseline, "baseline_at") == "200" and cell(baseline, "locked") == ""
  expect number(cell(baseline, "level")).to_fixed(2) == "10.00"
  expect number(cell(baseline, "bend")).to_fixed(6) == "0.001000"
  expect figures("area", 0)[0].starts_with("1065 ±") and figures("area", 1)[0].ends_with(" ±3.9")
}

test "a nudge is a tenth of the width for a center or a width, and goes by the plot for a height"
    with saving {
  var desk = Desk.new(lone_line(), small_screen)
  _ = desk.press("{guess_at_line}VV{desks.up}{desks.up}{desks.down}v{desks.up}v{desks.up}")
  expect desk.save_and_compare() == "not_fitted"
  for (name, expected) in [("center", 202.0), ("width", 22.0), ("height", 41.0608)] {
    expect number(cell(saved_peaks()[0], name)).is_near(expected, 1e-9)
  }
}

test "the errors give way on a narrow screen, and a shared width closes up the columns"
    with saving {
  var desk = Desk.new(lone_line(), small_screen)
  _ = desk.press("{guess_at_line}f")
  expect desk.wait_for_fit()
    .lines()
    .has("1 Gaussian     200.00 ±0.03  20.00 ±0.07  50.00 ±0.16  1064 ±4")

  desk.session.resize((62, 24))
  expect desk.press("s").lines().has("1 Gaussian     200.00      20.00       50.00       1064")
  expect desk.press_and_serve("").contains("Saved in") and figures("area", 1) == ["1064.4 ±3.6"]

  desk.session.resize(small_screen)
  _ = desk.press("Vjf")
  expect desk.wait_for_fit()
    .lines()
    .has("1 Gaussian  200.00 ±0.03  20.00 ±0.07 shared  50.00 ±0.16  1064 ±4")
}

test "a Mixed peak's mix is fitted, and is better known once its area is locked" with saving {
  var desk = Desk.new(scan([mixed(1, 1500.0, 30.0, 100.0, 0.3)], 1300.0), large_screen)
  expect desk.fit_and_save("m") == "settled" and remarks() == ""
  expect figures("width", 2) == ["30.00 ±0.06"] and figures("height", 2) == ["100.00 ±0.16"]
  expect figures("area", 0) == ["3649 ±12"] and figures("mix", 3) == ["0.300 ±0.007"]

  expect desk.fit_and_save("vvv\r3650\rk") == "settled"
  expect cell(saved_peaks()[0], "area") == "3650" and figures("mix", 4) == ["0.3005 ±0.0035"]
}

test "a mix that settles at a limit still counts as free, until it's locked" with saving {
  (true_mix, limit, mix, area) =
    each((-0.02, "0", "0.000 ±0.007", "3193 ±12"), (1.02, "1", "1.000 ±0.008", "4724 ±12"))
  var desk = Desk.new(scan([mixed(1, 1500.0, 30.0, 100.0, true_mix)], 1300.0), large_screen)
  expect desk.fit_and_save("m") == "settled" and remarks() == ""
  expect cell(saved_peaks()[0], "mix") == limit
  expect figures("mix", 3)[0] == mix and figures("area", 0)[0] == area

  expect desk.fit_and_save("Vk") == "settled" and cell(saved_peaks()[0], "locked") == "mix"
  if limit == "0" { expect figures("area", 1) == ["3192.7 ±4.6"] }
}

fn three_alike() -> Desk {
  var desk = Desk.new(
    scan(
      [
        mixed(1, 1470.0, 30.0, 60.0, 0.4),
        mixed(2, 1500.0, 30.0, 100.0, 0.4),
        mixed(3, 1530.0, 30.0, 40.0, 0.4),
      ],
      1300.0,
    ),
    large_screen,
  )
  _ = desk.press(
    typed_in("m", 1465, 25, 50.0) + typed_in("m", 1500, 25, 90.0) + typed_in("m", 1535, 25, 50.0)
  )
  desk
}

test "three lines that are alike are pinned down by sharing their mixes, and then their widths"
    with saving {
  var desk = three_alike()
  expect desk.fit_and_save("vvj{back_tab}j{back_tab}j") == "settled"
  expect figures("mix", 3).all(text => text == "0.399 ±0.010")
  expect figures("area", 0) == ["2281 ±29", "3799 ±67", "1521 ±31"]

  expect desk.fit_and_save("vvj\tj\tj") == "settled"
  expect figures("width", 2)[0] == "30.00 ±0.07" and figures("mix", 3)[0] == "0.400 ±0.008"
  expect figures("area", 0) == ["2280 ±7", "3800 ±12", "1520 ±6"]
  rows = saved_peaks()
  for row in rows {
    expect cell(row, "shared") == "width mix"
    expect ["width", "width_error", "mix", "mix_error"].all(
      name => cell(row, name) == cell(rows[0], name)
    )
  }
}

test "a peak outside the range holds a shared width, without locking it" with saving {
  var desk = Desk.new(
    scan(
      [Peak.new(1, :gaussian, 1350.0, 20.0, 50.0), Peak.new(2, :gaussian, 1600.0, 20.0, 100.0)],
      1300.0,
    ),
    large_screen,
  )
  _ = desk.press("g\r1350\rv\r20.2\rjv\r40\rg\r1600\rv\r20.2\rjv\r90\r")
  outside = desk.state.work.draft.model.peaks[0]
  expect desk.fit_and_save("[") == "settled"
  expect remarks() == "The shared width was held by a peak outside the range."
  expect saved_peaks().all(row => cell(row, "width") == "20.2" and cell(row, "locked") == "")
  expect desk.state.work.draft.model.peaks[0] == outside and figures("area", 1)[1] == "2141.3 ±3.2"

  expect desk.fit_and_save("r") == "settled" and remarks() == ""
  expect figures("width", 3) == ["20.000 ±0.034", "20.000 ±0.034"]
  expect figures("area", 1) == ["1064.3 ±3.3", "2128.9 ±3.6"]
}

test "a shared width counts once toward the points to spare" with saving {
  truth = on_level(10.0, [
    Peak.new(1, :gaussian, 3.0, 2.0, 100.0),
    Peak.new(2, :gaussian, 8.0, 2.0, 60.0),
  ])
  var desk =
    Desk.new(Grid { count: 12 }.read_off(truth, (x, y) => y + 0.1 * wobble(x)), large_screen)
  expect desk.fit_and_save(typed_in("g", 3, 2, 90.0) + typed_in("g", 8, 2, 50.0)) == "settled"
  expect remarks() == "Only 4 points to spare, too few to give errors."
  expect desk.fit_and_save("Vj{back_tab}j") == "settled"
    and desk.state.work.draft.report?.is_clean() == true

  // The best width is all but halfway between two figures of four places, so either will do.
  expect number(cell(saved_peaks()[0], "width")).is_near(2.0006, 0.0001)
  expect figures("width", 4)[0].ends_with(" ±0.0013")
  expect figures("area", 2) == ["212.64 ±0.18", "128.09 ±0.15"]
}

test "on 80 by 24, three Mixed peaks show all their values and marks, however many are locked"
    with saving {
  var desk = three_alike()
  expect desk.fit_and_save("vvj{back_tab}j{back_tab}jvvj\tj\tj") == "settled"
  _ = desk.press(each("", "k", "kvkvvkvk", "kvvkvkvk{back_tab}kvvk"))
  _ = desk.save_and_compare()

  desk.session.resize(small_screen)
  screen = desk.press("0")
  for row in saved_peaks() {
    line = screen.lines().first_where(line => line.starts_with("{cell(row, "peak")} Mixed"))
      else panic("a peak is missing")
    var bare = copy row
    for name in ["center", "width", "height", "area", "mix"] { bare["{name}_error"] = "" }
    compare_peak(line.replace(" L", " locked").replace(" S", " shared"), bare)
  }

  help = desk.press("?")
  expect key_list.help.all(((key, meaning)) => help.contains("{key.pad_end(12)}{meaning}"))
  expect help.contains(" g l m ") and help.contains(" j ")
}
