// When a save asks before it replaces a file, and what happens if it fails.
import file_details
import sim
import system
import server/scenarios { main_host, read_file, remove_file, wait, write_file }
import ./desks { Desk, Job, left, right, two_peaks }
import ./helpers { measure, on_flat_baseline, sample }
import ./main { on_machine, open_band, press, saved, screen }
import ./model { Peak }
import ./readback { Table, cell, number }
import ./spectrum { Range }
import ./work { Work }

test "another run's results are replaced only after y" with scenarios {
  on_machine(() => {
    (first, second) = (open_band(), open_band())
    press(first, "gs", "Saved in")
    press(second, "ls", "Replace it?")
    press(second, "nk", "locked  ")
    expect saved().contains("gaussian")
    press(second, "sy", "Saved in")
    expect saved().contains("lorentzian")
    press(first, "s", "has changed since")
    expect saved().contains("lorentzian")
  })
}

test "when two runs save at the same time, the one that didn't write the file asks" with scenarios {
  on_machine(() => {
    (first, second) = (open_band(), open_band())
    has_saved = each(false, true)
    press(first, if has_saved { "gsk" } else { "gk" }, "locked  ")
    press(second, "l", "Lorentzian")
    simulate(only: [], () => {
      first.type_text("s")
      second.type_text("s")
      wait(1m)
    })

    (writer, asker, shape) = if has_saved or saved().contains("gaussian") {
      (screen(first), screen(second), "gaussian")
    } else {
      (screen(second), screen(first), "lorentzian")
    }

    expect writer.contains("Saved in") and asker.contains("Replace it?") and saved().contains(shape)
  })
}

test "a save asks before a note that was added to the file is lost" with scenarios {
  on_machine(() => {
    program = open_band()
    press(program, "gs", "Saved in")
    with_note = "{saved()}Measured on Tuesday\n"
    write_file("band.txt.fit.csv", with_note)
    press(program, "s", "Replace it?")
    press(program, "nq", "haven't been saved")
    expect saved() == with_note

    remove_file("band.txt.fit.csv")
    press(program, "ns", "Saved in")
    expect saved().contains("gaussian") and not saved().contains("Tuesday")
  })
}

test "a save that fails says so, and the work is still there to save" with scenarios {
  on_machine(() => {
    program = open_band()
    main_host().edit_disk(disk => disk.free_bytes = 0)
    press(program, "gs", "Not saved")
    press(program, "q", "haven't been saved")
    expect read_file("band.txt.fit.csv") is none

    main_host().edit_disk(disk => disk.free_bytes = 1_000_000)
    press(program, "ns", "Saved in")
    expect saved().contains("gaussian")
  })
}

// On the sample, these take 1100 to 1270 with a peak at 1180, and then 1390 to 1680 with three
// more.
const first_band = ",,,,,[..{right}],{left}l"

const second_band =
  "...{left.repeat(3)}[....{left.repeat(3)}],,{left.repeat(3)}g{left.repeat(5)}g.{right}{right}l"

test "saving a second band asks before the first band's errors are lost" with saving {
  var desk = Desk.new(sample())
  _ = desk.press("{first_band}f")
  _ = desk.wait_for_fit()
  expect desk.press_and_serve("s").contains("Saved in")
  expect desk.press_and_serve("s").contains("Saved in")
  first = io.read("results.csv")

  _ = desk.press("{second_band}f")
  expect desk.wait_for_fit().contains("range 1390.0 to 1680.0")
  message = desk.state.work.draft.report?.message() else ""
  expect message.starts_with("Settled") and message.ends_with(" steps.")

  question = desk.press_and_serve("s")
  expect question.contains("Replace it?") and question.contains("errors for peak 1 ")
  expect not desk.press_and_serve("n").contains("Saved in") and io.read("results.csv") == first
  expect desk.press_and_serve("q").contains("haven't been saved")

  expect desk.press_and_serve("ns").contains("Replace it?")
  expect desk.press_and_serve("y").contains("Saved in") and io.read("results.csv") != first
  expect desk.press_and_serve("s").contains("Saved in")
}

// The files that these tests use. The results go to the usual one, unless they're given a name.
pub table File | typed: Str {
  spectrum     | "spectrum.txt"
  usual        | "results.csv"
  low          | "low q.csv"
  high         | "/tmp/µ"
  nowhere      | "missing/low.csv"
}

pub fn File.path(self) -> Path { system.any_path(@typed) }

pub fn File.contents(self) -> Text? {
  if io.exists(@path()) { io.read_text(@path()) } else { none }
}

pub fn all_contents() -> List<Text?> { File.all.map(file => file.contents()) }
pub fn results() -> Text? { File.usual.contents() }

// What another program does to the results file.
pub type Meddling = nothing | add_line | change_letter | replace | delete

pub fn meddle(how: Meddling) {
  text = results() else ""
  match how {
    :nothing => {}
    :add_line => io.save("results.csv", "{text}a note\n")
    :change_letter => io.save("results.csv", text.replace("peak,", "Peak,"))
    :replace => io.save("results.csv", "another run's results")
    :delete => io.remove("results.csv")
  }
}

// The numbers of the peaks that have errors in the file, and are outside the range either where
// the file has them or where the screen does.
pub fn outside_with_errors(desk: Desk, file: Str) -> List<Text> {
  range = desk.state.work.draft.range
  peaks_in = [file, desk.text_to_save()].map(text => Table.peaks.rows_in(text))
  peaks_in[0]
    .filter(row => not cell(row, "area_error").is_empty())
    .filter(row => {
      (center, half) = (number(cell(row, "center")), number(cell(row, "width")) / 2.0)
      center + half < range.low
        or center - half > range.high
        or peaks_in[1].any(
          now => cell(now, "peak") == cell(row, "peak") and cell(now, "in_range") == "false"
        )
    })
    .map(row => cell(row, "peak"))
}

data Round { job: Job, meddling: Meddling, agrees: Bool }
type Rounds = List<Round> where it.size <= 8

test "whatever I or another program did, s asks just when something in the file would be lost" (
  rounds: Rounds,
) with saving {
  set_time_limit(120s)
  var desk = two_peaks(), own: Text? = none
  desk.carry_out(:refit(:both))
  for round in [Round { job: :nothing, meddling: :nothing, agrees: true }] + rounds {
    desk.carry_out(round.job)
    meddle(round.meddling)
    before = results()
    outside = if before is some(text) and before == own {
      outside_with_errors(desk, text)
    } else {
      []
    }

    asks = before is not none and (before != own or not outside.is_empty())

    screen = desk.press_and_serve("s")
    expect screen.contains("Replace it?") == asks
    if asks {
      expect results() == before
      if before == own {
        expect ["1", "2"].all(peak => screen.contains("peak {peak} at") == outside.has(peak))
      }

      _ = desk.press_and_serve(if round.agrees { "y" } else { "n" })
    }

    if asks and not round.agrees {
      expect results() == before
      expect desk.state.has_unsaved_peaks() == not desk.state.work.draft.model.peaks.is_empty()
    } else {
      own = desk.text_to_save()
      expect results() == own and not desk.state.has_unsaved_peaks()
    }
  }
}

test "a yes to losing a band's errors isn't a yes to losing a note that was added meanwhile"
    with saving {
  var desk = two_peaks()
  desk.carry_out(:refit(:both))
  _ = desk.press_and_serve("s")
  desk.carry_out(:refit(:upper))
  expect desk.press_and_serve("s").contains("results.csv has errors for peak 1 at 32.5")

  meddle(:add_line)
  with_note = results()
  screen = desk.press_and_serve("y")
  expect screen.contains("has changed since") and screen.contains("peak 1 at 32.5")
  expect results() == with_note and desk.press_and_serve("y").contains("Saved in")
}

test "a peak that a fit took out of the range isn't left behind until the range moves" with saving {
  truth = on_flat_baseline([Peak.new(1, :lorentzian, 60.0, 10.0, 8.0)])
  var begun = Work.new(measure(truth, 0.0001))
  begun.set_range(Range { low: 0.0, high: 53.0 })
  begun.set_model(on_flat_baseline([Peak.new(1, :lorentzian, 57.0, 10.0, 6.0)]))
  var desk = Desk.with_work(begun)
  _ = desk.press("f")
  expect desk.wait_for_fit().contains("±")
  expect desk.press_and_serve("s").contains("Saved in")
  expect desk.press_and_serve("s").contains("Saved in")
  expect desk.press_and_serve(",]s").contains("Replace it?")
}

test "a save that can't be read back is replaced only after y" with saving {
  var desk = two_peaks()
  _ = desk.press_and_serve("s")
  file_details.set_metadata(io.open_to_write("results.csv"), mode: 0o200)
  expect desk.press_and_serve("s").contains("Replace it?")
  expect desk.press_and_serve("y").contains("Saved in")
}
