// Saving under a name that the user types.
import file_details
import io
import server/scenarios { HostProcess, becomes_true, main_host, write_file }
import ./desks { Job, escape, two_peaks, typed_in }
import ./helpers { lone_line, scan }
import ./keys
import ./main { all_files, on_machine, open_spectrum, press, saved, saved_area, saved_row, screen }
import ./model { Peak }
import ./saving { File, all_contents, meddle, outside_with_errors, results }

// Opens a spectrum with a band on each side of the cursor, which starts at 1500, and fits the
// first.
fn fit_first_band(options: Str = "") -> HostProcess {
  bands = [Peak.new(1, :gaussian, 1350.0, 20.0, 50.0), Peak.new(2, :gaussian, 1600.0, 20.0, 100.0)]
  program = open_spectrum(scan(bands, 1300.0), options)
  press(program, "]{typed_in("g", 1350, 20, 40.0)}f", "Settled")
  program
}

test "S saves under the name that's typed, and that counts as a save for q" with scenarios {
  on_machine(() => {
    program = fit_first_band()
    press(program, "Slow.csv\r", "Saved in low.csv")
    expect saved_row("low.csv", "settled")[3] == "201"
    expect saved_area("low.csv", "1") == "1064.0 ±4.4" and all_files() == ["low.csv", "s.txt"]
    program.type_text("q")
    expect program.wait_for_exit(1s) == 0
  })
}

test "two bands are kept in two files, with no question" with scenarios {
  on_machine(() => {
    program = fit_first_band()
    press(program, "Slow.csv\r", "Saved in low.csv")
    low = saved("low.csv")
    press(program, "[{typed_in("g", 1600, 20, 90.0)}", "Not fitted")
    press(program, "f", "Settled")
    press(program, "Shigh.csv\r", "Saved in high.csv")
    expect saved_area("high.csv", "2") == "2128.8 ±3.9" and saved("low.csv") == low

    outside = saved_row("high.csv", "1")
    expect outside[11] == "false" and [3, 5, 7, 9].all(column => outside[column] == "")
  })
}

test "S writes what s does, and u doesn't bring back the earlier name" with scenarios {
  on_machine(() => {
    program = fit_first_band()
    press(program, "s", "Saved in")
    first = saved("s.txt.fit.csv")
    press(program, "Scopy\r", "Saved in copy")
    expect saved("copy") == first and first.contains("\nsettled,")

    press(program, "u", "Not fitted")
    press(program, "s", "Saved in copy")
    expect saved("copy").contains("\nnot_fitted,") and saved("s.txt.fit.csv") == first
  })
}

test "a name may have a folder, spaces and any letters, and takes the place of --out"
    with scenarios {
  on_machine(() => {
    main_host().edit_disk(disk => disk.folders["out"] = true)
    program = fit_first_band(" --out first.csv")
    name = "out/quartz µ 1.csv"
    press(program, "S{name}\r", "Saved in {name}")
    expect saved_area(name, "1") == "1064.0 ±4.4" and screen(program).contains("Settled")

    press(program, "VV\r1351\r", "Not fitted")
    press(program, "s", "Saved in {name}")
    expect saved_row(name, "1")[2] == "1351" and all_files() == [name, "s.txt"]
  })
}

test "S makes no folder, and after it fails s saves where it did" with scenarios {
  on_machine(() => {
    program = fit_first_band()
    press(program, "Smissing/low.csv\r", "Not saved")
    expect screen(program).contains("no such file or folder") and all_files() == ["s.txt"]
    main_host().edit_disk(disk => expect not disk.is_folder("missing"))
    press(program, "q", "haven't been saved")
    press(program, "ns", "Saved in")
    expect all_files() == ["s.txt", "s.txt.fit.csv"]
  })
}

test "a name that's abandoned or empty saves nothing" with scenarios {
  on_machine(() => {
    program = fit_first_band()
    before = screen(program)
    press(program, "Slow.csv", "low.csv")
    program.type_text(escape)
    expect becomes_true(10s, () => screen(program) == before)

    press(program, "S", "Type a file's name")
    press(program, "\r", "Not saved: the name is empty.")
    expect screen(program).contains("Settled") and all_files() == ["s.txt"]
  })
}

test "a no says that nothing was saved only if the name was typed" with scenarios {
  on_machine(() => {
    write_file("r.csv", "x")
    program = open_spectrum(lone_line(), " -o r.csv")
    press(program, "gs", "Replace it?")
    program.type_text("n")
    expect becomes_true(10s, () => not screen(program).contains("Replace it?"))
    expect not screen(program).contains("Not saved")

    press(program, "Sr.csv\r", "Replace it?")
    press(program, "n", "Not saved: r.csv was left as it is.")
    expect saved("r.csv") == "x"

    press(program, "s", "Replace it?")
    press(program, "y", "Saved in r.csv")
    expect all_files() == ["r.csv", "s.txt"] and saved("r.csv").contains("\n1,gaussian,")
  })
}

test "on 80 by 24 the keys include S, and a name may be longer than the screen is wide"
    with scenarios {
  on_machine(() => {
    program = fit_first_band()
    press(program, "?", "S           save under a name")
    expect keys.help.all(((key, meaning)) => screen(program).contains("{key.pad_end(12)}{meaning}"))

    name = "abcdefghij".repeat(10)
    press(program, "?S{name}\r", "Saved in")
    expect all_files() == [name, "s.txt"] and screen(program).replace("\n", "").contains(name)
  })
}

test "a name that's taken is saved under only after y, and a no leaves s and q as they were"
    with saving {
  var desk = two_peaks()
  has_saved = each(false, true)
  if has_saved { _ = desk.press_and_serve("s") }
  io.save("notes", "Measured on Tuesday")
  expect desk.save_as("notes").contains("There's already a file called notes.")
  expect desk.press_and_serve(each("n", desks.escape)).contains("Not saved: notes was left")
  expect desk.state.has_unsaved_peaks() == not has_saved
  expect desk.press_and_serve("s").contains("Saved in results.csv")
  expect io.read_text("notes") == "Measured on Tuesday"

  before = results()
  _ = desk.press("t")
  expect desk.save_as("notes").contains("Replace it?")
  expect desk.press_and_serve("y").contains("Saved in notes")
  expect desk.press_and_serve("ts").contains("Saved in notes")
  expect io.read_text("notes") == desk.text_to_save() and results() == before
}

test "an earlier name is asked about, even if its file has the last save's bytes" with saving {
  var desk = two_peaks()
  _ = desk.press_and_serve("s")
  expect desk.save_as("copy").contains("Saved in copy")
  _ = desk.press("t")
  expect desk.save_as("results.csv").contains("There's already a file called results.csv.")
  expect results() == io.read_text("copy")
}

test "the last save's own name, however it's spelled, is asked about just when s would ask"
    with saving {
  io.make_folders("out")
  file_details.make_symlink("results.csv", "link")
  name = each("results.csv", "./results.csv", "out/../results.csv", "link")
  var desk = two_peaks()
  desk.carry_out(:refit(:both))
  _ = if each(false, true) { desk.press_and_serve("s") } else { desk.save_as("results.csv") }
  desk.carry_out(:refit(:both))
  expect desk.save_as(name).contains("Saved in") and results() == desk.text_to_save()

  desk.carry_out(:refit(:upper))
  expect desk.save_as("results.csv").contains("results.csv has errors for peak 1 at 32.5")
  meddle(:add_line)
  with_note = results()
  expect desk.press_and_serve("y").contains("has changed since") and results() == with_note
  expect desk.press_and_serve("y").contains("Saved in") and results() == desk.text_to_save()
}

test "a fit runs on while a name is typed, and is stopped only by a save" with saving {
  var desk = two_peaks()
  _ = desk.press("fSxq{each(desks.escape, "\x7f\x7f\r")}Sa")
  expect desk.tick().contains("Fitting: step 1")
  expect desk.press_and_serve("\r").contains("Saved in a") and desk.state.work.running is none
  expect io.read_text("a").contains("\nstopped,")
}

test "a folder's name is refused, with no question" with saving {
  io.make_folders("out")
  name = each("out", "out/", ".", "/")
  var desk = two_peaks()
  expect desk.save_as(name).contains("Not saved: {name} is a folder.")
  expect desk.state.question is none and desk.press_and_serve("s").contains("Saved in results.csv")
}

type ResultsFile = File where it != :spectrum

// With no name typed, it's s that saves.
data Turn { job: Job, overwritten: ResultsFile?, typed: ResultsFile?, agrees: Bool }
type Turns = List<Turn> where it.size <= 8

test "whatever names I save under, just that file changes, and I'm asked before anything is lost" (
  turns: Turns,
) with saving {
  set_time_limit(120s)
  var desk = two_peaks(), current = File.usual, own: Text? = none
  desk.carry_out(:refit(:both))
  for turn in turns {
    desk.carry_out(turn.job)
    if turn.overwritten is some(file) and file is not :nowhere {
      io.save(file.path(), "{file.contents() else ""}a note\n")
    }

    chosen = turn.typed else current
    var expected = all_contents()
    asks = expected[Int(chosen)] is some(text)
      and (chosen != current or text != own or not outside_with_errors(desk, text).is_empty())

    var screen = if turn.typed is none {
      desk.press_and_serve("s")
    } else {
      desk.save_as(chosen.typed)
    }

    expect screen.contains("Replace it?") == asks
    if asks {
      expect all_contents() == expected
      screen = desk.press_and_serve(if turn.agrees { "y" } else { "n" })
    }

    if chosen is not :nowhere and (turn.agrees or not asks) {
      (current, own) = (chosen, desk.text_to_save())
      expected[Int(chosen)] = own
      expect screen.contains("Saved in {chosen.typed}") and not desk.state.has_unsaved_peaks()
    } else if turn.typed is not none {
      expect screen.contains("Not saved")
    }

    expect all_contents() == expected
  }
}
