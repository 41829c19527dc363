// These tests run the real main on a simulated machine.
import sim
import extra/tui
import server/scenarios {
  HostProcess, becomes_true, main_host, read_file, remove_file, run_command, start_command, wait,
  write_file,
}
import ./desks { escape, typed_in }
import ./helpers { arch, lone_line, mixed, scan }
import ./keys
import ./model { Peak }
import ./spectrum { Point, Spectrum }

const band = "0 0\n1 0.1\n2 1\n3 4\n4 6\n5 4.1\n6 0.9\n7 0.1\n8 0\n9 0.1\n"

fn screen(program: HostProcess) -> Text {
  var pane = tui.Pane.new(80, 24, 0)
  _ = pane.push(program.terminal_output().bytes)
  pane.frame(0).text()
}

// Types the keys, and waits for the screen to show the text.
fn press(program: HostProcess, keys: Str, expected: Str) {
  program.type_text(keys)
  expect becomes_true(10s, () => screen(program).contains(expected))
}

fn open_band(arguments: Str = "band.txt") -> HostProcess {
  write_file("band.txt", band)
  program = start_command(arguments, has_terminal: true)
  press(program, "", "band.txt  10 points")
  program
}

test "q, Ctrl-C and SIGTERM each put the terminal back" with scenarios {
  scenarios.run(main, autostart: false, () => {
    quitter = open_band()
    quitter.type_text("q")
    expect quitter.wait_for_exit(1s) == 0 and screen(quitter).is_blank()

    interrupted = open_band()
    interrupted.type_text("\x03")
    expect interrupted.wait_for_exit(1s) == 130 and screen(interrupted).is_blank()

    terminated = open_band()
    terminated.signal(:term)
    expect terminated.wait_for_exit(1s) == 143 and screen(terminated).is_blank()
  })
}

test "it says why it can't start" with scenarios {
  scenarios.run(main, autostart: false, () => {
    write_file("band.txt", band)
    write_file("torn.txt", "1 2\n3 oops\n")
    for (file, reason) in [
      ("torn.txt", "line 2 isn't two numbers"),
      ("lost.txt", "no such file"),
      ("band.txt", "can't use the terminal"),
    ] {
      outcome = run_command(file)
      expect outcome.exit_code == 1 and outcome.stderr.contains(reason)
    }
  })
}

test "a heading needn't be UTF-8, and a typed number may have spaces but no typeset minus"
    with scenarios {
  scenarios.run(main, autostart: false, () => {
    write_file("s.txt", concat([[0xb5], "m counts\n1 5\n2 6\n3 7\n"]))
    program = start_command("s.txt", has_terminal: true)
    press(program, "", "s.txt  3 points")
    expect screen(program).contains("Took 1 line at the top")
      and screen(program).contains("level 6 ")

    press(program, "\r\u{2212}5\r", "That isn't a number.")
    expect screen(program).contains("level 6 ")
    press(program, "u", "Nothing to undo.")
    press(program, "\r -5 \r", "level -5 ")
  })
}

fn saved(path: Str = "band.txt.fit.csv") -> Text { read_file(path) else "" }

test "a fit is saved, and saved again after a change" with scenarios {
  scenarios.run(main, autostart: false, () => {
    program = open_band()
    press(program, "gf", "Settled")
    press(program, "s", "Saved in")
    expect saved().contains("\nsettled,0,9,10,") and saved().contains("\n1,gaussian,")

    press(program, "t", "Not fitted")
    press(program, "s", "Saved in")
    expect saved().contains("\nnot_fitted,") and saved().contains("\n1,lorentzian,")
    program.type_text("q")
    expect program.wait_for_exit(1s) == 0
  })
}

test "quitting asks first if the file lacks the verdict, even though no value has changed"
    with scenarios {
  scenarios.run(main, autostart: false, () => {
    program = open_band()
    press(program, "gf", "Settled")
    press(program, "ks", "Saved in")
    press(program, "f", "Settled after 0 steps")
    expect saved().contains("\nnot_fitted,")
    press(program, "q", "haven't been saved")
  })
}

test "a fit that stalls is saved as stalled" with scenarios {
  scenarios.run(main, autostart: false, () => {
    write_file("arch.txt", arch())
    program = start_command("arch.txt", has_terminal: true)
    press(program, "", "21 points")
    program.type_text("lf")
    wait(1m)
    expect screen(program).contains("Stalled after")
    press(program, "s", "Saved in")
    expect saved("arch.txt.fit.csv").contains("\nstalled,0,20,21,")
  })
}

test "saving during a fit stops it, and the file says so" with scenarios {
  scenarios.run(main, autostart: false, () => {
    press(open_band("band.txt --out mine.csv"), "gfs", "Saved in")
    expect saved("mine.csv").contains("\nstopped,")
  })
}

test "another run's results are replaced only after y" with scenarios {
  scenarios.run(main, autostart: false, () => {
    (first, second) = (open_band(), open_band())
    press(first, "gs", "Saved in")
    press(second, "ls", "Replace it?")
    press(second, "nk", "locked  ")
    expect saved().contains("gaussian")
    press(second, "sy", "Saved in")
    expect saved().contains("lorentzian")
    press(first, "s", "has changed since")
    expect saved().contains("lorentzian")
  })
}

test "when two runs save at the same time, the one that didn't write the file asks" with scenarios {
  scenarios.run(main, autostart: false, () => {
    (first, second) = (open_band(), open_band())
    has_saved = each(false, true)
    press(first, if has_saved { "gsk" } else { "gk" }, "locked  ")
    press(second, "l", "Lorentzian")
    simulate(only: [], () => {
      first.type_text("s")
      second.type_text("s")
      wait(1m)
    })

    (writer, asker, shape) = if has_saved or saved().contains("gaussian") {
      (screen(first), screen(second), "gaussian")
    } else {
      (screen(second), screen(first), "lorentzian")
    }

    expect writer.contains("Saved in") and asker.contains("Replace it?") and saved().contains(shape)
  })
}

test "a save asks before a note that was added to the file is lost" with scenarios {
  scenarios.run(main, autostart: false, () => {
    program = open_band()
    press(program, "gs", "Saved in")
    with_note = "{saved()}Measured on Tuesday\n"
    write_file("band.txt.fit.csv", with_note)
    press(program, "s", "Replace it?")
    press(program, "nq", "haven't been saved")
    expect saved() == with_note

    remove_file("band.txt.fit.csv")
    press(program, "ns", "Saved in")
    expect saved().contains("gaussian") and not saved().contains("Tuesday")
  })
}

test "the spectrum is never saved over" with scenarios {
  scenarios.run(main, autostart: false, () => {
    press(open_band("band.txt --out ./band.txt"), "gsy", "1 Gaussian")
    press(open_band("band.txt --out ./band.txt"), "gs", "is the spectrum itself")
    expect read_file("band.txt") == band
  })
}

test "a save that fails says so, and the work is still there to save" with scenarios {
  scenarios.run(main, autostart: false, () => {
    program = open_band()
    main_host().edit_disk(disk => disk.free_bytes = 0)
    press(program, "gs", "Not saved")
    press(program, "q", "haven't been saved")
    expect read_file("band.txt.fit.csv") is none

    main_host().edit_disk(disk => disk.free_bytes = 1_000_000)
    press(program, "ns", "Saved in")
    expect saved().contains("gaussian")
  })
}

fn open_spectrum(measured: Spectrum, options: Str = "") -> HostProcess {
  write_file("s.txt", measured.points.map(point => "{point.x} {point.y}\n").join(""))
  program = start_command("s.txt{options}", has_terminal: true)
  press(program, "", "{measured.points.size} points")
  program
}

const first_band = Peak.new(1, :gaussian, 1350.0, 20.0, 50.0)

// The cursor starts at 1500, between this spectrum's two bands.
fn open_two_bands(options: Str = "") -> HostProcess {
  open_spectrum(scan([first_band, Peak.new(2, :gaussian, 1600.0, 20.0, 100.0)], 1300.0), options)
}

fn fit_first_band(options: Str = "") -> HostProcess {
  program = open_two_bands(options)
  press(program, "]{typed_in("g", 1350, 20, 40.0)}f", "Settled")
  program
}

fn all_files() -> List<Text> {
  var names = List<Text>()
  main_host().edit_disk(disk => names = disk.files.keys().sorted())
  names
}

// The cells of the file's first row that begins with this one.
fn saved_row(path: Str, first: Str) -> List<Text> {
  line = saved(path).lines().first_where(line => line.starts_with("{first},"))
    else panic("{path} has no row for {first}")
  line.split(',').map(cell => copy cell)
}

// A peak's saved area, and its error if it has one.
fn saved_area(path: Str, peak: Str, places: Int = 1) -> Text {
  saved_row(path, peak)[8..10].filter_map(cell => cell.to_float()?.to_fixed(places)).join(" ±")
}

test "S saves under the name that's typed, and that counts as a save for q" with scenarios {
  scenarios.run(main, autostart: false, () => {
    program = fit_first_band()
    press(program, "Slow.csv\r", "Saved in low.csv")
    expect saved_row("low.csv", "settled")[3] == "201"
    expect saved_area("low.csv", "1") == "1064.0 ±4.4" and all_files() == ["low.csv", "s.txt"]
    program.type_text("q")
    expect program.wait_for_exit(1s) == 0
  })
}

test "two bands are kept in two files, with no question" with scenarios {
  scenarios.run(main, autostart: false, () => {
    program = fit_first_band()
    press(program, "Slow.csv\r", "Saved in low.csv")
    low = saved("low.csv")
    press(program, "[{typed_in("g", 1600, 20, 90.0)}", "Not fitted")
    press(program, "f", "Settled")
    press(program, "Shigh.csv\r", "Saved in high.csv")
    expect saved_area("high.csv", "2") == "2128.8 ±3.9" and saved("low.csv") == low

    outside = saved_row("high.csv", "1")
    expect outside[11] == "false" and [3, 5, 7, 9].all(column => outside[column] == "")
  })
}

test "S writes what s does, and u doesn't bring back the earlier name" with scenarios {
  scenarios.run(main, autostart: false, () => {
    program = fit_first_band()
    press(program, "s", "Saved in")
    first = saved("s.txt.fit.csv")
    press(program, "Scopy\r", "Saved in copy")
    expect saved("copy") == first and first.contains("\nsettled,")

    press(program, "u", "Not fitted")
    press(program, "s", "Saved in copy")
    expect saved("copy").contains("\nnot_fitted,") and saved("s.txt.fit.csv") == first
  })
}

test "a name may have a folder, spaces and any letters, and takes the place of --out"
    with scenarios {
  scenarios.run(main, autostart: false, () => {
    main_host().edit_disk(disk => disk.folders["out"] = true)
    program = fit_first_band(" --out first.csv")
    name = "out/quartz µ 1.csv"
    press(program, "S{name}\r", "Saved in {name}")
    expect saved_area(name, "1") == "1064.0 ±4.4" and screen(program).contains("Settled")

    press(program, "VV\r1351\r", "Not fitted")
    press(program, "s", "Saved in {name}")
    expect saved_row(name, "1")[2] == "1351" and all_files() == [name, "s.txt"]
  })
}

test "S makes no folder, and after it fails s saves where it did" with scenarios {
  scenarios.run(main, autostart: false, () => {
    program = fit_first_band()
    press(program, "Smissing/low.csv\r", "Not saved")
    expect screen(program).contains("no such file or folder") and all_files() == ["s.txt"]
    main_host().edit_disk(disk => expect not disk.is_folder("missing"))
    press(program, "q", "haven't been saved")
    press(program, "ns", "Saved in")
    expect all_files() == ["s.txt", "s.txt.fit.csv"]
  })
}

test "a name that's abandoned or empty saves nothing" with scenarios {
  scenarios.run(main, autostart: false, () => {
    program = fit_first_band()
    before = screen(program)
    press(program, "Slow.csv", "low.csv")
    program.type_text(escape)
    expect becomes_true(10s, () => screen(program) == before)

    press(program, "S", "Type a file's name")
    press(program, "\r", "Not saved: the name is empty.")
    expect screen(program).contains("Settled") and all_files() == ["s.txt"]
  })
}

test "a no says that nothing was saved only if the name was typed" with scenarios {
  scenarios.run(main, autostart: false, () => {
    write_file("r.csv", "x")
    program = open_spectrum(lone_line(), " -o r.csv")
    press(program, "gs", "Replace it?")
    program.type_text("n")
    expect becomes_true(10s, () => not screen(program).contains("Replace it?"))
    expect not screen(program).contains("Not saved")

    press(program, "Sr.csv\r", "Replace it?")
    press(program, "n", "Not saved: r.csv was left as it is.")
    expect saved("r.csv") == "x"

    press(program, "s", "Replace it?")
    press(program, "y", "Saved in r.csv")
    expect all_files() == ["r.csv", "s.txt"] and saved("r.csv").contains("\n1,gaussian,")
  })
}

test "on 80 by 24 the keys include S, and a name may be longer than the screen is wide"
    with scenarios {
  scenarios.run(main, autostart: false, () => {
    program = fit_first_band()
    press(program, "?", "S           save under a name")
    expect keys.help.all(((key, meaning)) => screen(program).contains("{key.pad_end(12)}{meaning}"))

    name = "abcdefghij".repeat(10)
    press(program, "?S{name}\r", "Saved in")
    expect all_files() == [name, "s.txt"] and screen(program).replace("\n", "").contains(name)
  })
}

fn fit_lone_band() -> HostProcess {
  program = open_spectrum(scan([first_band], 1300.0))
  press(program, "{typed_in("g", 1350, 20, 40.0)}f", "Settled")
  program
}

fn move_file(from: Str, to: Str) {
  write_file(to, saved(from))
  remove_file(from)
}

// Types the keys, and expects that the save is refused with no question.
fn expect_refusal(program: HostProcess, keys: Str, name: Str) {
  press(program, keys, "Not saved: {name} holds the spectrum that you opened.")
  expect not screen(program).contains("Replace it?")
}

test "a spectrum that's been renamed isn't saved over, by S or by s" with scenarios {
  scenarios.run(main, autostart: false, () => {
    program = fit_lone_band()
    opened = saved("s.txt")
    move_file("s.txt", "t.txt")
    expect_refusal(program, "St.txt\r", "t.txt")
    expect saved("t.txt") == opened
    press(program, "q", "haven't been saved")

    move_file("t.txt", "s.txt.fit.csv")
    expect_refusal(program, "ns", "./s.txt.fit.csv")
    press(program, "Slow.csv\r", "Saved in low.csv")
    expect saved("s.txt.fit.csv") == opened and saved("low.csv").contains("\nsettled,")
  })
}

test "no save replaces an exact copy of the spectrum, or a file that it's moved onto before the yes"
    with scenarios {
  scenarios.run(main, autostart: false, () => {
    program = fit_lone_band()
    opened = saved("s.txt")
    write_file("copy", opened)
    write_file("other", "{opened.trim_suffix("5\n")}6\n")
    expect saved("other").size == opened.size
    expect_refusal(program, "Scopy\r", "copy")
    press(program, "Sother\r", "Replace it?")
    press(program, "y", "Saved in other")
    expect saved("copy") == opened and saved("other").contains("\nsettled,")

    write_file("late", "x")
    press(program, "Slate\r", "Replace it?")
    move_file("s.txt", "late")
    expect_refusal(program, "y", "late")
    expect saved("late") == opened
  })
}

test "panning a full view, and then r, keep a settled fit of every point" with scenarios {
  scenarios.run(main, autostart: false, () => {
    program = open_spectrum(scan([Peak.new(1, :gaussian, 300.3, 20.0, 50.0)], 100.3))
    press(program, "{typed_in("g", 300, 20, 40.0)}f", "Settled")
    press(program, ">rSout\r", "Saved in out")
    expect screen(program).contains("Settled")
    expect saved_row("out", "settled")[1..4] == ["100.3", "500.3", "401"]
    expect saved_area("out", "1") == "1064.4 ±3.6"
  })
}

test "a second scan at an offset doesn't hide a missing peak, or suggest one" with scenarios {
  scenarios.run(main, autostart: false, () => {
    first =
      scan([Peak.new(1, :gaussian, 190.0, 20.0, 50.0), Peak.new(2, :gaussian, 212.0, 20.0, 20.0)])
    both =
      Spectrum.new(first.points + first.points.map(point => Point { x: point.x, y: point.y + 8.0 }))
    warning = "The residuals aren't just noise"

    program = open_spectrum(both)
    press(program, "{typed_in("g", 190, 20, 40.0)}f", "Settled")
    press(program, "Sone\r", "Saved in one")
    expect saved_row("one", "settled")[3] == "802" and saved_area("one", "1", 0) == "1471 ±30"
    expect screen(program).contains(warning) and saved("one").contains(warning)

    fresh = open_spectrum(both)
    press(fresh, "{typed_in("g", 190, 20, 40.0)}{typed_in("g", 212, 20, 15.0)}f", "Can't tell")
    press(fresh, "Stwo\r", "Saved in two")
    expect saved_area("two", "1", 0) == "1064" and saved_area("two", "2", 0) == "426"
    expect not screen(fresh).contains(warning) and not saved("two").contains(warning)
  })
}

test "a line whose y is empty is refused by its number" with scenarios {
  scenarios.run(main, autostart: false, () => {
    for line in ["2,,500", "2; ;500", "2,;500"] {
      write_file("s.txt", "x,a,b\n1,10,\n{line}\n3,12,\n")
      outcome = run_command("s.txt")
      expect outcome.exit_code == 1 and outcome.stderr.contains("line 3 isn't two numbers")
    }
  })
}

test "a Mixed peak's area is held by locking what the advice names" with scenarios {
  scenarios.run(main, autostart: false, () => {
    program = open_spectrum(scan([mixed(1, 200.0, 30.0, 100.0, 0.3)]))
    press(program, "{typed_in("m", 200, 30, 100.0)}kvk", "Lock the width and mix to hold both.")
    press(program, "vkvvkf", "Settled")
    press(program, "Sout\r", "Saved in out")
    expect saved_row("out", "1")[10] == "width height mix"
    expect saved_area("out", "1") == "3952.9 ±0.0"

    press(program, "x{typed_in("g", 200, 30, 100.0)}kvk", "Lock the width to hold both.")
  })
}
