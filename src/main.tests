// Starting and ending the real main, on a simulated machine. The tests of other subjects run it by
// the helpers here, and say `with scenarios`.
import sim
import extra/tui
import server/scenarios {
  HostProcess, becomes_true, main_host, read_file, run_command, start_command, write_file,
}
import ./desks { typed_in }
import ./helpers { mixed, scan }
import ./model { Peak }
import ./spectrum { Point, Spectrum }

pub fn on_machine(scene: fn()) { scenarios.run(main, autostart: false, scene) }

pub const small_band = "0 0\n1 0.1\n2 1\n3 4\n4 6\n5 4.1\n6 0.9\n7 0.1\n8 0\n9 0.1\n"

pub fn screen(program: HostProcess) -> Text {
  var pane = tui.Pane.new(80, 24, 0)
  _ = pane.push(program.terminal_output().bytes)
  pane.frame(0).text()
}

// Types the keys, and waits for the screen to show the text.
pub fn press(program: HostProcess, keys: Str, expected: Str) {
  program.type_text(keys)
  expect becomes_true(10s, () => screen(program).contains(expected))
}

pub fn open_band(arguments: Str = "band.txt") -> HostProcess {
  write_file("band.txt", small_band)
  program = start_command(arguments, has_terminal: true)
  press(program, "", "band.txt  10 points")
  program
}

pub fn open_spectrum(measured: Spectrum, options: Str = "") -> HostProcess {
  write_file("s.txt", measured.points.map(point => "{point.x} {point.y}\n").join(""))
  program = start_command("s.txt{options}", has_terminal: true)
  press(program, "", "{measured.points.size} points")
  program
}

pub fn all_files() -> List<Text> {
  var names = List<Text>()
  main_host().edit_disk(disk => names = disk.files.keys().sorted())
  names
}

pub fn saved(path: Str = "band.txt.fit.csv") -> Text { read_file(path) else "" }

// The cells of the file's first row that begins with this one.
pub fn saved_row(path: Str, first: Str) -> List<Text> {
  line = saved(path).lines().first_where(line => line.starts_with("{first},"))
    else panic("{path} has no row for {first}")
  line.split(',').map(cell => copy cell)
}

// A peak's saved area, and its error if it has one.
pub fn saved_area(path: Str, peak: Str, places: Int = 1) -> Text {
  saved_row(path, peak)[8..10].filter_map(cell => cell.to_float()?.to_fixed(places)).join(" ±")
}

test "q, Ctrl-C and SIGTERM each put the terminal back" with scenarios {
  on_machine(() => {
    quitter = open_band()
    quitter.type_text("q")
    expect quitter.wait_for_exit(1s) == 0 and screen(quitter).is_blank()

    interrupted = open_band()
    interrupted.type_text("\x03")
    expect interrupted.wait_for_exit(1s) == 130 and screen(interrupted).is_blank()

    terminated = open_band()
    terminated.signal(:term)
    expect terminated.wait_for_exit(1s) == 143 and screen(terminated).is_blank()
  })
}

test "it says why it can't start" with scenarios {
  on_machine(() => {
    write_file("band.txt", small_band)
    write_file("torn.txt", "1 2\n3 oops\n")
    for (file, reason) in [
      ("torn.txt", "line 2 isn't two numbers"),
      ("lost.txt", "no such file"),
      ("band.txt", "can't use the terminal"),
    ] {
      outcome = run_command(file)
      expect outcome.exit_code == 1 and outcome.stderr.contains(reason)
    }
  })
}

test "a heading needn't be UTF-8, and a typed number may have spaces but no typeset minus"
    with scenarios {
  on_machine(() => {
    write_file("s.txt", concat([[0xb5], "m counts\n1 5\n2 6\n3 7\n"]))
    program = start_command("s.txt", has_terminal: true)
    press(program, "", "s.txt  3 points")
    expect screen(program).contains("Took 1 line at the top")
      and screen(program).contains("level 6 ")

    press(program, "\r\u{2212}5\r", "That isn't a number.")
    expect screen(program).contains("level 6 ")
    press(program, "u", "Nothing to undo.")
    press(program, "\r -5 \r", "level -5 ")
  })
}

test "a fit is saved, and saved again after a change" with scenarios {
  on_machine(() => {
    program = open_band()
    press(program, "gf", "Settled")
    press(program, "s", "Saved in")
    expect saved().contains("\nsettled,0,9,10,") and saved().contains("\n1,gaussian,")

    press(program, "t", "Not fitted")
    press(program, "s", "Saved in")
    expect saved().contains("\nnot_fitted,") and saved().contains("\n1,lorentzian,")
    program.type_text("q")
    expect program.wait_for_exit(1s) == 0
  })
}

test "panning a full view, and then r, keep a settled fit of every point" with scenarios {
  on_machine(() => {
    program = open_spectrum(scan([Peak.new(1, :gaussian, 300.3, 20.0, 50.0)], 100.3))
    press(program, "{typed_in("g", 300, 20, 40.0)}f", "Settled")
    press(program, ">rSout\r", "Saved in out")
    expect screen(program).contains("Settled")
    expect saved_row("out", "settled")[1..4] == ["100.3", "500.3", "401"]
    expect saved_area("out", "1") == "1064.4 ±3.6"
  })
}

test "a second scan at an offset doesn't hide a missing peak, or suggest one" with scenarios {
  on_machine(() => {
    first =
      scan([Peak.new(1, :gaussian, 190.0, 20.0, 50.0), Peak.new(2, :gaussian, 212.0, 20.0, 20.0)])
    both =
      Spectrum.new(first.points + first.points.map(point => Point { x: point.x, y: point.y + 8.0 }))
    warning = "The residuals aren't just noise"

    program = open_spectrum(both)
    press(program, "{typed_in("g", 190, 20, 40.0)}f", "Settled")
    press(program, "Sone\r", "Saved in one")
    expect saved_row("one", "settled")[3] == "802" and saved_area("one", "1", 0) == "1471 ±30"
    expect screen(program).contains(warning) and saved("one").contains(warning)

    fresh = open_spectrum(both)
    press(fresh, "{typed_in("g", 190, 20, 40.0)}{typed_in("g", 212, 20, 15.0)}f", "Can't tell")
    press(fresh, "Stwo\r", "Saved in two")
    expect saved_area("two", "1", 0) == "1064" and saved_area("two", "2", 0) == "426"
    expect not screen(fresh).contains(warning) and not saved("two").contains(warning)
  })
}

test "a line whose y is empty is refused by its number" with scenarios {
  on_machine(() => {
    for line in ["2,,500", "2; ;500", "2,;500"] {
      write_file("s.txt", "x,a,b\n1,10,\n{line}\n3,12,\n")
      outcome = run_command("s.txt")
      expect outcome.exit_code == 1 and outcome.stderr.contains("line 3 isn't two numbers")
    }
  })
}

test "a Mixed peak's area is held by locking what the advice names" with scenarios {
  on_machine(() => {
    program = open_spectrum(scan([mixed(1, 200.0, 30.0, 100.0, 0.3)]))
    press(program, "{typed_in("m", 200, 30, 100.0)}kvk", "Lock the width and mix to hold both.")
    press(program, "vkvvkf", "Settled")
    press(program, "Sout\r", "Saved in out")
    expect saved_row("out", "1")[10] == "width height mix"
    expect saved_area("out", "1") == "3952.9 ±0.0"

    press(program, "x{typed_in("g", 200, 30, 100.0)}kvk", "Lock the width to hold both.")
  })
}
