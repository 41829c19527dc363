// Starting and ending the real main, on a simulated machine. The tests of other subjects run it by
// the helpers here, and say `with scenarios`.
import extra/tui
import server/scenarios {
  HostProcess, becomes_true, main_host, read_file, run_command, start_command, write_file,
}
import ./spectrum { Spectrum }

pub fn on_machine(scene: fn()) { scenarios.run(main, autostart: false, scene) }

pub const small_band = "0 0\n1 0.1\n2 1\n3 4\n4 6\n5 4.1\n6 0.9\n7 0.1\n8 0\n9 0.1\n"

pub fn screen(program: HostProcess) -> Text {
  var pane = tui.Pane.new(80, 24, 0)
  _ = pane.push(program.terminal_output().bytes)
  pane.frame(0).text()
}

// Types the keys, and waits for the screen to show the text.
pub fn press(program: HostProcess, keys: Str, expected: Str) {
  program.type_text(keys)
  expect becomes_true(10s, () => screen(program).contains(expected))
}

pub fn open_band(arguments: Str = "band.txt") -> HostProcess {
  write_file("band.txt", small_band)
  program = start_command(arguments, has_terminal: true)
  press(program, "", "band.txt  10 points")
  program
}

pub fn open_spectrum(measured: Spectrum, options: Str = "") -> HostProcess {
  write_file("s.txt", measured.points.map(point => "{point.x} {point.y}\n").join(""))
  program = start_command("s.txt{options}", has_terminal: true)
  press(program, "", "{measured.points.size} points")
  program
}

pub fn all_files() -> List<Text> {
  var names = List<Text>()
  main_host().edit_disk(disk => names = disk.files.keys().sorted())
  names
}

pub fn saved(path: Str = "band.txt.fit.csv") -> Text { read_file(path) else "" }

// The cells of the file's first row that begins with this one.
pub fn saved_row(path: Str, first: Str) -> List<Text> {
  line = saved(path).lines().first_where(line => line.starts_with("{first},"))
    else panic("{path} has no row for {first}")
  line.split(',').map(cell => copy cell)
}

// A peak's saved area, and its error if it has one.
pub fn saved_area(path: Str, peak: Str, places: Int = 1) -> Text {
  saved_row(path, peak)[8..10].filter_map(cell => cell.to_float()?.to_fixed(places)).join(" ±")
}

test "q, Ctrl-C and SIGTERM each put the terminal back" with scenarios {
  on_machine(() => {
    quitter = open_band()
    quitter.type_text("q")
    expect quitter.wait_for_exit(1s) == 0 and screen(quitter).is_blank()

    interrupted = open_band()
    interrupted.type_text("\x03")
    expect interrupted.wait_for_exit(1s) == 130 and screen(interrupted).is_blank()

    terminated = open_band()
    terminated.signal(:term)
    expect terminated.wait_for_exit(1s) == 143 and screen(terminated).is_blank()
  })
}

test "it says why it can't start" with scenarios {
  on_machine(() => {
    write_file("band.txt", small_band)
    write_file("torn.txt", "1 2\n3 oops\n")
    for (file, reason) in [
      ("torn.txt", "line 2 isn't two numbers"),
      ("lost.txt", "no such file"),
      ("band.txt", "can't use the terminal"),
    ] {
      outcome = run_command(file)
      expect outcome.exit_code == 1 and outcome.stderr.contains(reason)
    }
  })
}

test "a heading needn't be UTF-8, and a typed number may have spaces but no typeset minus"
    with scenarios {
  on_machine(() => {
    write_file("s.txt", concat([[0xb5], "m counts\n1 5\n2 6\n3 7\n"]))
    program = start_command("s.txt", has_terminal: true)
    press(program, "", "s.txt  3 points")
    expect screen(program).contains("Took 1 line at the top")
      and screen(program).contains("level 6 ")

    press(program, "\r\u{2212}5\r", "That isn't a number.")
    expect screen(program).contains("level 6 ")
    press(program, "u", "Nothing to undo.")
    press(program, "\r -5 \r", "level -5 ")
  })
}

test "a fit is saved, and saved again after a change" with scenarios {
  on_machine(() => {
    program = open_band()
    press(program, "gf", "Settled")
    press(program, "s", "Saved in")
    expect saved().contains("\nsettled,0,9,10,") and saved().contains("\n1,gaussian,")

    press(program, "t", "Not fitted")
    press(program, "s", "Saved in")
    expect saved().contains("\nnot_fitted,") and saved().contains("\n1,lorentzian,")
    program.type_text("q")
    expect program.wait_for_exit(1s) == 0
  })
}
