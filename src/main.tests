// These tests run the real main on a simulated machine.
import sim
import extra/tui
import server/scenarios {
  HostProcess, becomes_true, main_host, read_file, remove_file, run_command, start_command, wait,
  write_file,
}
import ./helpers { arch }

const band = "0 0\n1 0.1\n2 1\n3 4\n4 6\n5 4.1\n6 0.9\n7 0.1\n8 0\n9 0.1\n"

fn screen(program: HostProcess) -> Text {
  var pane = tui.Pane.new(80, 24, 0)
  _ = pane.push(program.terminal_output().bytes)
  pane.frame(0).text()
}

// Types the keys, and waits for the screen to show the text.
fn press(program: HostProcess, keys: Str, expected: Str) {
  program.type_text(keys)
  expect becomes_true(10s, () => screen(program).contains(expected))
}

fn open_band(arguments: Str = "band.txt") -> HostProcess {
  write_file("band.txt", band)
  program = start_command(arguments, has_terminal: true)
  press(program, "", "band.txt  10 points")
  program
}

test "q, Ctrl-C and SIGTERM each put the terminal back" with scenarios {
  scenarios.run(main, autostart: false, () => {
    quitter = open_band()
    quitter.type_text("q")
    expect quitter.wait_for_exit(1s) == 0 and screen(quitter).is_blank()

    interrupted = open_band()
    interrupted.type_text("\x03")
    expect interrupted.wait_for_exit(1s) == 130 and screen(interrupted).is_blank()

    terminated = open_band()
    terminated.signal(:term)
    expect terminated.wait_for_exit(1s) == 143 and screen(terminated).is_blank()
  })
}

test "it says why it can't start" with scenarios {
  scenarios.run(main, autostart: false, () => {
    write_file("band.txt", band)
    write_file("torn.txt", "1 2\n3 oops\n")
    for (file, reason) in [
      ("torn.txt", "line 2 isn't two numbers"),
      ("lost.txt", "no such file"),
      ("band.txt", "can't use the terminal"),
    ] {
      outcome = run_command(file)
      expect outcome.exit_code == 1 and outcome.stderr.contains(reason)
    }
  })
}

fn saved(path: Str = "band.txt.fit.csv") -> Text { read_file(path) else "" }

test "a fit is saved, and saved again after a change" with scenarios {
  scenarios.run(main, autostart: false, () => {
    program = open_band()
    press(program, "gf", "Settled")
    press(program, "s", "Saved in")
    expect saved().contains("\nsettled,0,9,10,") and saved().contains("\n1,gaussian,")

    press(program, "t", "Not fitted")
    press(program, "s", "Saved in")
    expect saved().contains("\nnot_fitted,") and saved().contains("\n1,lorentzian,")
    program.type_text("q")
    expect program.wait_for_exit(1s) == 0
  })
}

test "quitting asks first if the file lacks the verdict, even though no value has changed"
    with scenarios {
  scenarios.run(main, autostart: false, () => {
    program = open_band()
    press(program, "gf", "Settled")
    press(program, "ks", "Saved in")
    press(program, "f", "Settled after 0 steps")
    expect saved().contains("\nnot_fitted,")
    press(program, "q", "haven't been saved")
  })
}

test "a fit that stalls is saved as stalled" with scenarios {
  scenarios.run(main, autostart: false, () => {
    write_file("arch.txt", arch())
    program = start_command("arch.txt", has_terminal: true)
    press(program, "", "21 points")
    program.type_text("lf")
    wait(1m)
    expect screen(program).contains("Stalled after")
    press(program, "s", "Saved in")
    expect saved("arch.txt.fit.csv").contains("\nstalled,0,20,21,")
  })
}

test "saving during a fit stops it, and the file says so" with scenarios {
  scenarios.run(main, autostart: false, () => {
    press(open_band("band.txt --out mine.csv"), "gfs", "Saved in")
    expect saved("mine.csv").contains("\nstopped,")
  })
}

test "another run's results are replaced only after y" with scenarios {
  scenarios.run(main, autostart: false, () => {
    (first, second) = (open_band(), open_band())
    press(first, "gs", "Saved in")
    press(second, "ls", "Replace it?")
    press(second, "nk", "locked  ")
    expect saved().contains("gaussian")
    press(second, "sy", "Saved in")
    expect saved().contains("lorentzian")
    press(first, "s", "has changed since")
    expect saved().contains("lorentzian")
  })
}

test "when two runs save at the same time, the one that didn't write the file asks" with scenarios {
  scenarios.run(main, autostart: false, () => {
    (first, second) = (open_band(), open_band())
    has_saved = each(false, true)
    press(first, if has_saved { "gsk" } else { "gk" }, "locked  ")
    press(second, "l", "Lorentzian")
    simulate(only: [], () => {
      first.type_text("s")
      second.type_text("s")
      wait(1m)
    })

    (writer, asker, shape) = if has_saved or saved().contains("gaussian") {
      (screen(first), screen(second), "gaussian")
    } else {
      (screen(second), screen(first), "lorentzian")
    }

    expect writer.contains("Saved in") and asker.contains("Replace it?") and saved().contains(shape)
  })
}

test "a save asks before a note that was added to the file is lost" with scenarios {
  scenarios.run(main, autostart: false, () => {
    program = open_band()
    press(program, "gs", "Saved in")
    with_note = "{saved()}Measured on Tuesday\n"
    write_file("band.txt.fit.csv", with_note)
    press(program, "s", "Replace it?")
    press(program, "nq", "haven't been saved")
    expect saved() == with_note

    remove_file("band.txt.fit.csv")
    press(program, "ns", "Saved in")
    expect saved().contains("gaussian") and not saved().contains("Tuesday")
  })
}

test "the spectrum is never saved over" with scenarios {
  scenarios.run(main, autostart: false, () => {
    press(open_band("band.txt --out ./band.txt"), "gsy", "1 Gaussian")
    press(open_band("band.txt --out ./band.txt"), "gs", "is the spectrum itself")
    expect read_file("band.txt") == band
  })
}

test "a save that fails says so, and the work is still there to save" with scenarios {
  scenarios.run(main, autostart: false, () => {
    program = open_band()
    main_host().edit_disk(disk => disk.free_bytes = 0)
    press(program, "gs", "Not saved")
    press(program, "q", "haven't been saved")
    expect read_file("band.txt.fit.csv") is none

    main_host().edit_disk(disk => disk.free_bytes = 1_000_000)
    press(program, "ns", "Saved in")
    expect saved().contains("gaussian")
  })
}
