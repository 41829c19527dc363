// No save replaces the spectrum, whatever it has come to be called.
import file_details
import io
import server/scenarios { HostProcess, read_file, remove_file, write_file }
import ./desks { Desk, two_peaks, typed_in, usual_files }
import ./helpers { arch, scan }
import ./main { on_machine, open_band, open_spectrum, press, saved, screen, small_band }
import ./model { Peak }
import ./saves { Clash }
import ./saving { File, Files, all_contents }
import ./spectrum

test "the spectrum is never saved over" with scenarios {
  on_machine(() => {
    press(open_band("band.txt --out ./band.txt"), "gsy", "1 Gaussian")
    press(open_band("band.txt --out ./band.txt"), "gs", "is the spectrum itself")
    expect read_file("band.txt") == small_band
  })
}

const other_results = Clash { destination: :usual, file: "results.csv", obstacle: :other_file }

test "a link to the spectrum isn't saved over, even once the user has agreed" with saving {
  io.save("spectrum.txt", arch())
  if each(true, false) {
    file_details.make_symlink("spectrum.txt", "results.csv")
  } else {
    file_details.make_hard_link("spectrum.txt", "results.csv")
  }

  // The spectrum may also have been opened by way of the link.
  files = if each(true, false) {
    usual_files()
  } else {
    Files { ..usual_files(), spectrum: "results.csv", results: "spectrum.txt" }
  }

  var desk = Desk.new(spectrum.parse(arch()))
  if each(false, true) {
    desk.state.agree_to_replace(other_results)
  } else {
    desk.state.ask_to_save(:usual)
  }

  saving.serve(edit desk.state, files)
  expect desk.press("").contains("is the spectrum itself") and desk.state.last_save is none
  expect io.read_text("spectrum.txt") == arch() and io.read_text("results.csv") == arch()
}

test "no name for the spectrum is saved under" with saving {
  io.save("spectrum.txt", arch())
  file_details.make_symlink("spectrum.txt", "soft")
  file_details.make_hard_link("spectrum.txt", "hard")
  name = each("spectrum.txt", "./spectrum.txt", "soft", "hard")
  var desk = two_peaks()
  expect desk.save_as(name).contains("is the spectrum itself") and io.read_text("hard") == arch()
  expect desk.press_and_serve("s").contains("Saved in results.csv")
  expect io.read_text("spectrum.txt") == arch()
}

fn fit_lone_band() -> HostProcess {
  program = open_spectrum(scan([Peak.new(1, :gaussian, 1350.0, 20.0, 50.0)], 1300.0))
  press(program, "{typed_in("g", 1350, 20, 40.0)}f", "Settled")
  program
}

fn move_file(from: Str, to: Str) {
  write_file(to, saved(from))
  remove_file(from)
}

// Types the keys, and expects that the save is refused with no question.
fn expect_refusal(program: HostProcess, keys: Str, name: Str) {
  press(program, keys, "Not saved: {name} holds the spectrum that you opened.")
  expect not screen(program).contains("Replace it?")
}

test "a spectrum that's been renamed isn't saved over, by S or by s" with scenarios {
  on_machine(() => {
    program = fit_lone_band()
    opened = saved("s.txt")
    move_file("s.txt", "t.txt")
    expect_refusal(program, "St.txt\r", "t.txt")
    expect saved("t.txt") == opened
    press(program, "q", "haven't been saved")

    move_file("t.txt", "s.txt.fit.csv")
    expect_refusal(program, "ns", "./s.txt.fit.csv")
    press(program, "Slow.csv\r", "Saved in low.csv")
    expect saved("s.txt.fit.csv") == opened and saved("low.csv").contains("\nsettled,")
  })
}

test "no save replaces an exact copy of the spectrum, or a file that it's moved onto before the yes"
    with scenarios {
  on_machine(() => {
    program = fit_lone_band()
    opened = saved("s.txt")
    write_file("copy", opened)
    write_file("other", "{opened.trim_suffix("5\n")}6\n")
    expect saved("other").size == opened.size
    expect_refusal(program, "Scopy\r", "copy")
    press(program, "Sother\r", "Replace it?")
    press(program, "y", "Saved in other")
    expect saved("copy") == opened and saved("other").contains("\nsettled,")

    write_file("late", "x")
    press(program, "Slate\r", "Replace it?")
    move_file("s.txt", "late")
    expect_refusal(program, "y", "late")
    expect saved("late") == opened
  })
}

// With only three, moves and saves often meet at the same one.
type NearbyFile = File where it is :spectrum | :usual | :low

// What another program does to a file. An edit keeps its size.
type Shuffle = move_to(NearbyFile) | copy_to(NearbyFile) | link_from(NearbyFile) | alter
type Shuffles = List<(NearbyFile, Shuffle)> where it.size <= 3

fn carry_out_all(shuffles: Shuffles) {
  for (file, shuffle) in shuffles {
    text = file.contents() else continue
    match shuffle {
      :move_to(to) => io.rename(file.path(), to.path())
      :copy_to(to) => io.save(to.path(), text)
      :link_from(to) if to != file => {
        io.remove(to.path())
        file_details.make_hard_link(file.path(), to.path())
      }
      :link_from(_) => {}
      :alter => io.save(file.path(), text.replace("1", "7"))
    }
  }
}

// Types keys that would save in `chosen`, and checks that it's refused just if that's the spectrum.
fn Desk.try_saving(edit self, typed: Str, chosen: File) {
  before = all_contents()
  is_spectrum = chosen.contents() == arch() or io.is_same_file(chosen.path(), "spectrum.txt")
  expect @press_and_serve(typed).contains("Not saved") == is_spectrum
  if is_spectrum {
    expect @state.question is none and all_contents() == before
  } else {
    expect @state.question is not none or chosen.contents() == @text_to_save()
  }
}

data Attempt { before: Shuffles, chosen: NearbyFile, while_asked: Shuffles }
type Attempts = List<Attempt> where it.size <= 5

test "wherever the spectrum is moved or copied, and whenever, no save replaces it" (
  attempts: Attempts,
) with saving {
  io.save("spectrum.txt", arch())
  io.save(File.low.path(), "Measured on Tuesday")
  var desk = Desk.new(spectrum.parse(arch()), (40, 18)), current = File.usual
  for attempt in attempts {
    carry_out_all(attempt.before)
    chosen = attempt.chosen
    desk.try_saving(if chosen == current { "s" } else { "S{chosen.typed}\r" }, chosen)
    if desk.state.question is not none {
      carry_out_all(attempt.while_asked)
      desk.try_saving("y", chosen)
    }

    if desk.state.notice.starts_with("Saved in") { current = chosen }
  }
}

test "a file that may be the spectrum, but can't be read, isn't saved over" with saving {
  io.save("results.csv", arch())
  file_details.set_metadata(io.open_to_write("results.csv"), mode: 0o200)
  var desk = two_peaks()
  expect desk.press_and_serve("s").contains("Not saved") and desk.state.question is none
  desk.state.agree_to_replace(other_results)
  expect desk.press_and_serve("").contains("Not saved")
  expect Fs.files.get("results.csv") == arch().bytes
}
