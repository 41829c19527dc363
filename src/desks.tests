// Runs the view with no terminal, for the tests of several modules. A test that saves has to say
// `with saving`.
import extra/term_ui as ui
import extra/tui { Frame }
import ./app { App }
import ./export
import ./helpers { arch, measure, mixed, on_flat_baseline, scan }
import ./model { Peak }
import ./readback
import ./saving { Files }
import ./spectrum { Range, Spectrum }
import ./view
import ./work { Work }

pub const left = "\x1b[D"
pub const right = "\x1b[C"
pub const up = "\x1b[A"
pub const down = "\x1b[B"
pub const back_tab = "\x1b[Z"
pub const escape = "\x1b"

pub const small_screen = (80, 24)

// This has room for every digit, for the errors, and for each peak that a test can drop.
pub const large_screen = (190, 56)

pub data Desk { state: App, session: ui.Session }

pub fn Desk.new(take measured: Spectrum, size: (Int, Int) = (107, 30)) -> Desk {
  Desk.with_work(Work.new(measured), size)
}

pub fn Desk.with_work(take begun: Work, size: (Int, Int) = (107, 30)) -> Desk {
  Desk { state: App.new("sample", begun), session: ui.Session.new(size) }
}

// Types the keys, and returns the screen.
pub fn Desk.frame(edit self, typed: Str = "") -> Frame {
  @session.send_keys(typed, uses_alt: false)
  @session.render((edit provider) => with ui.View = edit provider { view.show(edit @state) })
}

pub fn Desk.press(edit self, typed: Str) -> Text { @frame(typed).text() }

pub fn Desk.tick(edit self) -> Text {
  @session.advance(view.step_time)
  @press("")
}

pub fn Desk.wait_for_fit(edit self) -> Text {
  while @state.work.running is not none { _ = @tick() }
  @press("")
}

// This has every digit of the values, the range and the verdict.
pub fn Desk.text_to_save(self) -> Text {
  export.to_csv(@state.work.spectrum.value, @state.work.draft)
}

// The table's row for this peak, with single spaces.
pub fn Desk.row(edit self, name: Str) -> Text {
  line =
    @press("").lines().first_where(line => line.starts_with(name)) else panic("there's no {name}")
  readback.fields(line)[1..].map(words => words.join(" ")).join(", ")
}

// Types the keys, and returns the selected value as the table has it.
pub fn Desk.selection(edit self, typed: Str) -> Text {
  ui.highlighted_text(@frame(typed)).lines().last() else ""
}

// Types the keys, and returns the first peak.
pub fn Desk.peak_after(edit self, typed: Str) -> Peak {
  _ = @press(typed)
  @state.work.draft.model.peaks[0]
}

// Whether the keys change nothing, and the screen gives this reason.
pub fn Desk.refuses(edit self, typed: Str, reason: Str) -> Bool {
  (before, records) = (copy @state.work.draft.model, @state.work.history.size)
  @press(typed).contains(reason)
    and @state.work.draft.model == before
    and @state.work.history.size == records
}

pub fn usual_files() -> Files {
  Files { spectrum: "spectrum.txt", opened: Frozen.of(copy arch().bytes), results: "results.csv" }
}

// Types the keys, carries out any save that they ask for, and returns the screen's words.
pub fn Desk.press_and_serve(edit self, typed: Str) -> Text {
  _ = @press(typed)
  saving.serve(edit @state, usual_files())
  @press("").replace("│", " ").words().map(word => copy word).join(" ")
}

// Saves under the name, and returns the screen's words.
pub fn Desk.save_as(edit self, name: Str) -> Text { @press_and_serve("S{name}\r") }

// Presses s, compares the file with the screen, and returns the file's status.
pub fn Desk.save_and_compare(edit self) -> Text {
  frame = @frame("s")
  saving.serve(edit @state, usual_files())
  if @state.question is not none {
    expect @press_and_serve("").contains("results.csv has errors for peak")
    _ = @press_and_serve("y")
  }

  expect @state.notice == "Saved in results.csv"
  readback.compare_with(frame)
}

// Types the keys and fits. Checks that the file is saved as it's shown, and returns its status.
pub fn Desk.fit_and_save(edit self, typed: Str) -> Text {
  _ = @press("{typed}f")
  _ = @wait_for_fit()
  @save_and_compare()
}

// Two clear peaks, and the keys that drop a guess on each.
pub fn two_peaks() -> Desk {
  truth = on_flat_baseline([
    Peak.new(1, :gaussian, 32.5, 9.0, 8.0),
    Peak.new(2, :lorentzian, 67.5, 6.0, -5.0),
  ])
  var desk = Desk.new(measure(truth, 0.1), large_screen)
  _ = desk.press(",,,,g........l")
  desk
}

// Each of the first two has one of the peaks of `two_peaks`.
pub table Band | low: F64 | high: F64 | peak_at: F64 {
  lower        | 0.0      | 50.0      | 32.5
  upper        | 50.0     | 100.0     | 67.5
  both         | 0.0      | 100.0     | 32.5
}

pub type Job = nothing | choose(Band) | refit(Band) | start_over(Band) | delete_peak | undo

pub fn Desk.carry_out(edit self, job: Job) {
  if job is :choose(band) | :refit(band) | :start_over(band) {
    @state.window.show(Range { low: band.low, high: band.high })
    _ = @press("r")
    @state.window.move_cursor((band.peak_at - @state.window.cursor) / (band.high - band.low))
  }

  _ = @press(match job {
    :nothing | :choose(_) => ""
    :refit(_) => "f"
    // The new peak gets the number of one that was deleted.
    :start_over(_) => "xxgf"
    :delete_peak => "x"
    :undo => "u"
  })

  _ = @wait_for_fit()
}

// Three Mixed lines of one width and mix, with a rough guess at each.
pub fn three_alike() -> Desk {
  var desk = Desk.new(
    scan(
      [
        mixed(1, 1470.0, 30.0, 60.0, 0.4),
        mixed(2, 1500.0, 30.0, 100.0, 0.4),
        mixed(3, 1530.0, 30.0, 40.0, 0.4),
      ],
      1300.0,
    ),
    large_screen,
  )
  _ = desk.press(
    typed_in("m", 1465, 25, 50.0) + typed_in("m", 1500, 25, 90.0) + typed_in("m", 1535, 25, 50.0)
  )
  desk
}

// The keys that drop a peak with g, l or m, and type its center, width and height.
pub fn typed_in(key: Str, center: Int, width: Int, height: F64) -> Text {
  "{key}\r{center}\rv\r{width}\rv\r{height}\r"
}

// A rough guess at `helpers.lone_line`.
pub const guess_at_line = typed_in("g", 200, 20, 40.0)

// These choose the sample's lumpy band, and drop a peak on each of its lumps.
pub const rough_in_band = ",,[....],,{left}g,{right}{right}{right}g.{right}{right}l"

pub const awkward_spectra = [
  "0 0\n1 0.1\n2 1\n3 4\n4 6\n5 4.1\n6 0.9\n7 0.1\n8 0\n9 0.1\n10 0\n11 0.2",
  "0 0\n1 0\n2 0\n3 0\n4 0\n5 0\n6 0\n7 0",
  "1 1\n1 2\n1 3\n1 4\n1 5\n1 6\n1 7\n1.0000000000000002 1",
  "-1e100 1e100\n-1 -1e100\n0 0\n1e-300 1e-300\n1 5e-324\n2 0\n3 1\n1e100 3",
  "0 5e-324\n5e-324 0\n1e-323 0\n2e-323 5e-324\n3e-323 0\n4e-323 0\n1e-100 0",
]

pub const any_keys = [
  "g",
  "l",
  "m",
  "f",
  "f",
  "k",
  "j",
  "v",
  "V",
  "\t",
  "t",
  "x",
  "b",
  "u",
  "[",
  "]",
  "r",
  "z",
  "0",
  "++++",
  "-",
  "<",
  ">",
  ",",
  ".....",
  up,
  down,
  escape,
  "\r1e100\r",
  "\r1e-300\r",
  "\r0\r",
  "\r-3\r",
]
