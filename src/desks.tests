// Runs the view with no terminal, for the tests of several modules.
import extra/term_ui as ui
import extra/tui { Frame }
import ./app { App }
import ./export
import ./spectrum { Spectrum }
import ./view
import ./work { Work }

pub const left = "\x1b[D"
pub const right = "\x1b[C"
pub const up = "\x1b[A"
pub const down = "\x1b[B"
pub const back_tab = "\x1b[Z"
pub const escape = "\x1b"

pub const small_screen = (80, 24)

pub data Desk { state: App, session: ui.Session }

pub fn Desk.new(take measured: Spectrum, size: (Int, Int) = (107, 30)) -> Desk {
  Desk.with_work(Work.new(measured), size)
}

pub fn Desk.with_work(take begun: Work, size: (Int, Int) = (107, 30)) -> Desk {
  Desk { state: App.new("sample", begun), session: ui.Session.new(size) }
}

// Types the keys, and returns the screen.
pub fn Desk.frame(edit self, typed: Str = "") -> Frame {
  @session.send_keys(typed, uses_alt: false)
  @session.render((edit provider) => with ui.View = edit provider { view.show(edit @state) })
}

pub fn Desk.press(edit self, typed: Str) -> Text { @frame(typed).text() }

pub fn Desk.tick(edit self) -> Text {
  @session.advance(view.step_time)
  @press("")
}

pub fn Desk.wait_for_fit(edit self) -> Text {
  while @state.work.running is not none { _ = @tick() }
  @press("")
}

// This has every digit of the values, the range and the verdict.
pub fn Desk.text_to_save(self) -> Text {
  export.to_csv(@state.work.spectrum.value, @state.work.draft)
}

// The keys that drop a peak with g, l or m, and type its center, width and height.
pub fn typed_in(key: Str, center: Int, width: Int, height: F64) -> Text {
  "{key}\r{center}\rv\r{width}\rv\r{height}\r"
}

// A rough guess at `helpers.lone_line`.
pub const guess_at_line = typed_in("g", 200, 20, 40.0)

pub const awkward_spectra = [
  "0 0\n1 0.1\n2 1\n3 4\n4 6\n5 4.1\n6 0.9\n7 0.1\n8 0\n9 0.1\n10 0\n11 0.2",
  "0 0\n1 0\n2 0\n3 0\n4 0\n5 0\n6 0\n7 0",
  "1 1\n1 2\n1 3\n1 4\n1 5\n1 6\n1 7\n1.0000000000000002 1",
  "-1e100 1e100\n-1 -1e100\n0 0\n1e-300 1e-300\n1 5e-324\n2 0\n3 1\n1e100 3",
  "0 5e-324\n5e-324 0\n1e-323 0\n2e-323 5e-324\n3e-323 0\n4e-323 0\n1e-100 0",
]

pub const any_keys = [
  "g",
  "l",
  "m",
  "f",
  "f",
  "k",
  "j",
  "v",
  "V",
  "\t",
  "t",
  "x",
  "b",
  "u",
  "[",
  "]",
  "r",
  "z",
  "0",
  "++++",
  "-",
  "<",
  ">",
  ",",
  ".....",
  up,
  down,
  escape,
  "\r1e100\r",
  "\r1e-300\r",
  "\r0\r",
  "\r-3\r",
]
