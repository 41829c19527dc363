// Runs the view with no terminal, for the tests of several modules.
import extra/term_ui as ui
import extra/tui { Frame }
import ./app { App }
import ./spectrum { Spectrum }
import ./view

pub const left = "\x1b[D"
pub const right = "\x1b[C"
pub const up = "\x1b[A"
pub const down = "\x1b[B"
pub const back_tab = "\x1b[Z"
pub const escape = "\x1b"

pub data Desk { state: App, session: ui.Session }

pub fn Desk.new(take measured: Spectrum, size: (Int, Int) = (107, 30)) -> Desk {
  Desk { state: App.new("sample", measured), session: ui.Session.new(size) }
}

// Types the keys, and returns the screen.
pub fn Desk.frame(edit self, typed: Str = "") -> Frame {
  @session.send_keys(typed, uses_alt: false)
  @session.render((edit provider) => with ui.View = edit provider { view.show(edit @state) })
}

pub fn Desk.press(edit self, typed: Str) -> Text { @frame(typed).text() }

pub fn Desk.tick(edit self) -> Text {
  @session.advance(view.step_time)
  @press("")
}

pub fn Desk.wait_for_fit(edit self) -> Text {
  while @state.work.running is not none { _ = @tick() }
  @press("")
}
