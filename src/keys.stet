// What each key does.
import extra/term_ui as ui
import ./app { App }

pub const hints = "g l m peak  [ ] range  f fit  u undo  + - zoom  k lock  s save  q quit  ? keys"

pub const help: [(Str, Str)] = [
  ("← →  , .", "move the cursor by one column, or by eight"),
  ("< >", "pan"),
  ("+ -  0  z", "zoom in, out, to everything, to the range"),
  ("[ ]  r", "start or end the range here, or take the view"),
  ("g l m", "drop a Gaussian, Lorentzian or Mixed peak here"),
  ("b", "put the baseline through the data at the cursor"),
  ("Tab", "select the next peak or the baseline (Shift: back)"),
  ("v", "select its next value (Shift: back)"),
  ("↑ ↓  Enter", "nudge the selected value, or type it"),
  ("k", "lock (L) or unlock the selected value"),
  ("j", "share (S) or unshare the selected width or mix"),
  ("t x", "switch the selected peak's shape, or delete it"),
  ("f  Esc", "fit over the range, or stop the fit"),
  ("u", "undo a change or a whole fit"),
  ("s", "save the peaks and the fitted curve"),
  ("S", "save under a name that you type, as s then will"),
  ("q", "quit"),
]

fn is_typed(key: Char) -> Bool { ui.is_pressed(:char(key)) }

// `column` is the share of the view that one column of the plot takes up.
pub fn handle(edit state: App, column: F64) {
  ui.intercept_keys(_ => {
    state.notice.clear()
    false
  })

  look_around(edit state, column)
  rough_in(edit state, column)
  adjust(edit state)
  if is_typed('f') { state.start_or_stop_fit() }
  if ui.is_pressed(:escape) { state.stop_fit() }
  if is_typed('?') { state.shows_help = true }
  if is_typed('u') { state.undo() }
  if is_typed('s') { state.ask_to_save_again() }
  if is_typed('S') { state.typed_name = "" }
  if is_typed('q') {
    if state.has_unsaved_peaks() { state.question = :quit_unsaved } else { ui.quit() }
  }
}

fn look_around(edit state: App, column: F64) {
  if ui.is_pressed(:left) { state.window.move_cursor(-column) }
  if ui.is_pressed(:right) { state.window.move_cursor(column) }
  if is_typed(',') { state.window.move_cursor(-8.0 * column) }
  if is_typed('.') { state.window.move_cursor(8.0 * column) }
  if is_typed('<') { state.window.pan(-0.25) }
  if is_typed('>') { state.window.pan(0.25) }
  if is_typed('+') or is_typed('=') { state.window.zoom(0.5) }
  if is_typed('-') { state.window.zoom(2.0) }
  if is_typed('0') { state.window.show(state.work.spectrum.extent) }
  if is_typed('z') { state.window.show(state.work.draft.range) }
}

fn rough_in(edit state: App, column: F64) {
  if is_typed('g') { state.add_peak(:gaussian, column) }
  if is_typed('l') { state.add_peak(:lorentzian, column) }
  if is_typed('m') { state.add_peak(:mixed, column) }
  if is_typed('[') { state.start_range() }
  if is_typed(']') { state.end_range() }
  if is_typed('r') { state.take_view_as_range() }
}

fn adjust(edit state: App) {
  if ui.is_pressed(:tab) { state.select_row(1) }
  if ui.is_pressed(:tab, mods: :shift) { state.select_row(-1) }
  if is_typed('v') { state.select_value(1) }
  if is_typed('V') { state.select_value(-1) }
  if ui.is_pressed(:up) { state.nudge(1.0) }
  if ui.is_pressed(:down) { state.nudge(-1.0) }
  if ui.is_pressed(:enter) { state.typed = "" }
  if is_typed('k') { state.toggle_lock() }
  if is_typed('j') { state.toggle_sharing() }
  if is_typed('t') { state.switch_shape() }
  if is_typed('x') { state.delete_peak() }
  if is_typed('b') { state.baseline_to_cursor() }
}
