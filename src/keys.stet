// What each key does.
import extra/term_ui as ui
import ./app { App }

fn is_typed(key: Char) -> Bool { ui.is_pressed(:char(key)) }

// `column` is the share of the view that one column of the plot takes up.
pub fn handle(edit state: App, column: F64) {
  look_around(edit state, column)
  if is_typed('q') { ui.quit() }
}

fn look_around(edit state: App, column: F64) {
  if ui.is_pressed(:left) { state.window.move_cursor(-column) }
  if ui.is_pressed(:right) { state.window.move_cursor(column) }
  if is_typed(',') { state.window.move_cursor(-8.0 * column) }
  if is_typed('.') { state.window.move_cursor(8.0 * column) }
  if is_typed('<') { state.window.pan(-0.25) }
  if is_typed('>') { state.window.pan(0.25) }
  if is_typed('+') or is_typed('=') { state.window.zoom(0.5) }
  if is_typed('-') { state.window.zoom(2.0) }
  if is_typed('0') { state.window.show(state.spectrum.extent) }
}
