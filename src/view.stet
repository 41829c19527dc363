// What the screen shows.
import extra/term_ui as ui
import ./app { App }

pub fn show(edit state: App) {
  ui.label("{state.name}  {state.spectrum.points.size.with_noun("point", "points")}")
  if ui.is_pressed(:char('q')) { ui.quit() }
}
