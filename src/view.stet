// What the screen shows.
import extra/term_ui as ui
import ./app { App }
import ./keys
import ./numbers
import ./palette
import ./plot

// This runs again after every key or timer, so the state may change only inside a handler.
pub fn show(edit state: App) {
  ui.with_size((columns, _) => {
    keys.handle(edit state, 1.0 / F64(max(columns - plot.usual_margin, 1)))
    heading(state)
    ui.canvas(
      (edit frame) => plot.draw(
        edit frame,
        state.work.spectrum.value,
        state.work.draft,
        state.window,
      )
    )
    ui.label(state.notice)
  })
}

fn heading(state: App) {
  resolution = state.window.view.length() / 500.0
  ui.row(gap: 2, () => {
    ui.label(state.name, style: palette.strong)
    ui.label(state.work.spectrum.points.size.with_noun("point", "points"))
    ui.spacer()
    ui.label("x {numbers.rounded(state.window.cursor, resolution)}")
  })
}
