// What the screen shows.
import extra/term_ui as ui
import ./app { App }
import ./keys
import ./listing
import ./numbers
import ./palette
import ./plot

// This runs again after every key or timer, so the state may change only inside a handler.
pub fn show(edit state: App) {
  ui.with_size((columns, rows) => {
    keys.handle(edit state, 1.0 / F64(max(columns - plot.usual_margin, 1)))
    heading(state)
    ui.canvas(
      (edit frame) => plot.draw(
        edit frame,
        state.work.spectrum.value,
        state.work.draft,
        state.window,
      )
    )
    listing.show(state.work.draft, state.selected, columns, max(rows / 7, 1))
    ui.label(state.notice)
  })

  value_dialog(edit state)
}

fn value_dialog(edit state: App) {
  var typed = state.typed else return
  title = match state.selected {
    :baseline(term) => "The baseline's {term.name}"
    :peak(index, quantity) => "Peak {state.work.draft.model.peaks[index].number}'s {quantity.name}"
  }

  ui.dialog("value", title, () => {
    is_entered = ui.text_input("number", edit typed, placeholder: "Type a number, or press Esc")
    state.typed = typed
    if is_entered { state.enter_typed() }
    if ui.is_pressed(:escape) { state.typed = none }
  })
}

fn heading(state: App) {
  resolution = state.window.view.length() / 500.0
  ui.row(gap: 2, () => {
    ui.label(state.name, style: palette.strong)
    ui.label(state.work.spectrum.points.size.with_noun("point", "points"))
    ui.spacer()
    ui.label("x {numbers.rounded(state.window.cursor, resolution)}")
  })
}
