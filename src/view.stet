// What the screen shows.
import printf
import extra/term_ui as ui
import extra/tui { Key, Style }
import ./app { App }
import ./guess
import ./keys
import ./listing
import ./numbers
import ./palette
import ./plot
import ./report
import ./saves { Clash }
import ./work { Work }

// A step usually takes far less than this, so it sets a pace that the eye can follow.
pub const step_time = 120ms

// This runs again after every key or timer, so the state may change only inside a handler.
pub fn show(edit state: App) {
  if state.work.running is not none and ui.every("step", step_time) { state.advance_fit() }
  ui.with_size((columns, rows) => {
    keys.handle(edit state, 1.0 / F64(max(columns - plot.usual_margin, 1)))
    heading(state)
    ui.canvas(
      (edit frame) => plot.draw(
        edit frame,
        state.work.spectrum.value,
        state.work.draft,
        state.window,
        state.least_residual_reach(),
      )
    )
    listing.show(state.work.draft, state.selected, columns, max(rows / 7, 1))
    status(state.work)
    if state.notice.is_empty() {
      ui.label(keys.hints, style: palette.muted)
    } else {
      ui.text(state.notice, style: palette.strong)
    }
  })

  value_dialog(edit state)
  name_dialog(edit state)
  question_dialog(edit state)
  if state.shows_help { help_dialog(edit state) }
}

fn heading(state: App) {
  measured = state.work.spectrum.value
  resolution = state.window.view.length() / 500.0
  nearest = measured.points[guess.nearest(measured, state.window.cursor)]
  ui.row(gap: 2, () => {
    ui.label(
      "{state.name}  {measured.points.size.with_noun("point", "points")}",
      style: palette.strong,
      width: :fill,
    )
    ui.label(
      "x {numbers.rounded(state.window.cursor, resolution)}  y {printf.format_double(nearest.y, 'g', 6)}"
    )
  })
}

fn status(work: Work) {
  draft = work.draft
  points = work.spectrum.value.within(draft.range)
  resolution = draft.range.length() / 1000.0
  span = "{numbers.rounded(draft.range.low, resolution)} to {numbers.rounded(draft.range.high, resolution)}"
  misfit: Text = if points.is_empty() {
    ""
  } else {
    ", rms residual {printf.format_double(draft.model.misfit(points), 'g', 5)}"
  }

  ui.label("range {span}, {points.size.with_noun("point", "points")}{misfit}")

  if work.running is some(current) {
    ui.label("Fitting: step {current.steps}. Esc stops it.", style: Style {
      color: :cyan,
      bold: true,
    })
  } else if draft.report is some(found) {
    ui.text(found.message(), style: Style {
      color: if found.is_clean() { :green } else { :yellow },
      bold: true,
    })
  } else {
    ui.label(report.not_fitted, style: palette.muted)
  }
}

fn help_dialog(edit state: App) {
  ui.dialog("help", "Keys", width: :fixed(68), () => {
    for (key, meaning) in keys.help { ui.label("{key.pad_end(12)}{meaning}") }
    ui.label("Esc closes this.", style: palette.muted)
    for key in [Key.escape, :enter, :char('?'), :char('q')] {
      if ui.is_pressed(key) { state.shows_help = false }
    }
  })
}

fn value_dialog(edit state: App) {
  var typed = state.typed else return
  title = match state.selected {
    :baseline(term) => "The baseline's {term.name}"
    :peak(index, quantity) => "Peak {state.work.draft.model.peaks[index].number}'s {quantity.name}"
  }

  ui.dialog("value", title, () => {
    is_entered = ui.text_input("number", edit typed, placeholder: "Type a number, or press Esc")
    state.typed = typed
    if is_entered { state.enter_typed() }
    if ui.is_pressed(:escape) { state.typed = none }
  })
}

fn name_dialog(edit state: App) {
  var typed = state.typed_name else return
  ui.dialog("name", "Save as", () => {
    is_entered = ui.text_input("name", edit typed, placeholder: "Type a file's name, or press Esc")
    state.typed_name = typed
    if is_entered { state.enter_typed_name() }
    if ui.is_pressed(:escape) { state.typed_name = none }
  })
}

fn question_dialog(edit state: App) {
  question = state.question else return
  (title, text) = match question {
    :replace(clash) => ("Replace it?", what_would_be_lost(state, clash))
    :quit_unsaved => ("Quit anyway?", "These peaks haven't been saved.")
  }

  ui.dialog("question", title, () => {
    ui.text(text)
    if ui.is_pressed(:char('y'), help: "yes") {
      state.question = none
      match question {
        :replace(clash) => state.agree_to_replace(clash)
        :quit_unsaved => ui.quit()
      }
    }

    if ui.is_pressed(:char('n'), help: "no") or ui.is_pressed(:escape) {
      state.question = none
      if question is :replace(clash) { state.decline_to_replace(clash) }
    }

    ui.key_help()
  })
}

fn what_would_be_lost(state: App, clash: Clash) -> Text {
  file = clash.file
  peaks = state.peaks_left_behind().map(peak => report.place(peak))
  errors = "errors for {peaks.join(" and ")}, now outside the range."
  match clash.obstacle {
    :other_file => "There's already a file called {file}."
    :intact_save if not peaks.is_empty() => "{file} has {errors}"
    :changed_save if not peaks.is_empty() =>
      "{file} has changed since you saved it. That save had {errors}"
    :intact_save | :changed_save => "{file} has changed since you saved it."
  }
}
