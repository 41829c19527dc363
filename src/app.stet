// The state of the interface, and what the user can do to it. There are no ports here.
import ./edits { Change, Target, Term }
import ./guess
import ./locks
import ./model { Peak, Quantity, Shape }
import ./plot
import ./saves { Clash, Destination, Request, Save }
import ./spectrum { Range }
import ./viewport { Viewport }
import ./work { Work }

// A new peak is at most this share of the view wide.
const widest_new_peak = 1.0 / 12.0

// These are answered with y or n.
pub type Question = replace(Clash) | quit_unsaved

pub type App {
  pub name: Text,
  // Only the methods here can change it, so the claim below covers every key.
  pub readonly work: Work,
  pub window: Viewport,
  pub selected: Target = :baseline(:level),
  // The number that's being typed for the selected value.
  pub typed: Text? = none,
  // The name that's being typed for the results.
  pub typed_name: Text? = none,
  // The largest residual when the running fit began.
  starting_residual: F64 = 0.0,
  pub shows_help: Bool = false,
  pub question: Question? = none,
  pub save_request: Request? = none,
  pub last_save: Save? = none,
  // What to tell the user about the last key.
  pub notice: Text = "",
}
  // The exceptions each have a claim of their own.
  claim every method except [add_peak, apply, delete_peak, toggle_lock, undo] {
    locks.all_kept(old @work.draft.model, @work.draft.model)
  }

pub fn App.new(take name: Text, take work: Work) -> App {
  window = Viewport.new(work.spectrum.value)
  skipped = work.spectrum.heading_lines
  notice: Text = if skipped == 0 {
    ""
  } else {
    "Took {skipped.with_noun("line", "lines")} at the top for a heading. Press ? for the keys."
  }

  App { name, work, window, notice }
}

// `column` is the share of the view that the cursor covers.
pub fn App.add_peak(edit self, shape: Shape, column: F64) {
  spec was = old @work.draft.model
  claim identical(@work.draft.model.baseline, was.baseline)
  claim @work.draft.model.peaks.size == was.peaks.size + 1
    and identical(@work.draft.model.peaks[..was.peaks.size], was.peaks)

  length = @window.view.length()
  half = column * length / 2.0
  spot = Range { low: @window.cursor - half, high: @window.cursor + half }
  var next = @work.draft.model
  next.peaks.push(guess.peak(@work.spectrum.value, next, shape, spot, widest_new_peak * length))
  @selected = :peak(next.peaks.size - 1, :center)
  @work.set_model(next)
}

pub fn App.delete_peak(edit self) {
  spec was = old @work.draft.model
  claim identical(@work.draft.model.baseline, was.baseline)
  claim if (old @selected) is :peak(gone, _) {
    identical(@work.draft.model.peaks, was.peaks[..gone] + was.peaks[gone + 1..])
  } else {
    identical(@work.draft.model.peaks, was.peaks)
  }

  index = @selected_peak() else return
  var next = @work.draft.model
  _ = next.peaks.remove(index)
  @work.set_model(next)
  @keep_selection_in_table()
}

// A refusal says why, and changes nothing else.
fn App.apply(edit self, change: Change) {
  claim locks.kept_by(change, old @work.draft.model, @work.draft.model)

  next = edits.changed(@work.draft.model, change, @work.draft.range) catch refusal {
    @notice = refusal.message
    return
  }

  @work.set_model(next)
}

pub fn App.switch_shape(edit self) {
  index = @selected_peak() else return
  @apply(:switch_shape(index))
  @keep_selection_in_table()
}

// If it returns none, it has told the user why.
fn App.selected_peak(edit self) -> Size? {
  if @selected is :peak(index, _) { return index }
  @notice = "Select a peak with Tab first."
  none
}

// Goes round the table, in which the baseline comes before the first peak.
pub fn App.select_row(edit self, by: Int) {
  (row, quantity) = if @selected is :peak(index, same) {
    (index + 1, same)
  } else {
    (0, Quantity.center)
  }

  next = (row + by).floor_mod(@work.draft.model.peaks.size + 1)
  @selected = if next == 0 { :baseline(:level) } else { :peak(next - 1, quantity) }
  @keep_selection_in_table()
}

pub fn App.select_value(edit self, by: Int) {
  @selected = match @selected {
    :baseline(term) => :baseline(Term.all[(Int(term) + by).floor_mod(Term.all.size)])
    :peak(index, quantity) => {
      choices = edits.quantities(@work.draft.model.peaks[index])
      :peak(index, choices[(Int(quantity) + by).floor_mod(choices.size)])
    }
  }
}

fn App.keep_selection_in_table(edit self) {
  count = @work.draft.model.peaks.size
  if @selected is :peak(index, quantity) and index >= count {
    @selected = if count == 0 { :baseline(:level) } else { :peak(count - 1, quantity) }
  }

  if @selected is :peak(index, :mix) and @work.draft.model.peaks[index].shape is not :mixed {
    @selected = :peak(index, :area)
  }
}

fn App.set_selected(edit self, number: F64) { @apply(:set(@selected, number)) }

pub fn App.nudge(edit self, steps: F64) {
  height = plot.visible_heights(@work.spectrum.value, @window.view).length()
  @set_selected(edits.nudged(@work.draft.model, @selected, steps, @window.view.length(), height))
}

pub fn App.enter_typed(edit self) {
  text = @typed.take() else return
  if text.trim().to_float() is some(number) {
    @set_selected(number)
  } else {
    @notice = "That isn't a number."
  }
}

pub fn App.toggle_lock(edit self) {
  claim locks.all_kept(locks.released(old @work.draft.model, old @selected), @work.draft.model)

  @apply(:toggle_lock(@selected))
}

pub fn App.toggle_sharing(edit self) { @apply(:toggle_sharing(@selected)) }

// Raises or lowers the baseline to pass through the measurement at the cursor.
pub fn App.baseline_to_cursor(edit self) {
  point = @work.spectrum.points[guess.nearest(@work.spectrum.value, @window.cursor)]
  line = @work.draft.model.baseline
  @selected = :baseline(:level)
  @set_selected(line.level.number + point.y - line.at(point.x))
}

pub fn App.start_range(edit self) {
  end = @work.draft.range.high
  @choose_range(@window.cursor, if @window.cursor < end { end } else { @work.spectrum.extent.high })
}

pub fn App.end_range(edit self) {
  start = @work.draft.range.low
  @choose_range(
    if start < @window.cursor { start } else { @work.spectrum.extent.low },
    @window.cursor,
  )
}

pub fn App.take_view_as_range(edit self) { @work.set_range(@window.view) }

fn App.choose_range(edit self, low: F64, high: F64) {
  if low < high {
    @work.set_range(Range { low, high })
  } else {
    @notice = "That range would be empty."
  }
}

pub fn App.start_or_stop_fit(edit self) {
  if @work.running is not none { return @work.stop_fit() }
  @work.start_fit() catch refusal {
    @notice = match refusal {
      :nothing_free => "Nothing in the range is free to change. Unlock a value, or add a peak."
      :too_few_points(points, free) => "The range has {points.with_noun("point", "points")}, and this fit needs at least {free + 1}."
    }

    return
  }

  @starting_residual = 0.0
  for point in @work.spectrum.value.within(@work.draft.range) {
    @starting_residual = max(@starting_residual, @work.draft.model.residual(point).abs())
  }
}

pub fn App.advance_fit(edit self) { @work.advance() }
pub fn App.stop_fit(edit self) { @work.stop_fit() }

// The residual strip keeps its scale during a fit, or the residuals would never seem to shrink.
pub fn App.least_residual_reach(self) -> F64 {
  if @work.running is none { 0.0 } else { @starting_residual }
}

pub fn App.undo(edit self) {
  claim identical(
    @work.draft,
    if (old @work.history).last() is some(earlier) { earlier.value } else { old @work.draft },
  )

  // It doesn't change where s saves.
  claim identical(@last_save, old @last_save)

  if not @work.undo() { @notice = "Nothing to undo." }
  @keep_selection_in_table()
}

// Where s saves.
pub fn App.destination(self) -> Destination {
  claim result == if @last_save is some(last) { last.destination } else { Destination.usual }

  @last_save?.destination else :usual
}

// A running fit is stopped first, so that the file can say how the fit ended.
pub fn App.ask_to_save(edit self, destination: Destination) {
  // Only the user can give leave to replace whatever is there.
  claim @save_request == Request { destination, agreed_to: none }
  claim @work.running is none and identical(@work.history, old @work.history)

  @work.stop_fit()
  @save_request = Request { destination }
}

pub fn App.ask_to_save_again(edit self) {
  claim @save_request == Request { destination: (old self).destination(), agreed_to: none }
  claim @work.running is none and identical(@work.history, old @work.history)

  @ask_to_save(@destination())
}

pub fn App.enter_typed_name(edit self) {
  name = @typed_name.take() else return
  if name.is_empty() {
    @notice = "Not saved: the name is empty."
  } else {
    @ask_to_save(:typed(name))
  }
}

pub fn App.agree_to_replace(edit self, clash: Clash) {
  claim @save_request == Request { destination: clash.destination, agreed_to: clash.obstacle }

  @save_request = Request { destination: clash.destination, agreed_to: clash.obstacle }
}

// Someone who types a name expects s to save there from then on, so they're told when a save under
// it doesn't happen. A no about the usual file leaves no such doubt.
pub fn App.decline_to_replace(edit self, clash: Clash) {
  if clash.destination is :typed(_) { @notice = "Not saved: {clash.file} was left as it is." }
}

// The peaks whose errors would be lost with the last save.
pub fn App.peaks_left_behind(self) -> List<Peak> {
  @last_save?.peaks_left_behind(@work.draft) else []
}

pub fn App.has_unsaved_peaks(self) -> Bool {
  is_saved = @last_save is some(last) and last.holds(@work.draft)
  not is_saved and not @work.draft.model.peaks.is_empty()
}
