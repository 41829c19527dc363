// The state of the interface, and what the user can do to it. There are no ports here.
import ./guess
import ./model { Shape }
import ./spectrum { Range, Spectrum }
import ./viewport { Viewport }
import ./work { Work }

// A new peak is at most this share of the view wide.
const widest_new_peak = 1.0 / 12.0

pub data App {
  name: Text,
  work: Work,
  window: Viewport,
  // What to tell the user about the last key.
  notice: Text = "",
}

pub fn App.new(take name: Text, take measured: Spectrum) -> App {
  window = Viewport.new(measured)
  App { name, work: Work.new(measured), window }
}

// `column` is the share of the view that the cursor covers.
pub fn App.add_peak(edit self, shape: Shape, column: F64) {
  length = @window.view.length()
  half = column * length / 2.0
  spot = Range { low: @window.cursor - half, high: @window.cursor + half }
  var next = @work.draft.model
  next.peaks.push(guess.peak(@work.spectrum.value, next, shape, spot, widest_new_peak * length))
  @work.set_model(next)
}

pub fn App.start_range(edit self) {
  end = @work.draft.range.high
  @choose_range(@window.cursor, if @window.cursor < end { end } else { @work.spectrum.extent.high })
}

pub fn App.end_range(edit self) {
  start = @work.draft.range.low
  @choose_range(
    if start < @window.cursor { start } else { @work.spectrum.extent.low },
    @window.cursor,
  )
}

fn App.choose_range(edit self, low: F64, high: F64) {
  if low < high {
    @work.set_range(Range { low, high })
  } else {
    @notice = "That range would be empty."
  }
}

pub fn App.undo(edit self) {
  if not @work.undo() { @notice = "Nothing to undo." }
}
