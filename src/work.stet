// The user's work: the model, its range, the fit that's running and the history to undo.
//
// Nothing here knows what's on the screen, so the zoom can't affect a fit.
import ./edits
import ./equations
import ./fit { Ending, Fit }
import ./guess
import ./locks
import ./model { Model }
import ./report { Report }
import ./soundness
import ./spectrum { Range, Spectrum }

// All that an undo brings back.
pub type Draft {
  pub readonly model: Model,
  pub readonly range: Range,
  pub readonly report: Report? = none,
}
  // Shared values are exactly equal, and each mix is from 0 to 1.
  claim soundness.is_sound(@model)
  // A verdict never outlives the values that it was about.
  claim if @report is some(found) {
    identical(found.model, @model) and identical(found.range, @range)
  }

pub type Work {
  // The state is copied for each event, so whatever is large is shared.
  pub readonly spectrum: Frozen<Spectrum>,
  pub readonly draft: Draft,
  pub readonly running: Fit? = none,
  pub readonly history: List<Frozen<Draft>> = [],
}
  // A running fit works on the model that's shown, and on just the measurements in the range.
  claim if @running is some(current) {
    identical(current.model, @draft.model)
      and identical(
        current.points.value,
        @spectrum.points.filter(point => @draft.range.low <= point.x <= @draft.range.high),
      )
  }
  claim every method { identical(@spectrum, old @spectrum) }
  // Only a fit's steps, which were recorded as it started, and undo itself go unrecorded.
  claim every pub method except [advance, undo] {
    is_unchanged(old self, self) or is_recorded(old self, self)
  }

spec fn same_values(first: Draft, second: Draft) -> Bool {
  identical(first.model, second.model) and identical(first.range, second.range)
}

// A change stops a running fit first, so what's recorded then has the verdict "stopped".
spec fn stands_for(record: Draft, before: Work) -> Bool {
  if before.running is none {
    identical(record, before.draft)
  } else {
    same_values(record, before.draft)
  }
}

spec fn is_unchanged(before: Work, after: Work) -> Bool {
  identical(after.history, before.history) and stands_for(after.draft, before)
}

spec fn is_recorded(before: Work, after: Work) -> Bool {
  count = before.history.size
  after.history.size == count + 1
    and identical(after.history[..count], before.history)
    and stands_for(after.history[count].value, before)
}

pub fn Work.new(take measured: Spectrum) -> Work {
  range = measured.extent
  start = Model { baseline: guess.baseline(measured.points, range.middle()) }
  Work { spectrum: Frozen.of(measured), draft: Draft { model: start, range } }
}

// Stops any fit, and replaces the model. If that changes nothing, the verdict stands.
pub fn Work.set_model(edit self, take next: Model) {
  proved require soundness.is_sound(next)

  @stop_fit()
  if next != @draft.model { @begin(Draft { model: next, range: @draft.range }) }
}

pub fn Work.set_range(edit self, range: Range) {
  claim locks.all_kept(old @draft.model, @draft.model)

  @stop_fit()
  if range == @draft.range { return }
  var next = @draft.model
  next.baseline = edits.repivoted(next.baseline, range.middle())
  for edit peak in next.peaks { peak = peak.carried_over(@draft.range, range) }
  @begin(Draft { model: next, range })
}

fn Work.begin(edit self, take next: Draft) {
  @running = none
  @history.push(Frozen.of(replace(edit @draft, next)))
}

// However many steps a fit takes, it's one change to undo.
pub fn Work.start_fit(edit self) {
  claim identical(@draft.model, old @draft.model)
  claim if succeeds {
    @running is not none and @history.size == (old @history).size + 1
  }

  claim if succeeds { identical(@history[@history.size - 1].value, old @draft) }

  started = Fit.new(@spectrum.value, @draft.range, @draft.model)
  @begin(Draft { model: @draft.model, range: @draft.range })
  @running = started
}

// Takes one step of the fit, if one is running.
pub fn Work.advance(edit self) {
  claim identical(@history, old @history) and identical(@draft.range, old @draft.range)
  claim locks.all_kept(old @draft.model, @draft.model)

  // A fit can't be rid of a peak that it has trouble with: the next fit gets the same ones.
  claim every index in 0..@draft.model.peaks.size {
    equations.takes_part(@draft.model.peaks[index], @draft.range)
      == equations.takes_part((old @draft.model).peaks[index], @draft.range)
  }

  claim if (old @running) is some(before)
      and @draft.report is some(found)
      and found.verdict() is :settled {
    before.is_at_best()
  }

  // A fit that ends by itself always has a verdict, which is "stalled" unless it's at the best
  // values nearby and no far better ones were found.
  claim if (old @running) is some(before) and @running is none {
    @draft.report is some(found)
      and (found.verdict() is :stalled) == (not before.is_at_best() or found.is_beaten())
  }

  claim identical(@draft.model, old @draft.model)
    or @draft.model.misfit(@spectrum.within(@draft.range))
      < (old @draft.model).misfit(@spectrum.within(@draft.range))

  var current = @running.take() else return
  if current.step() is some(ending) {
    @draft = concluded(current, @draft.range, ending)
  } else {
    @draft = Draft { model: current.model, range: @draft.range }
    @running = current
  }
}

pub fn Work.stop_fit(edit self) {
  claim @running is none and identical(@history, old @history)
  claim if (old @running) is not none {
    @draft.report is some(found) and found.verdict() is :stopped
  }

  claim identical(@draft.model, old @draft.model) and identical(@draft.range, old @draft.range)

  if @running.take() is some(current) { @draft = concluded(current, @draft.range, none) }
}

fn concluded(fitted: Fit, range: Range, ending: Ending?) -> Draft {
  proved require soundness.is_sound(fitted.model)

  Draft { model: fitted.model, range, report: Report.new(fitted, range, ending) }
}

// Returns false if there's nothing to undo.
pub fn Work.undo(edit self) -> Bool {
  claim result == not (old @history).is_empty()
  claim if result {
    @running is none
      and identical(@draft, (old @history)[@history.size].value)
      and identical(@history, (old @history)[..(old @history).size - 1])
  }

  earlier = @history.pop() else return false
  @running = none
  @draft = earlier.into_owned()
  true
}
