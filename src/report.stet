// What the user is told when a fit is over.
import ./assessment { Assessment }
import ./doubts { Doubt }
import ./equations
import ./fit { Ending, Fit }
import ./model { Model, Peak }
import ./numbers
import ./rivals { Rival }
import ./sharing { Sharable }
import ./spectrum { Range }
import ./uncertainty { Errors }

// What's said of values that have no report.
pub const not_fitted = "Not fitted."

// Errors are given only if there are at least this many more points than free values.
const least_spare_points = 5

pub type Verdict = settled | inseparable | undetermined | stalled | stopped

// `ending` is none if the user stopped the fit.
fn verdict(ending: Ending?, doubts: [Doubt], is_beaten: Bool) -> Verdict {
  claim (result is :settled) == (ending == :settled and not is_beaten and doubts.is_empty())
  claim (result is :stalled)
    == (ending == :stuck or ending == :creeping or (ending == :settled and is_beaten))
  claim (result is :inseparable)
    == (ending == :settled and not is_beaten and doubts.any(doubt => doubt is :inseparable(_, _)))

  match ending else return :stopped {
    :stuck | :creeping => :stalled
    :settled if is_beaten => :stalled
    :settled if doubts.is_empty() => :settled
    :settled if doubts.any(doubt => doubt is :inseparable(_, _)) => :inseparable
    :settled => :undetermined
  }
}

pub type Report {
  // What it's a report on.
  pub readonly model: Model,
  pub readonly range: Range,
  steps: Int,
  spare_points: Int,
  ending: Ending?,
  found: Assessment,
  // The numbers of the peaks outside the range that are large enough in it to skew the fit.
  neighbors: List<Int> = [],
}

pub fn Report.new(fitted: Fit, range: Range, ending: Ending?) -> Report {
  claim identical(result.model, fitted.model) and identical(result.range, range)
  claim (result.verdict() is :settled)
    == (ending == :settled
      and not result.is_beaten()
      and assessment.assess(fitted).doubts.is_empty())
  claim (result.verdict() is :stalled)
    == (ending == :stuck or ending == :creeping or result.is_beaten())
  claim result.is_beaten()
    == (ending is not none and assessment.assess(fitted).contest is :beaten_by(_))
  claim if fitted.points.size < fitted.free.size + 5 {
    every index in 0..fitted.model.peaks.size { result.errors(index) is none }
  }

  // Halfway through a fit, the residuals say little about the noise.
  found = if ending is none {
    Assessment { errors: [], doubts: [], has_pattern: false }
  } else {
    assessment.assess(fitted)
  }

  neighbors =
    fitted.model.peaks.filter(peak => is_neighbor(peak, fitted, range)).map(peak => peak.number)
  Report {
    model: fitted.model,
    range,
    steps: fitted.steps,
    spare_points: fitted.points.size - fitted.free.size,
    ending,
    found,
    neighbors,
  }
}

fn is_neighbor(peak: Peak, fitted: Fit, range: Range) -> Bool {
  not equations.takes_part(peak, range)
    and fitted.points.value.any(point => peak.at(point.x).abs() > fitted.misfit)
}

pub fn Report.verdict(self) -> Verdict { verdict(@ending, @found.doubts, @is_beaten()) }

// Whether a far better fit was found.
pub fn Report.is_beaten(self) -> Bool { @found.contest is :beaten_by(_) }

// Whether the fit is at the best values that are known, even if some are in doubt.
fn Report.has_settled(self) -> Bool { @verdict() is not :stalled | :stopped }

// Whether there's nothing at all to warn of.
pub fn Report.is_clean(self) -> Bool { @verdict() is :settled and @remarks().is_empty() }

// Standard errors mean something only at the best values, and for a peak that isn't in doubt. Nor
// can they be trusted next to one that is, since it may have taken some of this peak's area.
pub fn Report.errors(self, peak: Size) -> Errors? {
  require peak < @model.peaks.size
  claim if @verdict() is :stalled | :stopped or @is_beaten() { result is none }
  claim if @found.doubts.any(doubt => doubt.is_about(@model.peaks[peak])) { result is none }

  is_doubted = @model.peaks.any(other => {
    @found.doubts.any(doubt => doubt.is_about(other))
      and (other.number == @model.peaks[peak].number or other.overlaps(@model.peaks[peak]))
  })

  if @has_settled() and @spare_points >= least_spare_points and not is_doubted {
    @found.errors[peak]
  } else {
    none
  }
}

pub fn Report.message(self) -> Text {
  claim if @verdict() is :stalled { result.starts_with("Stalled") }

  steps = @steps.with_noun("step", "steps")
  var sentences: List<Text> = match @verdict() {
    :settled => ["Settled after {steps}."]
    :stopped => ["Stopped after {steps}, so these may not be the best values."]
    :stalled if @found.contest is :beaten_by(other) => [
      "Stalled after {steps}: a better fit has {places(other)}. Move them there and fit again.",
    ]
    :stalled if @ending == :stuck => [
      "Stalled after {steps}: no step helps, yet it hasn't settled.",
    ]
    :stalled => ["Stalled after {steps}: it's barely improving, and hasn't settled."]
    :inseparable | :undetermined => []
  }

  var loose = List<Text>()
  for doubt in @found.doubts {
    match doubt {
      :inseparable(first, second) => sentences.push("Can't tell peaks {first} and {second} apart.")
      :loose(number) => loose.push("{number}")
    }
  }

  if not loose.is_empty() {
    sentences.push("The data don't pin down peak {loose.join(" or ")}.")
  }

  if @found.contest is :tied_with(other) {
    sentences.push("Another fit, with {places(other)}, is about as good or better.")
  }

  if not @found.doubts.is_empty() { sentences.push("Lock a known value, or delete a peak.") }
  (sentences + @remarks()).join(" ")
}

// The warnings that don't change the verdict.
fn Report.remarks(self) -> List<Text> {
  var sentences = List<Text>()
  if @spare_points < least_spare_points {
    points = @spare_points.with_noun("point", "points")
    sentences.push("Only {points} to spare, too few to give errors.")
  }

  widened =
    @found.widened.filter(index => @gives_any_error(index)).map(index => @model.peaks[index].number)
  if not widened.is_empty() {
    (noun, whose) = if widened.size == 1 { ("peak", "its") } else { ("peaks", "their") }
    sentences.push(
      "The residuals are larger under {noun} {listed(widened)}, so {whose} errors are widened."
    )
  }

  if @has_settled() and not @neighbors.is_empty() {
    sentences.push(
      if @neighbors is [only] {
        "Peak {only} is outside the range, and was taken as exact."
      } else {
        "Peaks {listed(@neighbors)} are outside the range, and were taken as exact."
      }
    )
  }

  for sharable in equations.held(@model, @range) {
    sentences.push("The shared {sharable.name} was held by a peak outside the range.")
  }

  if @found.has_pattern {
    sentences.push("The residuals aren't just noise, so a peak may be missing or the wrong shape.")
  }

  sentences
}

// A peak in doubt has no errors of its own, but another may give that of a value that they share.
fn Report.gives_any_error(self, index: Size) -> Bool {
  if @errors(index) is not none { return true }
  Sharable.all.any(sharable => {
    group = sharable.group(@model.peaks, index)
    group.any(at => @errors(at) is some(errors) and errors.of(sharable.quantity) > 0.0)
  })
}

// As in "1, 2 and 4".
fn listed(peaks: [Int]) -> Text {
  require not peaks.is_empty()

  names = peaks.sorted().map(number => "{number}")
  last = names.size - 1
  if last == 0 { names[0] } else { "{names[..last].join(", ")} and {names[last]}" }
}

fn places(other: Rival) -> Text {
  "{place(other.model.peaks[other.pair.0])} and {place(other.model.peaks[other.pair.1])}"
}

pub fn place(peak: Peak) -> Text {
  "peak {peak.number} at {numbers.rounded(peak.center.number, peak.width.number / 50.0)}"
}
