// Looks for another arrangement of overlapping peaks that fits as well as a settled fit, or better.
//
// Standard errors only describe the values close to a fit's own. A small peak on the left of a
// large one can add up to much the same curve as one on its right, with worse fits in between.
import ./edits
import ./fit { Fit }
import ./locks
import ./model { Model, Peak }
import ./sharing { Sharable }
import ./soundness
import ./spectrum { Point }
import ./uncertainty { Errors }

// A rival's sum of squares is at most this many variances above the fit's. The true arrangement
// falls further behind a false one about once in 700 times at worst. One that's further than this
// below the fit's is far better.
const close_contest = 9.0

// A rival is at least this many standard errors away. If the errors told the whole story, nothing
// in a close contest could be more than 3 away.
const far_apart = 5.0

// These keep the search quick, however large the spectrum is.
const sketch_size = 1000
const most_steps = 40

// The sketch has extra points where that's needed to give a peak this many.
const runs_in_a_width = 10.0

// A trial that's this many variances behind on the sketch isn't worth a pass over the measurements.
const hopeless = 100.0

// One that's this far ahead on the sketch may be far better, so it's always worth the pass.
const promising = -1.0

// `pair` has the indexes of the peaks that were rearranged, and `moved` of all that ended up apart.
pub data Rival { model: Model, misfit: F64, pair: (Size, Size), moved: List<Size> }

// `close` has at most one for each pair.
pub data Rivals { close: List<Rival> = [], far_better: List<Rival> = [] }

// How a fit fares against its rivals, with the one to tell the user of.
pub type Contest = unrivaled | tied_with(Rival) | beaten_by(Rival)

// The best of those that are far better, or else the first that's about as good.
pub fn Rivals.contest(self) -> Contest {
  if @far_better.min_by(rival => rival.misfit) is some(best) { return :beaten_by(best) }
  if @close.first() is some(first) { :tied_with(first) } else { :unrivaled }
}

// `errors` is none for a peak that the fit couldn't change.
pub fn find(fitted: Fit, errors: [Errors?], pairs: [(Size, Size)]) -> Rivals {
  // Whatever the search does, a rival is one that the user's locks and measurements allow.
  claim every rival in result.close {
    locks.all_kept(fitted.model, rival.model)
      and is_close_contest(fitted, rival.model.misfit(fitted.points.value))
      and not beats(rival.model, fitted)
  }

  claim every rival in result.far_better {
    locks.all_kept(fitted.model, rival.model) and beats(rival.model, fitted)
  }

  claim every rival in result.close { soundness.kept(fitted.model, rival.model) }
  claim every rival in result.far_better { soundness.kept(fitted.model, rival.model) }

  var found = Rivals {}
  if pairs.is_empty() { return found }
  points = Frozen.of(sketch(fitted))
  own_misfit = fitted.model.misfit(points.value)
  for pair in pairs {
    for start in [mirrored(fitted.model, pair), swapped(fitted.model, pair)] {
      var trial = fitted.restarted(points, start)
      while trial.steps < most_steps and trial.step() is none {}
      behind = variances_behind(fitted, trial.misfit, own_misfit)
      if not (behind <= hopeless) { continue }

      // A poor fit has large errors, so a far better one may be within them.
      moved = moved_peaks(fitted.model, trial.model, errors)
      is_news = not moved.is_empty() and found.close.last()?.pair != pair
      if not is_news and behind > promising { continue }

      // This goes by all of the measurements in the range, and not by the sketch.
      misfit = trial.model.misfit(fitted.points.value)
      rival = Rival { model: trial.model, misfit, pair, moved }
      if is_far_better(fitted, misfit) {
        found.far_better.push(rival)
      } else if is_news and is_close_contest(fitted, misfit) {
        found.close.push(rival)
      }
    }
  }

  found
}

fn is_close_contest(fitted: Fit, misfit: F64) -> Bool {
  variances_behind(fitted, misfit, fitted.misfit) <= close_contest
}

fn is_far_better(fitted: Fit, misfit: F64) -> Bool {
  not fitted.is_exact() and variances_behind(fitted, misfit, fitted.misfit) < -close_contest
}

// Its sum of squares is more than 9 variances lower, and that isn't a matter of rounding.
pub spec fn beats(other: Model, fitted: Fit) -> Bool {
  variances_behind(fitted, other.misfit(fitted.points.value), fitted.misfit) < -9.0
    and not fitted.is_exact()
}

// What the gap between two rms residuals comes to in the fit's sum of squares, in units of the
// variance of one measurement.
fn variances_behind(fitted: Fit, theirs: F64, ours: F64) -> F64 {
  gap = (theirs / fitted.misfit).powi(2) - (ours / fitted.misfit).powi(2)
  gap * F64(fitted.points.size - fitted.free.size)
}

// Stands in for the measurements, with one point for each run of them. It averages their residuals
// and not their heights, which would blur the peaks.
fn sketch(fitted: Fit) -> List<Point> {
  measured = fitted.points.value
  most_in_run = measured.size.ceil_div(sketch_size)
  var points = List<Point>(), first = 0
  while first < measured.size {
    end = measured[first].x + longest_run(fitted.model, measured[first].x)
    candidates = measured[first..].first_items(most_in_run)
    run = candidates.first_items(max(candidates.partition_point(point => point.x <= end), 1))
    var total = 0.0
    for point in run { total += fitted.model.residual(point) }
    (x, weight) = (run[run.size / 2].x, F64(run.size))
    points.push(Point { x, y: fitted.model.at(x) + total / weight, weight })
    first += run.size
  }

  points
}

// Runs get shorter toward a peak, so that the sketch has its shape however narrow it is.
fn longest_run(current: Model, x: F64) -> F64 {
  var scale = F64.infinity()
  for peak in current.peaks {
    scale = min(scale, max(peak.width.number, (x - peak.center.number).abs()))
  }

  scale / runs_in_a_width
}

// Each of the pair goes to the other side of their center of mass.
fn mirrored(current: Model, pair: (Size, Size)) -> Model {
  claim locks.all_kept(current, result) and soundness.kept(current, result)

  (first, second) = (current.peaks[pair.0], current.peaks[pair.1])
  share = second.area().abs() / (first.area().abs() + second.area().abs())
  middle = first.center.number + share * (second.center.number - first.center.number)
  var next = current
  for index in [pair.0, pair.1] {
    edit peak = next.peaks[index]
    peak.center = peak.center.unless_locked(2.0 * middle - peak.center.number)
  }

  next
}

// Each of the pair takes the other's place and size, as far as its locks and sharing allow. It
// keeps its shape and its mix.
fn swapped(current: Model, pair: (Size, Size)) -> Model {
  claim locks.all_kept(current, result) and soundness.kept(current, result)

  made_like(made_like(current, pair.0, current.peaks[pair.1]), pair.1, current.peaks[pair.0])
}

fn made_like(current: Model, index: Size, other: Peak) -> Model {
  claim locks.all_kept(current, result) and soundness.kept(current, result)

  var next = current
  edit peak = next.peaks[index]
  peak.center = peak.center.unless_locked(other.center.number)
  peak.size =
    peak.size.unless_locked(if peak.measure is :area { other.area() } else { other.height() })
  has_own_width = Sharable.width.group(current.peaks, index).size == 1
  if has_own_width { peak.width = peak.width.unless_locked(other.width.number) }
  next
}

// The fit's peaks that have no match in `other`. Any of them may have just traded numbers.
fn moved_peaks(own: Model, other: Model, errors: [Errors?]) -> List<Size> {
  indexes: List<Size> = List.filled_by(own.peaks.size, index => index)
  indexes.filter(index => not indexes.any(at => is_match(own, index, other, at, errors)))
}

fn is_match(own: Model, index: Size, other: Model, at: Size, errors: [Errors?]) -> Bool {
  edits.common_quantities.all(quantity => {
    // A locked value has no error, so the one that it's compared with supplies that. Otherwise it
    // mustn't, or a peak with huge errors would be a match for any other.
    own_error = errors[index]?.of(quantity) else 0.0
    error = if own_error > 0.0 { own_error } else { errors[at]?.of(quantity) else 0.0 }
    mine = edits.value_of(own, :peak(index, quantity)).number
    theirs = edits.value_of(other, :peak(at, quantity)).number
    (mine - theirs).abs() <= far_apart * error
  })
}
