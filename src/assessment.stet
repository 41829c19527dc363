// All that's found out about a fit once it has ended: its errors, doubts, rivals and any pattern.
import ./doubts { Doubt }
import ./equations { Equations }
import ./fit { Fit }
import ./pattern
import ./rivals { Contest }
import ./uncertainty { Errors }
import ./widening { Widening }

pub data Assessment {
  // For each peak, or none for one that the fit couldn't change.
  errors: List<Errors?>,
  // The indexes of the peaks whose errors were widened.
  widened: List<Size> = [],
  doubts: List<Doubt>,
  has_pattern: Bool,
  contest: Contest = :unrivaled,
}

pub fn assess(fitted: Fit) -> Assessment {
  claim if result.contest is :tied_with(_) {
    result.doubts.any(doubt => doubt is :inseparable(_, _))
  }

  // A fit that's called about as good isn't far better.
  claim if result.contest is :tied_with(other) { not rivals.beats(other.model, fitted) }

  // If any is far better, that's what is reported, and nothing is in doubt.
  claim every rivals.find(_, _, _) returned others {
    (result.contest is not :beaten_by(_)) == others.far_better.is_empty()
  }

  claim if result.contest is :beaten_by(_) { result.doubts.is_empty() }

  current = fitted.equations()
  plain = uncertainty.of_each_peak(fitted, current)
  widenings = widening.of_each_peak(fitted)
  errors = List.filled_by(plain.size, index => plain[index].map(own => widenings[index].widen(own)))
  has_pattern = pattern.is_left_by(fitted)
  others = rivals.find(fitted, errors, pairs_to_try(fitted, current, plain))
  contest = others.contest()
  if contest is :beaten_by(_) {
    return Assessment { errors, doubts: [], has_pattern, contest }
  }

  var found = doubts.from_errors(fitted, current, plain, widenings), widened = List<Size>()
  for rival in others.close { doubts.add_from_rival(edit found, fitted.model.peaks, rival) }
  for index, factors in widenings {
    if factors.own > 1.0 { widened.push(index) }
  }

  Assessment { errors, widened, doubts: found, has_pattern, contest }
}

// The pairs to rearrange in search of a rival: fitted peaks that overlap, unless both are in doubt.
fn pairs_to_try(fitted: Fit, current: Equations, plain: [Errors?]) -> List<(Size, Size)> {
  // Until a fit has settled, almost anything would rival it.
  var pairs = List<(Size, Size)>()
  if not fitted.has_settled(current) { return pairs }

  // These aren't the doubts that the user is told of, which go by the widened errors. Peaks that
  // are in the wrong places leave large residuals under them, so widening would call off the very
  // search that finds their right places.
  unwidened = doubts.from_errors(fitted, current, plain, plain.map(_ => Widening {}))
  for later, second in fitted.model.peaks {
    for earlier, first in fitted.model.peaks[..later] {
      if fitted.moves_peak(earlier)
          and fitted.moves_peak(later)
          and first.overlaps(second)
          and not [first, second].all(peak => unwidened.any(doubt => doubt.is_about(peak))) {
        pairs.push((earlier, later))
      }
    }
  }

  pairs
}
