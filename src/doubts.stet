// Which peaks of a fit can't be told apart, and which the measurements don't pin down.
import ./equations { Equations }
import ./fit { Fit }
import ./model { Peak, Place }
import ./rivals { Rival }
import ./uncertainty { Errors }
import ./widening { Widening }

// A peak is loose if any of its standard errors is more than this share of its own size. A
// third would be too lax, since a free peak seeks out the largest ripple in the noise.
const loose_share = 0.2

// The bar is lower for errors that come from overlap. Beyond it, they're often far too small, since
// quite different pairs of peaks add up to nearly the same curve.
const confused_share = 0.1

// These hold peaks' numbers.
pub type Doubt = inseparable(Int, Int) | loose(Int)

pub fn Doubt.is_about(self, peak: Peak) -> Bool {
  match self {
    :inseparable(first, second) => first == peak.number or second == peak.number
    :loose(only) => only == peak.number
  }
}

// Judges each fitted peak by its `plain` errors, once they're widened. Both lists go by peak.
pub fn from_errors(
  fitted: Fit,
  current: Equations,
  plain: [Errors?],
  widenings: [Widening],
) -> List<Doubt> {
  var found = List<Doubt>()
  for index in 0..plain.size {
    errors = plain[index] else continue
    doubt = doubt_about(fitted, current, index, errors, widenings[index]) else continue
    found.push_unique(doubt)
  }

  found
}

// Adds the doubts that come of a rival's fitting about as well as these peaks.
pub fn add_from_rival(edit found: List<Doubt>, peaks: [Peak], rival: Rival) {
  claim found.any(doubt => doubt is :inseparable(_, _))

  (first, second) = (peaks[rival.pair.0], peaks[rival.pair.1])
  found.push_unique(inseparable(first, second))

  // A third peak may have had to make way for them.
  for index in rival.moved.filter(index => index != rival.pair.0 and index != rival.pair.1) {
    peak = peaks[index]
    is_nearer_first =
      unlikeness(peak.place(), first.place()) <= unlikeness(peak.place(), second.place())
    found.push_unique(inseparable(peak, if is_nearer_first { first } else { second }))
  }
}

fn doubt_about(
  fitted: Fit,
  current: Equations,
  index: Size,
  plain: Errors,
  factors: Widening,
) -> Doubt? {
  peak = fitted.model.peaks[index]
  together = looseness(peak, factors.widen(plain))
  if together <= confused_share { return none }

  // Other peaks are to blame if knowing them would halve the error.
  alone = uncertainty.with_others_known(fitted, current, index)
  if together > 2.0 * looseness(peak, factors.widen(alone)) {
    if most_alike(fitted, index, peak.place(), at => at.place()) is some(other) {
      return inseparable(peak, other)
    }
  }

  if together <= loose_share { return none }

  // A fit may also give all of a pair to one peak. The other is then left as a ripple on its side,
  // or wanders off from where the user put it, which may have been after the first was fitted.
  other = host(fitted, index, peak.place(), at => at.place())
    else host(fitted, index, peak.origin(), at => at.origin())
    else host(fitted, index, peak.origin(), at => at.place())
  if other is some(found) { inseparable(peak, found) } else { :loose(peak.number) }
}

// The largest of a peak's errors, as a share of its own size. A mix counts only by what it does to
// the others.
fn looseness(peak: Peak, errors: Errors) -> F64 {
  shares = [
    share(errors.center, peak.width.number),
    share(errors.width, peak.width.number),
    share(errors.height, peak.height()),
    share(errors.area, peak.area()),
  ]
  if shares.any(each_share => each_share.is_nan()) { return F64.infinity() }
  max(max(shares[0], shares[1]), max(shares[2], shares[3]))
}

fn share(error: F64, whole: F64) -> F64 {
  if error == 0.0 { 0.0 } else { error / whole.abs() }
}

fn inseparable(first: Peak, second: Peak) -> Doubt {
  :inseparable(min(first.number, second.number), max(first.number, second.number))
}

// The peak that this one is most like at `own`, if its center is within a width of that one's.
fn host(fitted: Fit, index: Size, own: Place, place_of: fn(Peak) -> Place) -> Peak? {
  other = try most_alike(fitted, index, own, place_of)
  distance = (own.center - place_of(other).center).abs()
  if distance < place_of(other).width { other } else { none }
}

fn most_alike(fitted: Fit, index: Size, own: Place, place_of: fn(Peak) -> Place) -> Peak? {
  var others = List<Peak>()
  for other_index, other in fitted.model.peaks {
    if other_index != index and fitted.moves_peak(other_index) { others.push(other) }
  }

  others.min_by(other => unlikeness(own, place_of(other)))
}

// This is 0 for peaks of the same center and width. It grows as their curves overlap less.
fn unlikeness(first: Place, second: Place) -> F64 {
  (a, b) = (first.width, second.width)
  distance = (first.center - second.center) / a.hypot(b)
  distance * distance + ((a / b + b / a) / 2.0).ln() / 5.0
}
