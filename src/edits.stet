// Changes that the user makes to a model by hand.
import ./locks
import ./model { Baseline, Model, Peak, Quantity, Value }
import ./sharing { Sharable }
import ./soundness
import ./spectrum { Range, largest_number }

pub type Term = level | slope | bend

pub const common_quantities: List<Quantity> = [:center, :width, :height, :area]

// The values that this peak has.
pub fn quantities(peak: Peak) -> List<Quantity> {
  if peak.shape is :mixed { common_quantities + [Quantity.mix] } else { common_quantities }
}

// One value of a model. A peak is given by its index.
pub type Target = baseline(Term) | peak(Size, Quantity)

// What a key asks for. A peak is given by its index.
pub type Change =
  | set(Target, F64)
  | toggle_lock(Target)
  | toggle_sharing(Target)
  | switch_shape(Size)

pub table Refusal   | message: Str {
  locked            | "That value is locked."
  other_locked      | "The height and the area go together, and one of them is locked."
  both_locked       | "Only one of the height and the area can be locked. Lock the width to hold both."
  both_locked_mixed | "Only one of height and area can be locked. Lock the width and mix to hold both."
  not_positive      | "A width has to be more than 0."
  too_large         | "A value can't be beyond 1e100."
  not_a_mix         | "A mix has to be from 0 to 1."
  mix_locked        | "The shape can't change while the mix is locked."
  mix_shared        | "The shape can't change while the mix is shared."
  not_sharable      | "Only a width or a mix can be shared."
}

pub fn value_of(current: Model, target: Target) -> Value {
  match target {
    :baseline(:level) => current.baseline.level
    :baseline(:slope) => current.baseline.slope
    :baseline(:bend) => current.baseline.bend
    :peak(index, quantity) => quantity_of(current.peaks[index], quantity)
  }
}

fn quantity_of(peak: Peak, quantity: Quantity) -> Value {
  match quantity {
    :center => peak.center
    :width => peak.width
    :height => Value {
      number: peak.height(),
      is_locked: peak.size.is_locked and peak.measure is :height,
    }
    :area => Value { number: peak.area(), is_locked: peak.size.is_locked and peak.measure is :area }
    :mix => peak.mix
  }
}

// The model once the user has made this change, in a fit's range.
pub fn changed(current: Model, change: Change, range: Range) -> Model {
  proved require soundness.is_sound(current)
  claim if succeeds { soundness.is_sound(result) }
  claim if succeeds { locks.kept_by(change, current, result) }

  var next = match change {
    :set(target, number) => with_number(current, target, number)
    :toggle_lock(target) => with_lock_toggled(current, target)
    :toggle_sharing(target) => with_sharing_toggled(current, target)
    :switch_shape(index) => with_other_shape(current, index)
  }

  for index in placed_by(change, current.peaks) { next.peaks[index].start_afresh(range) }

  // The lock may have held the pivot far from the range, where a fit of the baseline would crawl.
  if change is :toggle_lock(:baseline(:level | :slope)) {
    next.baseline = repivoted(next.baseline, range.middle())
  }

  next
}

// The indexes of the peaks that the change gives a center or a width. The user has then put them
// where they are, so it no longer matters where a fit moved them from.
fn placed_by(change: Change, peaks: [Peak]) -> List<Size> {
  match change {
    :set(:peak(index, :center), _) => [index]
    :set(:peak(index, :width), _) => Sharable.width.group(peaks, index)
    // A width that joins others takes their number, which is as good as typing it.
    :toggle_sharing(:peak(index, :width)) => {
      sharers = Sharable.width.sharers(peaks)
      if sharers.is_empty() or sharers.has(index) { [] } else { [index] }
    }
    else => []
  }
}

pub fn with_number(current: Model, target: Target, number: F64) -> Model {
  proved require soundness.is_sound(current)
  claim if succeeds { soundness.is_sound(result) }
  claim if succeeds { locks.all_kept(current, result) }

  if value_of(current, target).is_locked { fail Refusal.locked }
  if target is :peak(_, :mix) and not (0.0 <= number <= 1.0) { fail Refusal.not_a_mix }
  if not (number.abs() <= largest_number) { fail Refusal.too_large }
  if target is :peak(_, :width) and number <= 0.0 { fail Refusal.not_positive }
  if is_other_size_locked(current, target) { fail Refusal.other_locked }
  with_value(current, target, Value { ..value_of(current, target), number })
}

pub fn with_lock_toggled(current: Model, target: Target) -> Model {
  proved require soundness.is_sound(current)
  claim if succeeds { soundness.is_sound(result) }
  claim if succeeds { locks.all_kept(locks.released(current, target), result) }
  claim if succeeds {
    value_of(result, target).is_locked != value_of(current, target).is_locked
  }

  // What gets locked is the number that was there.
  claim if succeeds and not value_of(current, target).is_locked {
    identical(value_of(result, target).number, value_of(current, target).number)
  }

  claim if fails {
    target is :peak(index, :height | :area)
      and current.peaks[index].size.is_locked
      and not value_of(current, target).is_locked
  }

  if is_other_size_locked(current, target) {
    is_mixed = target is :peak(index, _) and current.peaks[index].shape is :mixed
    fail if is_mixed { Refusal.both_locked_mixed } else { Refusal.both_locked }
  }

  value = value_of(current, target)
  with_value(current, target, Value { ..value, is_locked: not value.is_locked })
}

// Whether the target is a height whose area is locked, or the other way round.
fn is_other_size_locked(current: Model, target: Target) -> Bool {
  target is :peak(index, :height | :area)
    and current.peaks[index].size.is_locked
    and not value_of(current, target).is_locked
}

// A value that joins others takes their number, and any lock.
pub fn with_sharing_toggled(current: Model, target: Target) -> Model {
  proved require soundness.is_sound(current)
  claim if succeeds { soundness.is_sound(result) }
  claim if succeeds { locks.all_kept(current, result) }
  claim if succeeds {
    value_of(result, target).is_shared != value_of(current, target).is_shared
  }

  claim succeeds == (target is :peak(_, :width | :mix) and not value_of(current, target).is_locked)

  (index, sharable) = match target {
    :peak(at, :width) => (at, Sharable.width)
    :peak(at, :mix) => (at, Sharable.mix)
    else => fail Refusal.not_sharable
  }

  value = value_of(current, target)
  if value.is_locked { fail Refusal.locked }

  next = if not value.is_shared and sharable.sharers(current.peaks).first() is some(first) {
    sharable.value_in(current.peaks[first])
  } else {
    Value { ..value, is_shared: not value.is_shared }
  }

  sharing.with_value(current, index, sharable, next)
}

fn with_value(current: Model, target: Target, value: Value) -> Model {
  var next = current
  match target {
    :baseline(:level) => next.baseline.level = value
    :baseline(:slope) => next.baseline.slope = value
    :baseline(:bend) => next.baseline.bend = value
    :peak(index, :center) => next.peaks[index].center = value
    :peak(index, :width) => next = sharing.with_value(current, index, :width, value)
    :peak(index, :mix) => next = sharing.with_value(current, index, :mix, value)
    :peak(index, :height) => next.peaks[index] = current.peaks[index].with_size(:height, value)
    :peak(index, :area) => next.peaks[index] = current.peaks[index].with_size(:area, value)
  }

  next
}

pub fn with_other_shape(current: Model, index: Size) -> Model {
  proved require soundness.is_sound(current)
  claim if succeeds { soundness.is_sound(result) }
  claim if succeeds { locks.all_kept(current, result) }
  claim fails == (current.peaks[index].mix.is_locked or current.peaks[index].mix.is_shared)

  if current.peaks[index].mix.is_locked { fail Refusal.mix_locked }
  if current.peaks[index].mix.is_shared { fail Refusal.mix_shared }
  var next = current
  next.peaks[index].mix = model.even_mix
  next.peaks[index].shape = match current.peaks[index].shape {
    :gaussian => :lorentzian
    :lorentzian => :mixed
    :mixed => :gaussian
  }

  next
}

// The same curve, described at another pivot, unless that would disturb a locked value.
pub fn repivoted(line: Baseline, pivot: F64) -> Baseline {
  claim locks.baseline_kept(line, result)

  if line.level.is_locked or line.slope.is_locked { return line }
  slope = line.slope.number + 2.0 * line.bend.number * (pivot - line.pivot)
  Baseline {
    ..line,
    pivot,
    level: Value { number: line.at(pivot) },
    slope: Value { number: slope },
  }
}

// Returns the target's number after `steps` nudges up. A nudge should be easy to see, so it goes by
// the `width` and the `height` of what's on the screen.
pub fn nudged(current: Model, target: Target, steps: F64, width: F64, height: F64) -> F64 {
  number = value_of(current, target).number
  rise = steps * height / 50.0
  reach = width / 2.0
  match target {
    :baseline(:level) | :peak(_, :height) => number + rise
    :baseline(:slope) => number + rise / reach
    :baseline(:bend) => number + rise / reach / reach
    :peak(index, :center) => number + steps * current.peaks[index].width.number / 10.0
    :peak(_, :width) => number * F64(1.1).pow(steps)
    :peak(_, :mix) => model.moved_mix(number, steps * 0.05)
    :peak(index, :area) => {
      peak = current.peaks[index]
      number + rise * peak.width.number * peak.unit_area()
    }
  }
}
