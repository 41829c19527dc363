// What it means to leave locked values alone. Only claims use these.
import ./edits { Change, Target }
import ./model { Baseline, Model, Peak, Value }

// A locked value stays the same to the last bit, and stays locked.
pub spec fn value_kept(before: Value, after: Value) -> Bool {
  not before.is_locked or identical(before, after)
}

// The size is a height or an area, so a locked one also has to keep its meaning. So does a mix.
pub spec fn peak_kept(before: Peak, after: Peak) -> Bool {
  after.number == before.number
    and value_kept(before.center, after.center)
    and value_kept(before.width, after.width)
    and value_kept(before.size, after.size)
    and (not before.size.is_locked or after.measure == before.measure)
    and value_kept(before.mix, after.mix)
    and (not before.mix.is_locked or after.shape == before.shape)
}

// A level or a slope means something else at another pivot.
pub spec fn baseline_kept(before: Baseline, after: Baseline) -> Bool {
  value_kept(before.level, after.level)
    and value_kept(before.slope, after.slope)
    and value_kept(before.bend, after.bend)
    and (identical(before.pivot, after.pivot)
      or not (before.level.is_locked or before.slope.is_locked))
}

pub spec fn all_kept(before: Model, after: Model) -> Bool {
  baseline_kept(before.baseline, after.baseline)
    and after.peaks.size == before.peaks.size
    and every index in 0..before.peaks.size { peak_kept(before.peaks[index], after.peaks[index]) }
}

// A change keeps every lock, but for the one that it toggles.
pub spec fn kept_by(change: Change, before: Model, after: Model) -> Bool {
  all_kept(if change is :toggle_lock(target) { released(before, target) } else { before }, after)
}

// The model with just this value's lock taken off, if it has one, for every peak that shares it.
pub spec fn released(before: Model, target: Target) -> Model {
  var after = before
  match target {
    :baseline(:level) => after.baseline.level.is_locked = false
    :baseline(:slope) => after.baseline.slope.is_locked = false
    :baseline(:bend) => after.baseline.bend.is_locked = false
    :peak(index, :center) => after.peaks[index].center.is_locked = false
    :peak(index, :width) if before.peaks[index].width.is_shared =>
      after.peaks = before.peaks.map(peak => Peak { ..peak, width: freed_if_shared(peak.width) })
    :peak(index, :mix) if before.peaks[index].mix.is_shared =>
      after.peaks = before.peaks.map(peak => Peak { ..peak, mix: freed_if_shared(peak.mix) })
    :peak(index, :width) => after.peaks[index].width.is_locked = false
    :peak(index, :mix) => after.peaks[index].mix.is_locked = false
    :peak(index, :height) if before.peaks[index].measure is :height =>
      after.peaks[index].size.is_locked = false
    :peak(index, :area) if before.peaks[index].measure is :area =>
      after.peaks[index].size.is_locked = false
    :peak(_, _) => {}
  }

  after
}

spec fn freed_if_shared(value: Value) -> Value {
  Value { ..value, is_locked: value.is_locked and not value.is_shared }
}
