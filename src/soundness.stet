// What it means for shared values and mixes to be in order. Only claims use these.
import ./model { Model, Value }

// Values that are both shared are the same to the last bit, and are locked or free together.
pub spec fn agree(first: Value, second: Value) -> Bool {
  not (first.is_shared and second.is_shared) or identical(first, second)
}

pub spec fn is_sound(current: Model) -> Bool {
  every index in 0..current.peaks.size { 0.0 <= current.peaks[index].mix.number <= 1.0 }
    and every first in 0..current.peaks.size {
      every second in 0..current.peaks.size {
        agree(current.peaks[first].width, current.peaks[second].width)
          and agree(current.peaks[first].mix, current.peaks[second].mix)
      }
    }
}

// The same values are shared, and they and the mixes are in order if they were before.
pub spec fn kept(before: Model, after: Model) -> Bool {
  (not is_sound(before) or is_sound(after))
    and after.peaks.size == before.peaks.size
    and every index in 0..before.peaks.size {
      after.peaks[index].width.is_shared == before.peaks[index].width.is_shared
        and after.peaks[index].mix.is_shared == before.peaks[index].mix.is_shared
    }
}
