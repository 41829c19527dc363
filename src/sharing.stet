// Which peaks share a value. All shared widths are one value, and all shared mixes are another.
import ./model { Model, Peak, Quantity, Value }

pub table Sharable | quantity: Quantity {
  width            | :width
  mix              | :mix
}

pub fn Sharable.value_in(self, peak: Peak) -> Value {
  match self {
    :width => peak.width
    :mix => peak.mix
  }
}

// The indexes of the peaks that share it.
pub fn Sharable.sharers(self, peaks: [Peak]) -> List<Size> {
  indexes: List<Size> = List.filled_by(peaks.size, index => index)
  indexes.filter(index => @value_in(peaks[index]).is_shared)
}

// The indexes of the peaks that have one value with the peak at `index`, which is among them.
pub fn Sharable.group(self, peaks: [Peak], index: Size) -> List<Size> {
  if @value_in(peaks[index]).is_shared { @sharers(peaks) } else { [index] }
}

// Gives one peak this value, and if it's a shared one, every peak that shares it.
pub fn with_value(current: Model, index: Size, sharable: Sharable, value: Value) -> Model {
  others = if value.is_shared { sharable.sharers(current.peaks) } else { [] }
  peaks = List.filled_by(current.peaks.size, at => {
    peak = current.peaks[at]
    if at != index and not others.has(at) { return peak }
    match sharable {
      :width => Peak { ..peak, width: value }
      :mix => Peak { ..peak, mix: value }
    }
  })

  Model { baseline: current.baseline, peaks }
}
