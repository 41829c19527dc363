// Widens a peak's standard errors if the residuals under it are much larger than elsewhere.
//
// Every point counts the same in a fit, though the noise of counts grows with the signal.
import ./fit { Fit }
import ./sharing { Sharable }
import ./uncertainty { Errors }

// A peak's errors are widened if the rms residual under it is over this many times the range's.
const uneven_ratio = 2.0

// What to multiply a peak's errors by. Those of its width and mix may not be its own.
pub data Widening { own: F64 = 1.0, width: F64 = 1.0, mix: F64 = 1.0 }

pub fn of_each_peak(fitted: Fit) -> List<Widening> {
  peaks = fitted.model.peaks
  ratios = List.filled_by(peaks.size, index => noise_ratio(fitted, index))
  List.filled_by(peaks.size, index => Widening {
    own: ratios[index],
    width: largest_ratio(Sharable.width.group(peaks, index), ratios),
    mix: largest_ratio(Sharable.mix.group(peaks, index), ratios),
  })
}

// `ratios` has each peak's own. A shared value takes the largest of its peaks'.
fn largest_ratio(group: [Size], ratios: [F64]) -> F64 {
  group.map(index => ratios[index]).max() else panic("a peak is in its own group")
}

// What to multiply a peak's errors by, for the noise within half a width of its center.
fn noise_ratio(fitted: Fit, index: Size) -> F64 {
  if fitted.is_exact() or not fitted.moves_peak(index) { return 1.0 }
  peak = fitted.model.peaks[index]
  var squares = 0.0, count = 0.0
  for point in fitted.points.value {
    if (point.x - peak.center.number).abs() <= peak.width.number / 2.0 {
      squares += (fitted.model.residual(point) / fitted.misfit).powi(2)
      count += 1.0
    }
  }

  if count == 0.0 { return 1.0 }
  ratio = (squares / count).sqrt()
  if ratio > uneven_ratio { ratio } else { 1.0 }
}

pub fn Widening.widen(self, plain: Errors) -> Errors {
  Errors {
    center: @own * plain.center,
    width: @width * plain.width,
    height: @own * plain.height,
    area: @own * plain.area,
    mix: @mix * plain.mix,
  }
}
