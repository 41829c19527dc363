// Whether a fit's residuals have a pattern, as they do if a peak is missing or has the wrong shape.
import ./fit { Fit }
import ./spectrum { Point }

// The points of scans at different offsets alternate, which hides a pattern that their average has.
pub fn is_left_by(fitted: Fit) -> Bool {
  points = fitted.points.value
  if residuals_agree(fitted, points, fitted.misfit) { return true }
  if not has_repeats(points) { return false }
  averages = points.chunks_by(point => point.x).map(repeats => average(repeats))
  residuals_agree(fitted, averages, fitted.model.misfit(averages))
}

fn has_repeats(points: [Point]) -> Bool {
  for index in 1..points.size {
    if points[index - 1].x == points[index].x { return true }
  }

  false
}

// It counts as one point, however many went into it.
fn average(repeats: [Point]) -> Point {
  var total = 0.0
  for point in repeats { total += point.y }
  Point { x: repeats[0].x, y: total / F64(repeats.size) }
}

// Whether neighboring residuals agree more than noise would, by three standard deviations. `misfit`
// is their rms.
fn residuals_agree(fitted: Fit, points: [Point], misfit: F64) -> Bool {
  if fitted.is_rounding(misfit) { return false }
  var agreement = 0.0, previous = 0.0
  for point in points {
    residual = fitted.model.residual(point) / misfit
    agreement += residual * previous
    previous = residual
  }

  agreement > 3.0 * F64(points.size).sqrt()
}
