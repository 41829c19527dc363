// Fits a model to the measurements in a range, a step at a time, by the Levenberg-Marquardt method.
import ./bounded { Solution }
import ./equations { Equations, Units }
import ./locks
import ./model { Model }
import ./soundness
import ./spectrum { Point, Range, Spectrum }

// The damping is 4 to the power of one of these. More of it makes a step shorter and safer.
const least_damping = -20
const most_damping = 15

// A fit has settled when the best values are within this many standard errors of its own, or when
// they'd move the curve by no more than this share of the measurements, which is mere rounding.
const settled_distance = 0.01
const rounding = 1e-12

// Residuals under this share of the measurements are rounding, and say nothing of the noise.
pub const least_noise = 1e-10

// A mix that's at most this far from the limit that it's best at is taken on to it.
const near_limit = 0.01

// The equations take the curve to be linear in its values, which fails once a peak moves or
// stretches by much. So a step moves a center by at most this many widths, and changes a width's
// logarithm by at most this much.
const longest_stride = 0.5

// A fit has stalled if this many steps together leave more than this share of the misfit.
const patience = 50
const slow_progress = 0.995

pub type Refusal = nothing_free | too_few_points(points: Size, free: Size)

pub type Ending =
  | settled
  // It isn't at the best values, but every step that was tried made it worse.
  | stuck
  // It isn't at the best values, and the steps have all but stopped helping.
  | creeping

pub type Fit {
  pub readonly points: Frozen<List<Point>>,
  // Only claims use this.
  pub readonly start: Model,
  pub readonly model: Model,
  pub readonly misfit: F64,
  pub readonly steps: Int = 0,
  pub readonly free: List<Size>,
  pub readonly units: Units,
  damping: Int = 1,
  // The misfit when `steps` was last a multiple of `patience`.
  earlier_misfit: F64,
}
  claim identical(@misfit, @model.misfit(@points.value))
  claim locks.all_kept(@start, @model)
  claim soundness.kept(@start, @model)

pub fn Fit.new(measured: Spectrum, range: Range, take start: Model) -> Fit {
  claim if succeeds {
    identical(
      result.points.value,
      measured.points.filter(point => range.low <= point.x <= range.high),
    )
  }

  claim if succeeds {
    identical(result.start, start) and identical(result.model, start)
  }

  points = Frozen.of(measured.within(range))
  free = equations.free_positions(start, range)
  if free.is_empty() { fail Refusal.nothing_free }

  // With none to spare, any model could be made to fit, and there'd be no telling the noise.
  if points.size <= free.size { fail Refusal.too_few_points(points.size, free.size) }

  misfit = start.misfit(points.value)
  units = Units { x: range.length(), y: model.magnitude(points.value) }
  Fit { points, start, model: start, misfit, free, units, earlier_misfit: misfit }
}

// A fit of the same free values, to other points and from another start.
pub fn Fit.restarted(self, take points: Frozen<List<Point>>, take start: Model) -> Fit {
  misfit = start.misfit(points.value)
  Fit { points, start, model: start, misfit, free: @free, units: @units, earlier_misfit: misfit }
}

pub fn Fit.equations(self) -> Equations { Equations.new(@model, @points.value, @free, @units) }

// The variance of one measurement, in units of y, as the residuals suggest it.
pub fn Fit.noise_variance(self, current: Equations) -> F64 {
  current.squares / F64(@points.size - @free.size)
}

// Whether the residuals are only rounding.
pub fn Fit.is_exact(self) -> Bool { @is_rounding(@misfit) }

pub fn Fit.is_rounding(self, misfit: F64) -> Bool { misfit <= least_noise * @units.y }

// Whether any value of the peak at this index is free.
pub fn Fit.moves_peak(self, index: Size) -> Bool {
  @free.any(at => equations.moves_peak(at, @model.peaks[index], index))
}

// Takes one step and returns none, or else changes nothing and says why the fit is over.
pub fn Fit.step(edit self) -> Ending? {
  claim identical(@points, old @points) and identical(@start, old @start)
  claim locks.all_kept(old @model, @model)
  claim soundness.kept(old @model, @model)
  claim every index in 0..@model.peaks.size {
    identical(@model.peaks[index].origin(), (old @model).peaks[index].origin())
  }

  claim (result == :settled) == (old self).is_at_best()
  claim if result is none {
    @model.misfit(@points.value) < (old @model).misfit(@points.value)
  } else {
    identical(@model, old @model)
  }

  current = @equations()
  if @has_settled(current) { return :settled }
  if @steps > 0 and @steps % patience == 0 {
    if @misfit > slow_progress * @earlier_misfit { return :creeping }
    @earlier_misfit = @misfit
  }

  // Try ever shorter steps, and then the longer ones, which a long flat valley may need.
  choices = most_damping - least_damping + 1
  for attempt in 0..choices {
    damping = least_damping + (@damping - least_damping + attempt) % choices
    change = @propose(current, damping) else continue
    candidate = equations.changed(@model, change, @units)
    misfit = candidate.misfit(@points.value)
    if misfit < @misfit {
      @model = candidate
      @misfit = misfit
      @damping = max(damping - 1, least_damping)
      @steps += 1
      return none
    }
  }

  :stuck
}

pub spec fn Fit.is_at_best(self) -> Bool { @has_settled(@equations()) }

// This asks how much an undamped step could still gain. Asking how much the last step gained would
// take a fit that's merely slow for one that has settled.
pub fn Fit.has_settled(self, current: Equations) -> Bool {
  best = @solve(current, equations.steadied) else return false
  allowed = settled_distance * settled_distance * @noise_variance(current)
    + rounding * rounding * F64(@points.size)
  allowed.is_finite() and best.gain <= allowed and not @is_short_of_limit(current, best)
}

// Whether a mix is just beside the limit that it's best at, so that the fit should go on to land
// there. That takes a gain that rounding won't hide. A mix that can go a long way for so small a
// gain isn't pinned down, and isn't waited for.
fn Fit.is_short_of_limit(self, current: Equations, best: Solution) -> Bool {
  if best.gain <= rounding * current.squares { return false }
  for index, peak in equations.changed(@model, @change(best), @units).peaks {
    gap = (peak.mix.number - @model.peaks[index].mix.number).abs()
    if [0.0, 1.0].has(peak.mix.number) and 0.0 < gap <= near_limit { return true }
  }

  false
}

fn Fit.solve(self, current: Equations, diagonal: fn(F64) -> F64) -> Solution? {
  bounded.solve(current.matrix, current.pull, equations.limits(@model, @free), diagonal)
}

fn Fit.change(self, solution: Solution) -> List<F64> {
  var change = equations.no_change(@model)
  for row, amount in solution.amounts { change[@free[row]] = amount }
  change
}

// Returns none if the change would take a peak further than the equations can foresee.
fn Fit.propose(self, current: Equations, damping: Int) -> List<F64>? {
  // A value that hardly affects the curve has a tiny cell, and would leap if that set its damping.
  weight = F64(4.0).powi(damping)
  change = @change(try @solve(current, cell => cell + weight * max(cell, current.squares)))
  for index, peak in @model.peaks {
    if change[equations.position(peak, index, :center)].abs() > longest_stride { return none }
    if change[equations.position(peak, index, :width)].abs() > longest_stride { return none }
  }

  change
}
