// Spectra whose true peaks are known, for the tests of several modules.
import random
import ./assessment { Assessment }
import ./fit { Ending, Fit }
import ./model { Baseline, Model, Peak, Value }
import ./report { Report }
import ./spectrum { Point, Range, Spectrum }
import ./uncertainty { Errors }

const sample_bytes: [u8] = embed "../sample/spectrum.txt"

pub const lumpy_band = Range { low: 1330.0, high: 1660.0 }

pub fn sample() -> Spectrum {
  spectrum.parse(sample_bytes.utf8_lossy()) catch e { panic("the sample is damaged: {e}") }
}

// A poor guess at the three peaks of the sample's lumpy band.
pub fn rough_band() -> Model {
  Model {
    baseline: Baseline.straight(1500.0, 5.0, 0.0),
    peaks: [
      Peak.new(1, :gaussian, 1428.0, 30.0, 40.0),
      Peak.new(2, :gaussian, 1500.0, 60.0, 70.0),
      Peak.new(3, :lorentzian, 1552.0, 20.0, 60.0),
    ],
  }
}

pub fn on_flat_baseline(peaks: [Peak]) -> Model {
  Model { baseline: Baseline.straight(50.0, 1.0, 0.0), peaks: copy peaks }
}

pub fn on_level(level: F64, peaks: [Peak]) -> Model {
  Model { baseline: Baseline.straight(0.0, level, 0.0), peaks: copy peaks }
}

// The positions x = first, first + step and so on.
pub data Grid { count: Size, first: F64 = 0.0, step: F64 = 1.0 }

// `reading` is given each point's index and its true value, and adds the noise.
pub fn Grid.read_off(self, truth: Model, reading: fn(Size, F64) -> F64) -> Spectrum {
  var points = List<Point>()
  for index in 0..@count {
    x = @first + @step * F64(index)
    points.push(Point { x, y: reading(index, truth.at(x)) })
  }

  Spectrum.new(points) catch e { panic("{e}") }
}

const up_to_100 = Grid { count: 201, step: 0.5 }

// Measures the model with random noise of this standard deviation.
pub fn measure(truth: Model, noise: F64, seed: u64 = 1, grid: Grid = up_to_100) -> Spectrum {
  var rng = random.new(seed)
  grid.read_off(truth, (_, y) => y + noise * rng.normal())
}

// +1, +1, -1, -1, and so on. As noise, it gives figures that can be checked by other means.
pub fn wobble(index: Size) -> F64 {
  if index % 4 < 2 { 1.0 } else { -1.0 }
}

// These peaks on a level of 10, with a wobble of 0.5, at 401 values of x that are 1 apart.
pub fn scan(peaks: [Peak], first: F64 = 0.0) -> Spectrum {
  Grid { count: 401, first }.read_off(on_level(10.0, peaks), (index, y) => y + 0.5 * wobble(index))
}

// A fit to this stalls, since only an endlessly wide and tall peak is a parabola.
pub fn arch() -> Text {
  List.filled_by(21, x => "{x} {x * (20 - x) + 3 * (x % 2)}").join("\n")
}

pub fn gaussian(number: Int, center: F64, width: F64, height: F64) -> Peak {
  Peak.new(number, :gaussian, center, width, height)
}

pub fn mixed(number: Int, center: F64, width: F64, height: F64, mix: F64) -> Peak {
  Peak { ..Peak.new(number, :mixed, center, width, height), mix: Value { number: mix } }
}

// Shares every peak's width, or mix, or both. They all take the first peak's.
pub fn with_shared(start: Model, widths: Bool, mixes: Bool = false) -> Model {
  var next = start
  for edit peak in next.peaks {
    if widths {
      peak.width = Value { ..start.peaks[0].width, is_shared: true }
    }

    if mixes { peak.mix = Value { ..start.peaks[0].mix, is_shared: true } }
  }

  next
}

pub fn with_area_locked(peak: Peak, area: F64) -> Peak {
  Peak { ..peak, size: Value { number: area, is_locked: true }, measure: :area }
}

pub fn finish(edit running: Fit) -> Ending {
  loop {
    if running.step() is some(ending) { return ending }
  }
}

pub data Outcome { fitted: Fit, range: Range, ending: Ending }

// Runs a fit to its end, over the whole spectrum unless it's given a range.
pub fn fit_to(measured: Spectrum, start: Model, within: Range? = none) -> Outcome {
  range = within else measured.extent
  var fitted = Fit.new(measured, range, start) catch _ { panic("the fit was refused") }
  ending = finish(edit fitted)
  Outcome { fitted, range, ending }
}

pub fn Outcome.assess(self) -> Assessment { assessment.assess(@fitted) }
pub fn Outcome.report(self) -> Report { Report.new(@fitted, @range, @ending) }

// Also expects that the fit reached the best values nearby, whatever its verdict.
pub fn Outcome.converged_report(self) -> Report {
  expect @ending == :settled
  @report()
}

// Whether some true peak is within five errors of this one, in each value that has an error.
pub fn is_near_truth(truth: Model, peak: Peak, errors: Errors) -> Bool {
  truth.peaks.any(
    real => [
      (peak.center.number - real.center.number, errors.center),
      (peak.width.number - real.width.number, errors.width),
      (peak.height() - real.height(), errors.height),
      (peak.area() - real.area(), errors.area),
    ].all(((miss, error)) => error == 0.0 or miss.abs() <= 5.0 * error)
  )
}

// One clear line, in the middle of its scan.
pub fn lone_line() -> Spectrum { scan([Peak.new(1, :gaussian, 200.0, 20.0, 50.0)]) }
