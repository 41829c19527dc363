// A measured spectrum, and how one is read from two columns of text.

// Sums and products of larger numbers could overflow.
pub const largest_number = 1e100

// On a shorter x axis, a peak's width could underflow to 0.
const shortest_extent = 1e-100

const separators = ascii_set(" \t,;")
const byte_order_mark = "\u{feff}"
const minus_sign = "\u{2212}"
const en_dash = "\u{2013}"

// A point counts `weight` times in a sum of squares. That's 1 except in the sketch that's searched
// for rivals, where a point stands in for a run of measurements.
pub data Point { x: F64, y: F64, weight: F64 = 1.0 }

pub fn Point.is_within_limits(self) -> Bool {
  @x.abs() <= largest_number and @y.abs() <= largest_number
}

// A stretch of one axis, which includes both of its ends.
pub data Range { low: F64, high: F64 }

pub fn Range.has(self, number: F64) -> Bool { @low <= number <= @high }
pub fn Range.length(self) -> F64 { @high - @low }
pub fn Range.middle(self) -> F64 { (@low + @high) / 2.0 }

pub type Spectrum {
  // At least two of them differ in x.
  pub readonly points: List<Point>,
  pub readonly extent: Range,
  // How many lines of text were passed over before the first measurement.
  pub readonly heading_lines: Int,
}
  claim every index in 1..@points.size { @points[index - 1].x <= @points[index].x }
  claim every point in @points {
    point.is_within_limits() and @extent.low <= point.x <= @extent.high
  }
  claim every point in @points { point.weight == 1.0 }

pub type Problem = not_two_numbers(line: Int) | too_large(line: Int) | too_few | too_short

pub Problem is Shown {
  fn text(self) -> LogLine {
    match self {
      :not_two_numbers(line) => "line {line} isn't two numbers"
      :too_large(line) => "line {line} has a number beyond 1e100"
      :too_few => "a spectrum needs measurements at two or more positions"
      :too_short => "its x values span less than 1e-100"
    }
  }
}

pub fn Spectrum.new(take points: List<Point>, heading_lines: Int = 0) -> Spectrum {
  proved require every point in points { point.is_within_limits() and point.weight == 1.0 }
  claim if succeeds { is_permutation(result.points, old points) }

  points.sort_by(point => point.x)
  [first, .., last] = points else fail Problem.too_few
  extent = Range { low: first.x, high: last.x }
  if extent.length() == 0.0 { fail Problem.too_few }
  if extent.length() < shortest_extent { fail Problem.too_short }
  Spectrum { points, extent, heading_lines }
}

// Once the measurements have begun, a line that can't be read is an error, since skipping it would
// change the fit without a word.
pub fn parse(text: Str) -> Spectrum {
  var points = List<Point>(), heading_lines = 0
  plain = text.trim_prefix(byte_order_mark).replace(minus_sign, "-").replace(en_dash, "-")
  for index, line in plain.lines() {
    fields = line.split_in(separators).filter(field => not field.is_empty())
    first = fields.first() else continue
    if first.starts_with("#") { continue }
    if points.is_empty() and first.to_float() is none {
      heading_lines += 1
    } else if skips_a_column(line) {
      fail Problem.not_two_numbers(index + 1)
    } else {
      points.push(parse_point(fields, index + 1))
    }
  }

  Spectrum.new(points, heading_lines)
}

// Spaces and tabs may be there only to line the numbers up, so they don't count.
fn skips_a_column(line: Str) -> Bool {
  line.trim_chars(separators).bytes.count(byte => byte is ',' | ';') > 1
}

fn parse_point(fields: [Str], line: Int) -> Point {
  [first, second] = fields else fail Problem.not_two_numbers(line)
  x = first.to_float() else fail Problem.not_two_numbers(line)
  y = second.to_float() else fail Problem.not_two_numbers(line)
  point = Point { x, y }
  if not point.is_within_limits() { fail Problem.too_large(line) }
  point
}

pub fn Spectrum.within(self, range: Range) -> List<Point> {
  claim identical(result, @points.filter(point => range.low <= point.x <= range.high))

  @points.filter(point => range.has(point.x))
}
