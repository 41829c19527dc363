// Drawing with Braille characters, each of which is a grid of two dots by four.
import extra/tui { Frame, Style }
import ./spectrum { Point, Range }

const blank_braille = 0x2800

// Each dot's bit in a character, by its column and then its row from the bottom.
const dot_bits: [[u8; 4]; 2] = [[0x40, 0x04, 0x02, 0x01], [0x80, 0x20, 0x10, 0x08]]

// Shares a range equally among a row or a column of dots.
pub data Axis { range: Range, dots: Size } where dots >= 1

// How many dots from the low end a number lies. It may be off the axis.
pub fn Axis.position(self, number: F64) -> F64 {
  (number - @range.low) / @range.length() * F64(@dots)
}

pub fn Axis.number_at(self, position: F64) -> F64 {
  @range.low + position / F64(@dots) * @range.length()
}

// A number that's off the axis gets the dot at that end.
pub fn Axis.dot(self, number: F64) -> Int { @position(number).to_int_clamped(0, @dots - 1) }

// The dots from one height to another in a column, including both.
pub data Stroke { low: Int, high: Int }

// For each column, a stroke from its lowest point to its highest. Averaging or sampling the points
// would lose a narrow spike.
pub fn envelope(points: [Point], across: Axis, up: Axis) -> List<Stroke?> {
  claim result.size == across.dots
  claim every point in points {
    result[across.dot(point.x)] is some(stroke) and stroke.low <= up.dot(point.y) <= stroke.high
  }

  var strokes: List<Stroke?> = List.filled(across.dots, none)
  for point in points {
    (column, height) = (across.dot(point.x), up.dot(point.y))
    so_far = strokes[column] else Stroke { low: height, high: height }
    strokes[column] = Stroke { low: min(so_far.low, height), high: max(so_far.high, height) }
  }

  strokes
}

type Cell { bits: u8 = 0, style: Style = Style {} }

// Dots are counted from the bottom left. A character has one style, which is that of its latest
// dot, but no dot ever erases another.
pub type Dots { columns: Size, rows: Size, cells: List<Cell> }

pub fn Dots.new(columns: Size, rows: Size) -> Dots {
  Dots { columns, rows, cells: List.filled(columns * rows, Cell {}) }
}

pub fn Dots.set(edit self, x: Int, y: Int, style: Style) {
  if not (0 <= x < 2 * @columns and 0 <= y < 4 * @rows) { return }
  edit cell = @cells[(@rows - 1 - y / 4) * @columns + x / 2]
  cell.bits |= dot_bits[x % 2][y % 4]
  cell.style = style
}

pub fn Dots.stroke(edit self, x: Int, stroke: Stroke, style: Style) {
  for y in max(stroke.low, 0)..min(stroke.high + 1, 4 * @rows) { @set(x, y, style) }
}

pub fn Dots.line(edit self, from: (Int, Int), to: (Int, Int), style: Style) {
  (run, rise) = (to.0 - from.0, to.1 - from.1)
  steps = max(max(run.abs(), rise.abs()), 1)
  for step in 0..=steps {
    x = from.0 + (2 * run * step + steps).floor_div(2 * steps)
    y = from.1 + (2 * rise * step + steps).floor_div(2 * steps)
    @set(x, y, style)
  }
}

// Draws a line through points that are in order of x.
pub fn Dots.plot(edit self, points: [Point], across: Axis, up: Axis, style: Style) {
  for x, stroke in envelope(points, across, up) {
    if stroke is some(found) { @stroke(x, found, style) }
  }

  for index in 1..max(points.size, 1) {
    (before, after) = (points[index - 1], points[index])
    (left, right) = (across.dot(before.x), across.dot(after.x))
    if left != right {
      @line((left, up.dot(before.y)), (right, up.dot(after.y)), style)
    }
  }
}

// Characters with no dots are left as they are in the frame.
pub fn Dots.draw(self, edit frame: Frame, left: Int, top: Int) {
  for index, cell in @cells {
    if cell.bits == 0 { continue }
    glyph = Char.of(blank_braille + u32(cell.bits)) else panic("all of Braille is characters")
    frame.put(left + index % @columns, top + index / @columns, "{glyph}", cell.style)
  }
}
