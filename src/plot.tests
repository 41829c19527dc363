// These read the dots and the labels back off the screen, with none of the code that drew them.
import ./desks { Desk }
import ./work { Work }

// The rows of the screen that hold the plot or the residual strip, and where their dots begin.
type Picture { rows: List<List<Char>>, margin: Size }

// Returns the plot and the strip.
fn pictures(screen: Str) -> (Picture, Picture) {
  rows = screen.lines().map(line => line.char_list())
  axis = rows.find_where(row => row.has('└')) else panic("there's no x axis")
  corner = rows[axis].find('└') else panic("it was just found")
  (above, below) = (rows[..axis], rows[axis + 1..])
  (
    Picture { rows: above.filter(row => row.get(corner) is some('│' | '┤')), margin: corner + 1 },
    Picture { rows: below.filter(row => row.get(corner) is some('│' | '┤')), margin: corner + 1 },
  )
}

// Counts from the bottom left. Unicode numbers a character's dots down the left and then down the
// right, but the bottom two come last.
fn Picture.has_dot(self, x: Int, y: Int) -> Bool {
  char = @rows[@rows.size - 1 - y / 4].get(@margin + x / 2) else return false
  bit = if y % 4 == 0 { 6 + x % 2 } else { 3 * (x % 2) + 3 - y % 4 }
  0x2800 <= Int(char) <= 0x28ff and ((Int(char) >> bit) & 1) == 1
}

// The dots or rows that a share of the way along them falls on. At a boundary, either will do.
fn places(share: F64, count: Int) -> List<Int> {
  [-1e-9, 1e-9].map(slack => (share * F64(count) + slack).to_int_clamped(0, count - 1))
}

fn share_of(range: Range, number: F64) -> F64 { (number - range.low) / (range.high - range.low) }

// Whether each point has its dot.
fn Picture.shows(self, points: [Point], view: Range, heights: Range, screen_width: Int) -> Bool {
  points.all(point => places(share_of(view, point.x), 2 * (screen_width - @margin)).any(x => {
    places(share_of(heights, point.y), 4 * @rows.size).any(y => @has_dot(x, y))
  }))
}

// Each label on the y axis, with its row from the bottom.
fn Picture.labels(self) -> List<(Int, F64)> {
  var found = List<(Int, F64)>()
  for row, chars in @rows.reversed() {
    if chars[@margin - 1] != '┤' { continue }
    label = chars[..@margin - 1].map(char => "{char}").join("")
    found.push((row, label.trim().to_float() else panic("{label} isn't a number")))
  }

  found
}

type Cover = nothing | lower_peak | taller_peak | broad_peak | opposite_peak
type FitRange = everything | before_spike | after_spike | up_to_spike | from_spike

data Scene {
  is_dip: Bool,
  cover: Cover,
  shape: model.Shape,
  range: FitRange,
  // How many of the 1,200 points are out of view on the left and on the right.
  hidden: (u8, u8),
  is_zoomed_in: Bool,
  at: u16,
  columns: u8,
  rows: u8,
}

fn check_spike(scene: Scene) {
  first = 2 * Int(scene.hidden.0)
  last = if scene.is_zoomed_in {
    first + 4 + scene.hidden.1
  } else {
    1199 - 2 * Int(scene.hidden.1)
  }

  spike = first + scene.at % (last - first + 1)
  rise = if scene.is_dip { -8.0 } else { 8.0 }

  // What's just out of view is far larger, and mustn't flatten what's in it.
  points = List.filled_by(1200, x => Point {
    x: F64(x),
    y: 1.0
      + (F64(x) / 9.0).sin()
      + if x == spike { rise } else if x == first - 1 or x == last + 1 { 50.0 * rise } else { 0.0 },
  })

  center = F64(spike)
  peaks: List<Peak> = match scene.cover {
    :nothing => []
    :lower_peak => [Peak.new(1, scene.shape, center, 0.5, rise / 2.0)]
    :taller_peak => [Peak.new(1, scene.shape, center, 3.0, rise * 1.5)]
    :broad_peak => [Peak.new(1, scene.shape, center + 20.0, 300.0, rise)]
    :opposite_peak => [Peak.new(1, scene.shape, center, 30.0, -rise)]
  }

  range = match scene.range {
    :everything => Range { low: 0.0, high: 1199.0 }
    :before_spike => Range { low: center - 90.0, high: center - 1.0 }
    :after_spike => Range { low: center + 1.0, high: center + 90.0 }
    :up_to_spike => Range { low: center - 90.0, high: center }
    :from_spike => Range { low: center, high: center + 90.0 }
  }

  width = 30 + Int(scene.columns) / 2
  view = Range { low: F64(first), high: F64(last) }
  rough = Model { baseline: Baseline.straight(0.0, 1.0, 0.0), peaks }
  var begun = Work.new(Spectrum.new(points))
  begun.set_range(range)
  begun.set_model(rough)
  var desk = Desk.with_work(begun, (width, 18 + scene.rows / 8))
  desk.state.window.show(view)
  (curves, strip) = pictures(desk.press(""))

  // The plot runs from a little under the lowest point in view to the highest.
  visible = points[first..last + 1]
  ys = visible.map(point => point.y).sorted_by(y => y)
  heights = Range { low: ys[0] - (ys[ys.size - 1] - ys[0]) / 25.0, high: ys[ys.size - 1] }
  expect curves.shows(visible, view, heights, width)
  expect not curves.labels().is_empty()
  for (row, label) in curves.labels() {
    expect places(share_of(heights, label), curves.rows.size).has(row)
  }

  // Its tip stands clear of everything else.
  if scene.cover is :nothing {
    tip = places(share_of(heights, points[spike].y), 4 * curves.rows.size)
    across = 2 * (width - curves.margin)
    lit = List.filled_by(across, x => x).filter(x => tip.any(y => curves.has_dot(x, y)))
    expect 1 <= lit.size <= 1 + across / (4 * curves.rows.size)
  }

  // The strip reaches the largest residual in the range. One outside it may stop at the edge.
  residuals = visible.map(point => Point { x: point.x, y: point.y - rough.at(point.x) })
  inside = residuals.filter(point => range.low <= point.x <= range.high)
  sizes = (if inside.is_empty() { residuals } else { inside }).map(point => point.y.abs())
  reach = sizes.max() else panic("there are points in view")
  if reach == 0.0 { return }
  expect strip.shows(residuals, view, Range { low: -reach, high: reach }, width)
  expect strip.labels() is [(0, low), (top, high)]
    and top == strip.rows.size - 1
    and low == -high
    and high.is_near(reach, reach / 19.0)
}

test "a spike or a dip is drawn in full, in any view, under any peak, and in the strip" (
  scene: Scene,
) {
  check_spike(scene)
}

test "a spike or a dip is drawn in full at either edge of the view" {
  check_spike(Scene {
    is_dip: each(false, true),
    cover: each(Cover.nothing, Cover.broad_peak),
    shape: :gaussian,
    range: each(FitRange.all),
    hidden: (50, 50),
    is_zoomed_in: false,
    at: each(0, 999),
    columns: 100,
    rows: 48,
  })
}
