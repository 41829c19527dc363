// The part of the spectrum that's on the screen, and the cursor in it.
import ./spectrum { Range, Spectrum }

pub type Viewport {
  pub readonly view: Range,
  pub readonly cursor: F64,
  extent: Range,
  shortest_view: F64,
  // The view's length, free of the rounding in its ends, so that zooming out undoes zooming in.
  length: F64,
  // Whatever comes within this share of the view of the spectrum's end has missed it only by
  // rounding. It's always too little to see.
  slack: F64,
}

pub fn Viewport.new(measured: Spectrum) -> Viewport {
  extent = measured.extent
  var finest_gap = extent.length()
  for index in 1..measured.points.size {
    gap = measured.points[index].x - measured.points[index - 1].x
    if gap > 0.0 { finest_gap = min(finest_gap, gap) }
  }

  // Zooming stops at a few measurements, or sooner if the view's ends would run out of digits.
  largest = max(extent.low.abs(), extent.high.abs())
  shortest_view = max(4.0 * finest_gap, 1e-12 * largest)

  // Zooming out magnifies the rounding in the shortest view's ends, and many moves add a little.
  length = extent.length()
  slack = 2.0 * F64.epsilon() * largest / shortest_view + 1e-9
  Viewport { view: extent, cursor: extent.middle(), extent, shortest_view, length, slack }
}

// Shows as nearly this range as it can without leaving the spectrum.
pub fn Viewport.show(edit self, wanted: Range) {
  length = max(wanted.length(), @shortest_view)
  if length == wanted.length() and @extent.has(wanted.low) and @extent.has(wanted.high) {
    (@view, @length, @cursor) = (wanted, length, @cursor.clamp(wanted.low, wanted.high))
  } else {
    @put_view(wanted.middle() - length / 2.0, length)
  }
}

// Multiplies the view's length, and keeps the cursor in its place on the screen.
pub fn Viewport.zoom(edit self, factor: F64) {
  length = max(factor * @length, @shortest_view)
  @put_view(@cursor - (@cursor - @view.low) * (length / @length), length)
}

// Slides the view by this share of its length, and takes the cursor along.
pub fn Viewport.pan(edit self, share: F64) {
  claim if (old @view) == @extent { identical(self, old self) }

  if @view == @extent { return }
  place = @cursor - @view.low
  @slide(share * @length)
  @put_cursor(@view.low + place)
}

// Moves the cursor by this share of the view's length. At an edge, it pushes the view along.
pub fn Viewport.move_cursor(edit self, share: F64) {
  wanted = @cursor + share * @length
  if wanted > @view.high { @slide(wanted - @view.high) }
  if wanted < @view.low { @slide(wanted - @view.low) }
  @put_cursor(wanted)
}

fn Viewport.slide(edit self, distance: F64) { @put_view(@view.low + distance, @length) }

fn Viewport.put_view(edit self, low: F64, length: F64) {
  @length = min(length, @extent.length())
  near = @slack * @length
  @view = if @extent.length() - @length <= near {
    @extent
  } else if low - @extent.low <= near {
    Range { low: @extent.low, high: @extent.low + length }
  } else if @extent.high - (low + length) <= near {
    Range { low: @extent.high - length, high: @extent.high }
  } else {
    Range { low, high: low + length }
  }

  @cursor = @cursor.clamp(@view.low, @view.high)
}

fn Viewport.put_cursor(edit self, x: F64) {
  end = [@extent.low, @extent.high].first_where(at => (x - at).abs() <= @slack * @length)
  @cursor = (end else x).clamp(@view.low, @view.high)
}
