// The part of the spectrum that's on the screen, and the cursor in it.
import ./spectrum { Range, Spectrum }

pub type Viewport {
  pub readonly view: Range,
  pub readonly cursor: F64,
  extent: Range,
  shortest_view: F64,
}

pub fn Viewport.new(measured: Spectrum) -> Viewport {
  extent = measured.extent
  var finest_gap = extent.length()
  for index in 1..measured.points.size {
    gap = measured.points[index].x - measured.points[index - 1].x
    if gap > 0.0 { finest_gap = min(finest_gap, gap) }
  }

  // Zooming stops at a few measurements, or sooner if the view's ends would run out of digits.
  resolution = 1e-12 * max(extent.low.abs(), extent.high.abs())
  shortest_view = max(4.0 * finest_gap, resolution)
  Viewport { view: extent, cursor: extent.middle(), extent, shortest_view }
}

// Shows as nearly this range as it can without leaving the spectrum.
pub fn Viewport.show(edit self, wanted: Range) {
  length = max(wanted.length(), @shortest_view)
  low = wanted.middle() - length / 2.0
  @view = if length >= @extent.length() {
    @extent
  } else if low <= @extent.low {
    Range { low: @extent.low, high: @extent.low + length }
  } else if low + length >= @extent.high {
    Range { low: @extent.high - length, high: @extent.high }
  } else {
    Range { low, high: low + length }
  }

  @cursor = @cursor.clamp(@view.low, @view.high)
}

// Multiplies the view's length, and keeps the cursor in its place on the screen.
pub fn Viewport.zoom(edit self, factor: F64) {
  allowed = max(factor, @shortest_view / @view.length())
  low = @cursor - (@cursor - @view.low) * allowed
  @show(Range { low, high: low + @view.length() * allowed })
}

// Slides the view by this share of its length, and takes the cursor along.
pub fn Viewport.pan(edit self, share: F64) {
  place = @cursor - @view.low
  @slide(share * @view.length())
  @cursor = (@view.low + place).clamp(@view.low, @view.high)
}

// Moves the cursor by this share of the view's length. At an edge, it pushes the view along.
pub fn Viewport.move_cursor(edit self, share: F64) {
  wanted = @cursor + share * @view.length()
  if wanted > @view.high { @slide(wanted - @view.high) }
  if wanted < @view.low { @slide(wanted - @view.low) }
  @cursor = wanted.clamp(@view.low, @view.high)
}

fn Viewport.slide(edit self, distance: F64) {
  @show(Range { low: @view.low + distance, high: @view.high + distance })
}
