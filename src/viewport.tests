import random
import server/scenarios
import ./desks { typed_in }
import ./helpers { sample, scan }
import ./main { on_machine, open_spectrum, press, saved_area, saved_row, screen }
import ./model { Peak }
import ./spectrum { Point }

test "zooming keeps the cursor where it is on the screen" {
  var window = Viewport.new(sample())
  window.move_cursor(-0.25)
  window.zoom(0.5)
  expect window.cursor == 1250.0 and window.view == Range { low: 1125.0, high: 1625.0 }
  window.zoom(4.0)
  expect window.view == Range { low: 1000.0, high: 2000.0 }
}

test "zooming in stops at a few measurements" {
  var window = Viewport.new(sample())
  for _ in 0..100 { window.zoom(0.5) }
  expect window.view == Range { low: 1499.0, high: 1501.0 }
}

test "panning takes the cursor along, and stops at the end" {
  var window = Viewport.new(sample())
  window.zoom(0.5)
  window.pan(0.25)
  expect window.cursor == 1625.0 and window.view.low == 1375.0
  window.pan(3.0)
  expect window.cursor == 1750.0 and window.view == Range { low: 1500.0, high: 2000.0 }
}

test "the cursor pushes the view, and can reach the last measurement" {
  var window = Viewport.new(sample())
  window.zoom(0.5)
  window.move_cursor(0.75)
  expect window.cursor == 1875.0 and window.view.high == 1875.0
  window.move_cursor(1.0)
  expect window.cursor == 2000.0
}

type Move = zoom_in | zoom_out | pan(i8) | cursor(i8)

test "the cursor stays in the view, and the view in the spectrum" (moves: List<Move>, which: u8) {
  texts = ["0.1 0\n0.2 0\n0.21 0\n7.7 0", "1 0\n1.0000000000000002 0", "-1e100 0\n0 0\n1e-300 0"]
  measured = spectrum.parse(texts[which % 3])
  var window = Viewport.new(measured)
  for move in moves {
    match move {
      :zoom_in => window.zoom(0.001)
      :zoom_out => window.zoom(2.0)
      :pan(amount) => window.pan(F64(amount) / 50.0)
      :cursor(amount) => window.move_cursor(F64(amount) / 50.0)
    }

    expect window.view.has(window.cursor) and window.view.length() > 0.0
    expect measured.extent.has(window.view.low) and measured.extent.has(window.view.high)
  }
}

// 401 points whose ends are numbers that F64 has to round. `extra` is one more, that far past the
// first.
fn with_random_ends(edit rng: random.Rng, offset: F64 = 0.0, extra: F64 = 0.0) -> Spectrum {
  first = offset + F64(rng.below(200_000) - 100_000) / 100.0
  step = F64(1 + rng.below(100_000)) / 10_000.0
  xs = List.filled_by(401, at => first + step * F64(at)) + [first + extra]
  Spectrum.new(xs.map(x => Point { x, y: 0.0 }))
}

// The plot's width on a screen of 80.
const columns = 73.0

// Where the view and the cursor should be, in columns of the full view. Moves only halve, double
// and add these, so there's no rounding.
data Ideal { low: F64 = 0.0, length: F64 = columns, cursor: F64 = columns / 2.0 }

fn Ideal.put(edit self, low: F64, length: F64) {
  @length = min(length, columns)
  @low = low.clamp(0.0, columns - @length)
}

fn move_both(edit rng: random.Rng, edit window: Viewport, edit ideal: Ideal) {
  sign = if rng.below(2) == 0 { -1.0 } else { 1.0 }
  match rng.below(4) {
    // This stops short of the limit to zooming in.
    0 | 1 => {
      factor = if sign < 0.0 and ideal.length > columns / 64.0 { 0.5 } else { 2.0 }
      window.zoom(factor)
      ideal.put(ideal.cursor - (ideal.cursor - ideal.low) * factor, ideal.length * factor)
    }
    2 => for _ in 0..=rng.below(8) {
      window.pan(sign / 4.0)
      place = ideal.cursor - ideal.low
      ideal.put(ideal.low + sign * ideal.length / 4.0, ideal.length)
      ideal.cursor = ideal.low + place
    }
    else => {
      steps = sign * [1.0, 8.0, columns][rng.below(3)]
      window.move_cursor(steps / columns)
      ideal.cursor = (ideal.cursor + steps * (ideal.length / columns)).clamp(0.0, columns)
      ideal.put(ideal.low.clamp(ideal.cursor - ideal.length, ideal.cursor), ideal.length)
    }
  }
}

test "the view and the cursor are exactly at an end whenever they would be but for rounding" {
  var rng = random.new(each(0..300)), ideal = Ideal {}
  measured = with_random_ends(edit rng)
  extent = measured.extent
  var window = Viewport.new(measured)
  for _ in 0..40 {
    move_both(edit rng, edit window, edit ideal)
    for (x, column) in [
      (window.view.low, ideal.low),
      (window.view.high, ideal.low + ideal.length),
      (window.cursor, ideal.cursor),
    ] {
      expect (x == extent.low) == (column == 0.0) and (x == extent.high) == (column == columns)
      expect ((x - extent.low) / extent.length() * columns).is_near(column, 1e-6)
    }
  }
}

test "from any depth and any place, as many steps out as in give a full view, which doesn't pan" {
  var rng = random.new(each(0..50))
  measured = with_random_ends(edit rng, each(0.0, -1e6, 1e9, 1e12), each(0.0, 1e-11))
  var window = Viewport.new(measured)
  depth = rng.below(45)
  for _ in 0..depth {
    window.zoom(0.5)
    for _ in 0..rng.below(30) {
      window.pan(F64(rng.below(3) - 1) / 4.0)
      window.move_cursor(F64(rng.below(17) - 8) / columns)
    }
  }

  // As r, 0 and z would.
  if rng.below(2) == 0 {
    range = window.view
    window.show(measured.extent)
    window.show(range)
  }

  for _ in 0..depth { window.zoom(2.0) }
  expect window.view == measured.extent

  before = copy window
  for share in [0.25, -0.25] {
    window.pan(share)
    expect window == before
  }
}

test "zooming in with the cursor at an end keeps that end in view" {
  var rng = random.new(each(0..50))
  measured = with_random_ends(edit rng, each(0.0, -1e6, 1e9, 1e12), each(0.0, 1e-11))
  (push, end) = each((-1.0, measured.extent.low), (1.0, measured.extent.high))
  var window = Viewport.new(measured)
  window.move_cursor(push)
  for _ in 0..45 {
    window.zoom(0.5)
    expect window.cursor == end and window.view.has(end)
  }
}

test "zooming to a range shows exactly its points" {
  var rng = random.new(each(0..200))
  measured = with_random_ends(edit rng)
  (first, last) = (each(0, 1, 150), each(250, 400, 401))
  range = Range { low: measured.points[first].x, high: measured.points[last].x }
  var window = Viewport.new(measured)
  window.show(range)
  expect window.view == range
}

test "panning a full view, and then r, keep a settled fit of every point" with scenarios {
  on_machine(() => {
    program = open_spectrum(scan([Peak.new(1, :gaussian, 300.3, 20.0, 50.0)], 100.3))
    press(program, "{typed_in("g", 300, 20, 40.0)}f", "Settled")
    press(program, ">rSout\r", "Saved in out")
    expect screen(program).contains("Settled")
    expect saved_row("out", "settled")[1..4] == ["100.3", "500.3", "401"]
    expect saved_area("out", "1") == "1064.4 ±3.6"
  })
}
