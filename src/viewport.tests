import ./helpers { sample }
import ./spectrum

test "zooming keeps the cursor where it is on the screen" {
  var window = Viewport.new(sample())
  window.move_cursor(-0.25)
  window.zoom(0.5)
  expect window.cursor == 1250.0 and window.view == Range { low: 1125.0, high: 1625.0 }
  window.zoom(4.0)
  expect window.view == Range { low: 1000.0, high: 2000.0 }
}

test "zooming in stops at a few measurements" {
  var window = Viewport.new(sample())
  for _ in 0..100 { window.zoom(0.5) }
  expect window.view == Range { low: 1499.0, high: 1501.0 }
}

test "panning takes the cursor along, and stops at the end" {
  var window = Viewport.new(sample())
  window.zoom(0.5)
  window.pan(0.25)
  expect window.cursor == 1625.0 and window.view.low == 1375.0
  window.pan(3.0)
  expect window.cursor == 1750.0 and window.view == Range { low: 1500.0, high: 2000.0 }
}

test "the cursor pushes the view, and can reach the last measurement" {
  var window = Viewport.new(sample())
  window.zoom(0.5)
  window.move_cursor(0.75)
  expect window.cursor == 1875.0 and window.view.high == 1875.0
  window.move_cursor(1.0)
  expect window.cursor == 2000.0
}

type Move = zoom_in | zoom_out | pan(i8) | cursor(i8)

test "the cursor stays in the view, and the view in the spectrum" (moves: List<Move>, which: u8) {
  texts = ["0.1 0\n0.2 0\n0.21 0\n7.7 0", "1 0\n1.0000000000000002 0", "-1e100 0\n0 0\n1e-300 0"]
  measured = spectrum.parse(texts[which % 3])
  var window = Viewport.new(measured)
  for move in moves {
    match move {
      :zoom_in => window.zoom(0.001)
      :zoom_out => window.zoom(2.0)
      :pan(amount) => window.pan(F64(amount) / 50.0)
      :cursor(amount) => window.move_cursor(F64(amount) / 50.0)
    }

    expect window.view.has(window.cursor) and window.view.length() > 0.0
    expect measured.extent.has(window.view.low) and measured.extent.has(window.view.high)
  }
}
