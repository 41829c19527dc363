fn picture(dots: Dots) -> List<Text> {
  var frame = Frame.new((dots.columns, dots.rows))
  dots.draw(edit frame, 0, 0)
  frame.text().lines().map(line => copy line.trim_end())
}

test "a line climbs from the bottom left, and what's off the edge is left out" {
  var dots = Dots.new(4, 2)
  dots.line((-3, -3), (20, 20), Style {})
  expect picture(dots) == ["  ⡠⠊", "⡠⠊"]
}

test "a later dot doesn't erase an earlier one" {
  var dots = Dots.new(1, 1)
  dots.stroke(0, Stroke { low: 0, high: 3 }, Style {})
  dots.set(1, 0, Style { color: :red })
  expect picture(dots) == ["⣇"]
}

test "the ends of an axis are its first and last dots" {
  axis = Axis { range: Range { low: 10.0, high: 20.0 }, dots: 5 }
  expect [10.0, 11.9, 12.0, 20.0, 99.0, -99.0].map(x => axis.dot(x)) == [0, 0, 1, 4, 4, 0]
}

test "one point in ten thousand is drawn at its full height" {
  spike = each(0, 4321, 9999)
  points = List.filled_by(10_000, x => Point { x: F64(x), y: if x == spike { 1.0 } else { 0.0 } })
  var dots = Dots.new(3, 2)
  across = Axis { range: Range { low: 0.0, high: 9999.0 }, dots: 6 }
  dots.plot(points, across, Axis { range: Range { low: 0.0, high: 1.0 }, dots: 8 }, Style {})
  expect picture(dots) == match spike {
    0 => ["⡇", "⣇⣀⣀"]
    4321 => [" ⡇", "⣀⣇⣀"]
    else => ["  ⢸", "⣀⣀⣸"]
  }
}
