import server/scenarios { run_command, write_file }
import ./main { on_machine }

const two_points = [Point { x: 1.0, y: -2.5 }, Point { x: 30.0, y: 4.0 }]

test "columns may be separated by spaces, tabs, commas or semicolons" {
  between = each(" ", "\t", ",", ";", " ,  ")
  ending = each("\n", "\r\n")
  expect parse("1{between}-2.5{ending}  3e1{between}+4{ending}").points == two_points
}

test "headings, comments and blank lines are passed over" {
  found = parse("Sample 7\nshift,counts\n# dry\n1 -2.5\n\n# again\n30 4")
  expect found.points == two_points and found.heading_lines == 2
}

test "a byte-order mark doesn't cost the first measurement" {
  expect parse("\u{feff}1 -2.5\n30 4").points == two_points
}

test "measurements are put in order, and repeats are kept" {
  found = parse("3 1\n1 2\n3 0\n2 5")
  expect found.points.map(point => point.y) == [2.0, 5.0, 1.0, 0.0]
  expect found.extent == Range { low: 1.0, high: 3.0 }
}

test "a damaged line is refused by its number" {
  line = each("2", "2 3 4", "2 nan", "inf 2", "two 3", "2,5;3,5", "2 1e999")
  expect parse("1 1\n{line}\n3 1") fails :not_two_numbers(2)
}

test "a typeset minus sign is a minus, and doesn't make a heading of a measurement" {
  (heading, count) = each(("", 0), ("−log(c) y\n–––––\n", 2))
  found = parse("{heading}\u{2212}2 1\n\u{2013}1 \u{2212}5\n1e\u{2212}3 2\n1 3")
  expect found.heading_lines == count
  expect found.points.map(point => (point.x, point.y))
    == [(-2.0, 1.0), (-1.0, -5.0), (0.001, 2.0), (1.0, 3.0)]
}

test "separators at a line's ends, and spaces beside a comma, aren't empty columns" {
  found = parse("1, 5\n2 ,6\n,3,7\n4;8;\n,,\n5,9,,")
  expect found.points.map(point => "{point.x} {point.y}") == ["1 5", "2 6", "3 7", "4 8", "5 9"]
}

test "a line whose y is empty is refused by its number" with scenarios {
  on_machine(() => {
    for line in ["2,,500", "2; ;500", "2,;500"] {
      write_file("s.txt", "x,a,b\n1,10,\n{line}\n3,12,\n")
      outcome = run_command("s.txt")
      expect outcome.exit_code == 1 and outcome.stderr.contains("line 3 isn't two numbers")
    }
  })
}

expect parse("1 2 3\n4 5 6") fails :not_two_numbers(1)
expect parse("1 1\n2 -1e101") fails :too_large(2)

expect parse(
  "0 5e-324\n5e-324 0\n1e-323 0\n2e-323 5e-324\n3e-323 0\n4e-323 0\n5e-323 0"
) fails :too_short

test "there have to be two positions" {
  expect parse(each("", "x y", "1 2", "1 2\n1 3")) fails :too_few
}

test "a range includes both of its ends" {
  found = parse("1 1\n2 2\n3 3\n4 4").within(Range { low: 2.0, high: 3.0 })
  expect found.map(point => point.x) == [2.0, 3.0]
}

test "numbers are read back exactly" (ys: List<i32>) {
  var text = "-2 0\n-1 0\n"
  for x, y in ys { text.add("{x} {F64(y) / 7.0}\n") }
  expect parse(text).points[2..].map(point => point.y) == ys.map(y => F64(y) / 7.0)
}

const minus_signs = ["-", "\u{2212}", "\u{2013}"]

test "any minus sign may stand in any place of any line, and its number is read exactly" {
  [a, b, c, d] = List.filled_by(4, _ => minus_signs[each(0..3)]) else panic("there are four")
  line = "{a}2.5e{b}1,{c}.4E{d}2"
  found = parse(each("{line}\n9 9", "9 9\n{line}"))
  expect found.points == [Point { x: -0.25, y: -0.004 }, Point { x: 9.0, y: 9.0 }]
}

const gaps = ["", " ", "\t", ",", ";"]

test "whatever is around them, two numbers are a point just if they're in neighboring columns" {
  between = [gaps[each(1..5)], gaps[each(0..5)], gaps[each(0..5)]]
  (before, after) = each(("", ""), (",;", " "), ("\t", ", ,"))
  line = "{before}1{between.join("")}-2.5{after}"
  (text, number) = each(("{line}\n30 4", 1), ("30 4\n{line}", 2))
  if between.count(gap => not gap.is_blank()) <= 1 {
    expect parse(text).points == two_points
  } else {
    expect parse(text) fails :not_two_numbers(number)
  }
}

test "any text is either read or refused" (text: Text) {
  found = parse("0 0\n1 1\n{text}") catch _ { return }
  expect found.extent.low < found.extent.high
}
