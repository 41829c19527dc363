// When q asks first.
import io
import server/scenarios
import ./desks { Desk, escape, small_screen, two_peaks }
import ./helpers { lone_line, sample }
import ./main { on_machine, open_band, press, saved }
import ./readback { Table, cell }
import ./saving

test "quitting asks first if peaks would be lost" {
  var desk = Desk.new(sample())
  expect desk.press("gq").contains("haven't been saved")
    and not desk.press("n").contains("haven't been saved")
  expect not desk.session.has_quit()
  _ = desk.press(each("qy", "uq"))
  expect desk.session.has_quit()
}

test "Esc closes the question about quitting, and the program runs on" {
  var desk = Desk.new(lone_line(), small_screen)
  before = desk.press("g==r")
  expect desk.press("q").contains("Quit anyway?")
  expect desk.press(escape) == before and not desk.session.has_quit()
}

test "quitting asks first if the file lacks the verdict, even though no value has changed"
    with scenarios {
  on_machine(() => {
    program = open_band()
    press(program, "gf", "Settled")
    press(program, "ks", "Saved in")
    press(program, "f", "Settled after 0 steps")
    expect saved().contains("\nnot_fitted,")
    press(program, "q", "haven't been saved")
  })
}

// A file's status, and its tables after the summary, whose count of steps doesn't matter.
fn findings(text: Str) -> (Text, Text) {
  (cell(Table.summary.rows_in(text)[0], "status"), text.cut_text("\n\n").1 else "")
}

test "whatever came before and after a save, q asks unless the file has all that's on the screen"
    with saving {
  // The tests of saving try the same code on damaged input.
  run_as_written()
  set_time_limit(120s)
  choices: List<Text> = [
    "",
    "f",
    "f{desks.escape}",
    "k",
    "kk",
    "kf",
    "kkf",
    "u",
    "t",
    "]",
    "+",
    "vj",
  ]
  var desk = two_peaks()
  _ = desk.press("f")
  _ = desk.wait_for_fit()
  _ = desk.press(choices[each(0..choices.size)])
  _ = desk.wait_for_fit()
  _ = desk.save_and_compare()
  in_file = findings(io.read_text("results.csv"))

  _ = desk.press(choices[each(0..choices.size)])
  _ = desk.wait_for_fit()
  on_screen = findings(desk.text_to_save())
  _ = desk.press("q")
  expect desk.session.has_quit() == (in_file == on_screen)
}
