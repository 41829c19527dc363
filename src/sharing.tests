import random
import ./desks { Desk, back_tab, large_screen, rough_in_band, three_alike, typed_in, up }
import ./fit { Fit }
import ./helpers {
  Grid, finish, fit_to, measure, mixed, on_flat_baseline, on_level, sample, scan, with_shared,
  wobble,
}
import ./model { Peak }
import ./readback { cell, figures, number, remarks, saved_peaks }
import ./saving
import ./spectrum { Range }

// Types the keys, and returns what the table has for each width.
fn Desk.widths(edit self, typed: Str) -> Text {
  lines = @press(typed).lines()
  top = lines.find_where(line => line.starts_with("peak ")) else panic("there's no table")
  lines[top + 1..].first_items(@state.work.draft.model.peaks.size)
    .map(line => copy line.split_text("  ").filter(part => not part.is_blank())[2].trim())
    .join(", ")
}

test "shared widths are typed, nudged, locked and undone as one, whatever the shapes" {
  var desk = Desk.new(sample())
  _ = desk.press(
    typed_in("g", 1400, 20, 7.0) + typed_in("l", 1500, 30, 8.0) + typed_in("m", 1600, 40, 9.0)
  )
  expect desk.widths("\t\tvj\tj") == "20.00 shared, 20.00 shared, 40.00"
  expect desk.state.work.draft.model.peaks.map(peak => peak.height()) == [7.0, 8.0, 9.0]
  expect desk.widths("\r25\r") == "25.00 shared, 25.00 shared, 40.00"
  expect desk.widths("u") == "20.00 shared, 20.00 shared, 40.00"
  expect desk.widths(up) == "22.00 shared, 22.00 shared, 40.00"

  expect desk.widths("u{back_tab}k") == "20 locked shared, 20 locked shared, 40.00"
  expect desk.refuses("j", "That value is locked.") and desk.refuses("\tj", "That value is locked.")
  expect desk.widths("\tj") == "20 locked shared, 20 locked shared, 20 locked shared"
  expect desk.widths("k") == "20.00 shared, 20.00 shared, 20.00 shared"
  expect desk.widths("\t\tvj") == "20.00, 20.00 shared, 20.00 shared"
  expect desk.widths("\r22\r") == "22.00, 20.00 shared, 20.00 shared"
  expect desk.widths("\tx") == "22.00, 20.00 shared"
  for typed in ["Vj", "vvj", "vj", "\tj"] { expect desk.refuses(typed, "Only a width or a mix") }
}

test "a peak that joins a shared width and mix keeps its locked area, and then its shape" {
  var desk = Desk.new(sample())
  before =
    desk.peak_after("{typed_in("m", 1400, 20, 7.0)}vk{typed_in("m", 1500, 40, 8.0)}Vjvvv\r0.2\rj")
  after = desk.peak_after("{back_tab}jvvj")
  expect after.width.number == 40.0 and after.mix.number == 0.2 and after.area() == before.area()
  expect desk.refuses("t", "while the mix is shared")
}

test "a fitted peak is judged by its new place once it takes a shared width, by j or by typing" {
  var desk = Desk.new(sample())
  (before, after) = each(("vj", "{back_tab}j"), ("vj{back_tab}j", "\t\r9\r"))
  _ = desk.press("{rough_in_band}{before}f")
  _ = desk.wait_for_fit()
  _ = desk.press(after)
  peaks = desk.state.work.draft.model.peaks
  expect peaks[1].origin() == peaks[1].place() and peaks[0].origin() != peaks[0].place()
}

test "a fit finds the shared width and mix, and they're equal after every step" {
  truth = on_flat_baseline([mixed(1, 40.0, 10.0, 8.0, 0.3), mixed(2, 52.0, 10.0, 5.0, 0.3)])
  start = on_flat_baseline([mixed(1, 38.0, 7.0, 5.0, 0.5), mixed(2, 55.0, 7.0, 5.0, 0.5)])
  measured = measure(truth, 0.0)
  var running = Fit.new(measured, measured.extent, with_shared(start, true, true))
  while running.step() is none {
    (first, second) = (running.model.peaks[0], running.model.peaks[1])
    expect first.width == second.width and first.mix == second.mix
  }

  peak = running.model.peaks[1]
  expect running.step() == :settled and peak.width.is_shared and peak.mix.is_shared
  expect peak.width.number.is_near(10.0, 1e-9) and peak.mix.number.is_near(0.3, 1e-9)
}

test "a peak outside the range is left as it is, whatever it shares" {
  peaks = [mixed(1, 44.0, 6.0, 5.0, 1e-13), mixed(2, 90.0, 6.0, 3.0, 1e-13)]
  start = with_shared(on_flat_baseline(peaks), each(false, true), each(false, true))
  measured = measure(on_flat_baseline([Peak.new(1, :gaussian, 40.0, 10.0, 8.0)]), 0.1)
  var running = Fit.new(measured, Range { low: 0.0, high: 70.0 }, start)
  expect finish(edit running) == :settled and running.model.peaks[1] == start.peaks[1]
}

test "three lines that are alike are pinned down by sharing their mixes, and then their widths"
    with saving {
  var desk = three_alike()
  expect desk.fit_and_save("vvj{back_tab}j{back_tab}j") == "settled"
  expect figures("mix", 3).all(text => text == "0.399 ±0.010")
  expect figures("area", 0) == ["2281 ±29", "3799 ±67", "1521 ±31"]

  expect desk.fit_and_save("vvj\tj\tj") == "settled"
  expect figures("width", 2)[0] == "30.00 ±0.07" and figures("mix", 3)[0] == "0.400 ±0.008"
  expect figures("area", 0) == ["2280 ±7", "3800 ±12", "1520 ±6"]
  rows = saved_peaks()
  for row in rows {
    expect cell(row, "shared") == "width mix"
    expect ["width", "width_error", "mix", "mix_error"].all(
      name => cell(row, name) == cell(rows[0], name)
    )
  }
}

test "a peak outside the range holds a shared width, without locking it" with saving {
  var desk = Desk.new(
    scan(
      [Peak.new(1, :gaussian, 1350.0, 20.0, 50.0), Peak.new(2, :gaussian, 1600.0, 20.0, 100.0)],
      1300.0,
    ),
    large_screen,
  )
  _ = desk.press("g\r1350\rv\r20.2\rjv\r40\rg\r1600\rv\r20.2\rjv\r90\r")
  outside = desk.state.work.draft.model.peaks[0]
  expect desk.fit_and_save("[") == "settled"
  expect remarks() == "The shared width was held by a peak outside the range."
  expect saved_peaks().all(row => cell(row, "width") == "20.2" and cell(row, "locked") == "")
  expect desk.state.work.draft.model.peaks[0] == outside and figures("area", 1)[1] == "2141.3 ±3.2"

  expect desk.fit_and_save("r") == "settled" and remarks() == ""
  expect figures("width", 3) == ["20.000 ±0.034", "20.000 ±0.034"]
  expect figures("area", 1) == ["1064.3 ±3.3", "2128.9 ±3.6"]
}

test "a shared width counts once toward the points to spare" with saving {
  truth = on_level(10.0, [
    Peak.new(1, :gaussian, 3.0, 2.0, 100.0),
    Peak.new(2, :gaussian, 8.0, 2.0, 60.0),
  ])
  var desk =
    Desk.new(Grid { count: 12 }.read_off(truth, (x, y) => y + 0.1 * wobble(x)), large_screen)
  expect desk.fit_and_save(typed_in("g", 3, 2, 90.0) + typed_in("g", 8, 2, 50.0)) == "settled"
  expect remarks() == "Only 4 points to spare, too few to give errors."
  expect desk.fit_and_save("Vj{back_tab}j") == "settled"
    and desk.state.work.draft.report?.is_clean() == true

  // The best width is all but halfway between two figures of four places, so either will do.
  expect number(cell(saved_peaks()[0], "width")).is_near(2.0006, 0.0001)
  expect figures("width", 4)[0].ends_with(" ±0.0013")
  expect figures("area", 2) == ["212.64 ±0.18", "128.09 ±0.15"]
}

test "for three lines that are alike, two errors cover the true area 95 times in 100" {
  set_time_limit(120s)
  (widths, mixes) = (each(false, true), each(false, true))
  var rng = random.new(1), given = 0, covered = 0
  for _ in 0..60 {
    var peaks = List<Peak>(), center = 38.0
    mix = rng.float()
    for number in 1..=3 {
      peaks.push(helpers.mixed(number, center, 8.0, 4.0 + 6.0 * rng.float(), mix))
      center += 8.0 + 4.0 * rng.float()
    }

    guesses =
      peaks.map(peak => Peak.new(peak.number, :mixed, peak.center.number + rng.normal(), 6.0, 6.0))
    measured = measure(on_flat_baseline(peaks), 0.02, u64(rng.below(1_000_000)))
    found = fit_to(measured, with_shared(on_flat_baseline(guesses), widths, mixes)).report()
    for index, peak in found.model.peaks {
      errors = found.errors(index) else continue
      given += 1
      if peak.area().is_near(peaks[index].area(), 2.0 * errors.area) { covered += 1 }
    }
  }

  expect given == 180 and 162 <= covered < 180
}
