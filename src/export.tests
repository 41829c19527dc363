// What's saved is what's seen.
import server/scenarios { start_command, wait, write_file }
import ./desks { Desk, any_keys, awkward_spectra, large_screen, small_screen, two_peaks }
import ./helpers { arch, lumpy_band, rough_band, sample }
import ./main { on_machine, open_band, press, saved, screen }
import ./model { Baseline, Peak }
import ./readback { Table, cell }
import ./saving
import ./spectrum { Range }
import ./work { Work }

test "values that weren't fitted are saved as such, with the curve over the range" {
  var work = Work.new(spectrum.parse("0 9\n1 4\n2 7.5\n3 4"))
  work.set_range(Range { low: 1.0, high: 2.0 })
  var rough = Model {
    baseline: Baseline.straight(2.0, 1.5, 0.5),
    peaks: [Peak.new(3, :lorentzian, 2.0, 2.0, 4.0)],
  }

  rough.peaks[0].width.is_locked = true
  work.set_model(rough)
  expect to_csv(work.spectrum.value, work.draft).lines() == [
    "status,from,to,points,rms_residual,message",
    "not_fitted,1,2,2,{rough.misfit(work.spectrum.points[1..3])},Not fitted.",
    "",
    "peak,shape,center,center_error,width,width_error,height,height_error,area,area_error,locked,in_range,mix,mix_error,shared",
    "3,lorentzian,2,,2,,4,,12.566370614359172,,width,true,,,",
    "",
    "baseline_at,level,slope,bend,locked",
    "2,1.5,0.5,0,bend",
    "",
    "x,measured,fit,residual,baseline,peak_3",
    "1,4,3,1,1,2",
    "2,7.5,5.5,2,1.5,4",
  ]
}

test "a fit is saved with its verdict, and its values read back exactly" {
  var work = Work.new(sample())
  work.set_range(lumpy_band)
  work.set_model(rough_band())
  work.start_fit()
  while work.running is not none { work.advance() }

  tables = to_csv(sample(), work.draft).split_text("\n\n").map(text => csv.rows(text, ','))
  expect tables[0][1][0] == "settled" and tables[3].size == 1 + 661
  for index, peak in work.draft.model.peaks {
    errors = work.draft.report?.errors(index) else panic("it settled")
    saved = tables[1][index + 1][2..10].filter_map(cell => cell.to_float())
    expect saved[..4] == [peak.center.number, errors.center, peak.width.number, errors.width]
    expect saved[4..] == [peak.height(), errors.height, peak.area(), errors.area]
  }
}

type Pause = none_at_all | one_step | whole_fit
data Press { choice: u8, pause: Pause, then_fits: Bool }

test "whatever the keys, the file has the screen's values, errors and verdict" (
  which: u8,
  presses: List<Press>,
) with saving {
  set_time_limit(120s)
  var desk = if awkward_spectra.get(which % 10) is some(text) {
    Desk.new(spectrum.parse(text), large_screen)
  } else {
    two_peaks()
  }

  for press in presses.first_items(6) {
    _ = desk.press(any_keys[press.choice % any_keys.size])
    if press.then_fits { _ = desk.press("f") }
    match press.pause {
      :none_at_all => {}
      :one_step => _ = desk.tick()
      :whole_fit => _ = desk.wait_for_fit()
    }

    _ = desk.save_and_compare()
  }
}

test "each verdict that comes of ordinary keys is saved as it's shown" with saving {
  (keys, status) = each(
    ("", "not_fitted"),
    ("fs", "stopped"),
    ("f", "settled"),
    ("vvvkf", "settled"),
    (",,,,]f", "settled"),
    ("lf", "inseparable"),
    (",,,,,,,,,,,,,gf", "undetermined"),
  )

  var desk = two_peaks()
  _ = desk.press(keys)
  _ = desk.wait_for_fit()
  expect desk.save_and_compare() == status
}

test "a range with no measurements in it is saved as it's shown" with saving {
  var desk = Desk.new(spectrum.parse("0 5\n1 5\n100 5"), large_screen)
  expect desk.press("++rg").contains("0 points") and desk.save_and_compare() == "not_fitted"
}

test "a fit that really stalls says so on any screen and in the file, and gives no errors"
    with saving {
  (text, keys, reason) = each(
    (arch(), "lf", "it's barely improving, and hasn't settled."),
    // A peak that's this much too tall makes the squares overflow.
    (
      "0 0\n1 0\n2 0\n3 0\n4 1e-200\n5 0\n6 0\n7 0",
      "gvv\r1\rf",
      "no step helps, yet it hasn't settled.",
    ),
  )

  var desk = Desk.new(spectrum.parse(text), large_screen)
  _ = desk.press(keys)
  screen = desk.wait_for_fit()
  expect not screen.contains("Settled") and not screen.contains("±")
  expect desk.save_and_compare() == "stalled"

  message = cell(Table.summary.saved()[0], "message")
  expect message.starts_with("Stalled after") and message.contains(reason)
  for size in [small_screen, (40, 18)] {
    desk.session.resize(size)
    expect desk.press("0").lines().map(line => line.trim()).join(" ").contains(message)
  }
}

test "a fit that stalls is saved as stalled" with scenarios {
  on_machine(() => {
    write_file("arch.txt", arch())
    program = start_command("arch.txt", has_terminal: true)
    press(program, "", "21 points")
    program.type_text("lf")
    wait(1m)
    expect screen(program).contains("Stalled after")
    press(program, "s", "Saved in")
    expect saved("arch.txt.fit.csv").contains("\nstalled,0,20,21,")
  })
}

test "saving during a fit stops it, and the file says so" with scenarios {
  on_machine(() => {
    press(open_band("band.txt --out mine.csv"), "gfs", "Saved in")
    expect saved("mine.csv").contains("\nstopped,")
  })
}
