import ./helpers { lumpy_band, rough_band, sample }
import ./model { Baseline, Peak }
import ./spectrum { Range }
import ./work { Work }

test "values that weren't fitted are saved as such, with the curve over the range" {
  var work = Work.new(spectrum.parse("0 9\n1 4\n2 7.5\n3 4"))
  work.set_range(Range { low: 1.0, high: 2.0 })
  var rough = Model {
    baseline: Baseline.straight(2.0, 1.5, 0.5),
    peaks: [Peak.new(3, :lorentzian, 2.0, 2.0, 4.0)],
  }

  rough.peaks[0].width.is_locked = true
  work.set_model(rough)
  expect to_csv(work.spectrum.value, work.draft).lines() == [
    "status,from,to,points,rms_residual,message",
    "not_fitted,1,2,2,{rough.misfit(work.spectrum.points[1..3])},Not fitted.",
    "",
    "peak,shape,center,center_error,width,width_error,height,height_error,area,area_error,locked,in_range,mix,mix_error,shared",
    "3,lorentzian,2,,2,,4,,12.566370614359172,,width,true,,,",
    "",
    "baseline_at,level,slope,bend,locked",
    "2,1.5,0.5,0,bend",
    "",
    "x,measured,fit,residual,baseline,peak_3",
    "1,4,3,1,1,2",
    "2,7.5,5.5,2,1.5,4",
  ]
}

test "a fit is saved with its verdict, and its values read back exactly" {
  var work = Work.new(sample())
  work.set_range(lumpy_band)
  work.set_model(rough_band())
  work.start_fit()
  while work.running is not none { work.advance() }

  tables = to_csv(sample(), work.draft).split_text("\n\n").map(text => csv.rows(text, ','))
  expect tables[0][1][0] == "settled" and tables[3].size == 1 + 661
  for index, peak in work.draft.model.peaks {
    errors = work.draft.report?.errors(index) else panic("it settled")
    saved = tables[1][index + 1][2..10].filter_map(cell => cell.to_float())
    expect saved[..4] == [peak.center.number, errors.center, peak.width.number, errors.width]
    expect saved[4..] == [peak.height(), errors.height, peak.area(), errors.area]
  }
}
