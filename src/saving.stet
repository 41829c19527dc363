// Writes the results to a file when the user asks.
import io
import ./app { App }
import ./export

pub data Files { spectrum: Path, results: Path }

type IsTheSpectrum {}

// Carries out the save that a key asked for, if there is one. A failure is shown, and loses no
// work.
pub fn serve(edit state: App, files: Files) {
  // What's written is made from the draft that's on the screen.
  claim identical(state.work, old state.work)
  claim before write(chosen, text, _) {
    identical(chosen, files)
      and text == export.to_csv((old state).work.spectrum.value, (old state).work.draft)
  }

  // The work counts as saved only once it has been written.
  claim identical(state.saved, old state.saved) or write returned _

  request = state.save_request.take() else return
  text = export.to_csv(state.work.spectrum.value, state.work.draft)
  write(files, text, may_replace: request is :replace) catch e {
    match e {
      IsTheSpectrum(_) =>
        state.notice = "Not saved: {files.results.display()} is the spectrum itself."
      io.Error(problem) if problem.reason is :exists =>
        state.question = :replace(files.results.display())
      io.Error(problem) => state.notice = "Not saved: {problem}"
    }

    return
  }

  state.saved = Frozen.of(state.work.draft)
  state.notice = "Saved in {files.results.display()}"
}

fn write(files: Files, text: Str, may_replace: Bool) {
  claim before io.save(path, _) { last io.is_same_file(path, files.spectrum) returned false }
  claim if not may_replace { io.save never called }
  claim never uses files except [io.is_same_file, io.save, io.save_new]

  if io.is_same_file(files.results, files.spectrum) { fail IsTheSpectrum {} }
  if may_replace { io.save(files.results, text) } else { io.save_new(files.results, text) }
}
