// Writes the results to a file when the user asks.
import file_changes { Snapshot }
import io
import system
import ./app { App, Clash, Request, Save }
import ./export

// `opened` is what the spectrum's file held when the run began.
pub data Files { spectrum: Path, opened: Frozen<List<u8>>, results: Path }

type Refusal = is_the_spectrum | holds_the_spectrum

// The user may type any name at all, as on the command line.
fn Files.under(self, name: Text?) -> Files {
  claim identical(result.spectrum, @spectrum) and identical(result.opened, @opened)
  claim identical(
    result.results,
    if name is some(typed) { system.any_path(typed) } else { @results },
  )

  Files { ..self, results: if name is some(typed) { system.any_path(typed) } else { @results } }
}

// Carries out the save that a key asked for, if there is one. A failure is shown, and loses no
// work.
pub fn serve(edit state: App, files: Files) {
  // What's written is made from the draft that's on the screen.
  claim identical(state.work, old state.work)
  claim before write(chosen, text, _, _) {
    identical(chosen, files.under((old state).save_request?.name))
      and text == export.to_csv((old state).work.spectrum.value, (old state).work.draft)
  }

  // Unless the user has agreed, only this run's last save is replaced, and only if no peak's errors
  // are lost with it.
  claim before write(_, _, may_replace_any, expected) {
    may_replace_any == ((old state).save_request?.consent == :any_file)
      and if expected is some(file) {
        (old state).saved is some(last)
          and file.bytes == last.file.bytes
          and ((old state).save_request?.consent == :own_save
            or (old state).peaks_left_behind().is_empty())
      }
  }

  // A file under another name is never taken for the last save just because of its bytes.
  claim before write(chosen, _, _, expected) {
    if expected is not none and (old state).save_request?.name != (old state).saved?.name {
      io.is_same_file(chosen.results, files.under((old state).saved?.name).results) returned true
    }
  }

  claim write.calls.size <= 1

  // The work counts as saved only once it has been written, and that's what is remembered.
  claim identical(state.saved, old state.saved) or any write(_, text, _, _) returned _ {
    state.saved is some(last) and last.file.bytes == text.bytes
  }

  // The name changes just when something has been written under it.
  claim state.saved?.name
    == if write returned _ { (old state).save_request?.name } else { (old state).saved?.name }

  Request { name, consent } = state.save_request.take() else return
  chosen = files.under(name)
  file = chosen.results.display()
  text = export.to_csv(state.work.spectrum.value, state.work.draft)
  last_path = files.under(state.saved?.name).results
  state.is_save_intact = state.saved is some(last) and is_unchanged(last_path, last.file)

  // Equal bytes don't make another file the last save, but another spelling of its name does.
  is_last_save = state.saved is some(last)
    and (name == last.name or (io.is_same_file(chosen.results, last_path) catch _ { false }))
  is_spare = is_last_save
    and state.is_save_intact
    and (consent is :own_save or state.peaks_left_behind().is_empty())
  write(
    chosen,
    text,
    consent is :any_file,
    if is_spare { state.saved?.file } else { none },
  ) catch e {
    match e {
      Refusal(:is_the_spectrum) => state.notice = "Not saved: {file} is the spectrum itself."
      Refusal(:holds_the_spectrum) =>
        state.notice = "Not saved: {file} holds the spectrum that you opened."
      io.Error(_) if name is not none and is_folder(chosen.results) =>
        state.notice = "Not saved: {file} is a folder."
      io.Error(problem) if problem.reason is :exists | :changed => {
        if problem.reason is :changed { state.is_save_intact = false }
        state.question = :replace(Clash { name, file, is_last_save })
      }
      io.Error(problem) => state.notice = "Not saved: {problem}"
    }

    return
  }

  state.saved =
    Frozen.of(Save { name, draft: state.work.draft, file: Snapshot { bytes: text.into_bytes() } })
  state.is_save_intact = true
  state.notice = "Saved in {file}"
}

fn is_folder(path: Path) -> Bool {
  (io.stat(path)?.kind == :folder) catch _ { false }
}

// The kind and the size come first, so that a pipe or a device is never read.
fn has_bytes(path: Path, bytes: [u8]) -> Bool {
  found = io.stat(path) else return false
  found.kind is :file and found.size == bytes.size and io.read(path) == bytes
}

// A file that can't be read isn't known to be unchanged.
fn is_unchanged(path: Path, was: Snapshot) -> Bool {
  was.bytes is some(bytes) and (has_bytes(path, bytes) catch _ { false })
}

// Whether the latest look at this path found anything but a file with these bytes.
spec fn was_seen_without(path: Path, bytes: [u8]) -> Bool {
  (last io.stat(path) returned found and (found?.kind != :file or found?.size != bytes.size))
    or (last io.read(path, _) returned contents and contents != bytes)
}

// `expected` has the contents of a file that may be replaced without the user's leave.
fn write(files: Files, text: Str, may_replace_any: Bool, expected: read Snapshot?) {
  claim before io.save(path, _) { last io.is_same_file(path, files.spectrum) returned false }
  claim before Snapshot.replace_if_unchanged(file, path, _, _) {
    last io.is_same_file(path, files.spectrum) returned false
      and expected is some(given)
      and file.bytes == given.bytes
  }

  // Whatever its name, no file is replaced that holds the spectrum as it was opened.
  claim before io.save(path, _) { was_seen_without(path, files.opened.value) }
  claim before Snapshot.replace_if_unchanged(_, path, _, _) {
    was_seen_without(path, files.opened.value)
  }

  // It writes just that text, and under no other name.
  claim before io.save(path, bytes) { identical(path, files.results) and bytes == text.bytes }
  claim before io.save_new(path, bytes) { identical(path, files.results) and bytes == text.bytes }
  claim before Snapshot.replace_if_unchanged(_, path, bytes, _) {
    identical(path, files.results) and bytes == text.bytes
  }

  claim if not may_replace_any { io.save never called }
  claim never uses files except [
    io.is_same_file,
    io.stat,
    io.read,
    io.save,
    io.save_new,
    Snapshot.replace_if_unchanged,
  ]

  if io.is_same_file(files.results, files.spectrum) { fail Refusal.is_the_spectrum }

  // If the file can't be read to find out, the save fails.
  if has_bytes(files.results, files.opened.value) { fail Refusal.holds_the_spectrum }
  if may_replace_any {
    io.save(files.results, text)
  } else if expected is some(file) {
    file.replace_if_unchanged(files.results, text)
  } else {
    io.save_new(files.results, text)
  }
}
