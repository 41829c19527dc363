// Writes the results to a file when the user asks.
import file_changes { Snapshot }
import io
import system
import ./app { App }
import ./export
import ./saves { Clash, Consent, Destination, Save }

// `opened` is what the spectrum's file held when the run began, and `results` is the usual file.
pub data Files { spectrum: Path, opened: Frozen<List<u8>>, results: Path }

table Refusal        | reason: Str {
  is_the_spectrum    | "is the spectrum itself"
  holds_the_spectrum | "holds the spectrum that you opened"
}

// The user may type any name at all, as on the command line.
fn Files.path(self, destination: Destination) -> Path {
  claim identical(
    result,
    if destination is :typed(name) { system.any_path(name) } else { @results },
  )

  match destination {
    :usual => @results
    :typed(name) => system.any_path(name)
  }
}

// Carries out the save that a key asked for, if there is one. A failure is shown, and loses no
// work.
pub fn serve(edit state: App, files: Files) {
  spec was = old state

  // What's written is made from the draft that's on the screen, and goes where it was asked to.
  claim identical(state.work, was.work)
  claim before write(given, path, text, _) {
    identical(given, files)
      and was.save_request is some(asked)
      and identical(path, files.path(asked.destination))
      and text == export.to_csv(was.work.spectrum.value, was.work.draft)
  }

  // Unless the user has agreed, only this run's last save is replaced, and only if no peak's errors
  // are lost with it.
  claim before write(_, _, _, consent) {
    (consent is :any_file) == (was.save_request?.agreed_to is some(:other_file | :changed_save))
      and if consent is :unchanged(file) {
        was.last_save is some(last)
          and file.bytes == last.file.bytes
          and (was.save_request?.agreed_to == :intact_save or was.peaks_left_behind().is_empty())
      }
  }

  // A file under another name is never taken for the last save just because of its bytes.
  claim before write(_, path, _, consent) {
    if consent is :unchanged(_) and was.save_request?.destination != was.destination() {
      io.is_same_file(path, files.path(was.destination())) returned true
    }
  }

  claim write.calls.size <= 1

  // The work counts as saved only once it has been written, and that's what is remembered.
  claim is_same_save(state.last_save, was.last_save) or any write(_, _, text, _) returned _ {
    state.last_save is some(last) and last.file.bytes == text.bytes
  }

  // The name changes just when something has been written under it.
  claim if write returned _ {
    was.save_request?.destination == state.destination()
  } else {
    state.destination() == was.destination()
  }

  request = state.save_request.take() else return
  (destination, draft) = (request.destination, state.work.draft)
  path = files.path(destination)
  text = export.to_csv(state.work.spectrum.value, draft)
  if edit state.last_save is some(last) {
    last.is_intact = is_unchanged(files.path(last.destination), last.file.value)
  }

  is_own = state.last_save is some(last) and is_same_place(files, destination, last.destination)
  consent = request.consent(if is_own { state.last_save } else { none }, draft)
  write(files, path, text, consent) catch e {
    match e {
      Refusal(refusal) => state.notice = "Not saved: {path.display()} {refusal.reason}."
      io.Error(problem) => explain(edit state, destination, path, is_own, problem)
    }

    return
  }

  file = Frozen.of(Snapshot { bytes: text.into_bytes() })
  state.last_save = Save { destination, draft: Frozen.of(draft), file }
  state.notice = "Saved in {path.display()}"
}

// They're the same, but for whether the file was last found intact.
spec fn is_same_save(first: Save?, second: Save?) -> Bool {
  identical(first?.destination, second?.destination)
    and identical(first?.draft, second?.draft)
    and identical(first?.file, second?.file)
}

// Equal bytes don't make another file the last save, but another spelling of its name does.
fn is_same_place(files: Files, first: Destination, second: Destination) -> Bool {
  first == second or (io.is_same_file(files.path(first), files.path(second)) catch _ { false })
}

// Asks about a file that was in the way, or else says why the save failed. `is_own` is whether the
// last save went to that file too.
fn explain(edit state: App, destination: Destination, path: Path, is_own: Bool, problem: io.Error) {
  file = path.display()

  // It's an easy slip to type a folder's name, meaning to save inside it, and an offer to replace
  // the folder would only mislead. The usual file gets no such check, and fails after the yes.
  if destination is :typed(_) and is_folder(path) {
    state.notice = "Not saved: {file} is a folder."
  } else if problem.reason is :exists | :changed {
    if problem.reason is :changed and edit state.last_save is some(last) { last.is_intact = false }
    obstacle = saves.obstacle(if is_own { state.last_save } else { none })
    state.question = :replace(Clash { destination, file, obstacle })
  } else {
    state.notice = "Not saved: {problem}"
  }
}

fn is_folder(path: Path) -> Bool {
  (io.stat(path)?.kind == :folder) catch _ { false }
}

// The kind and the size come first, so that a pipe or a device is never read.
fn has_bytes(path: Path, bytes: [u8]) -> Bool {
  found = io.stat(path) else return false
  found.kind is :file and found.size == bytes.size and io.read(path) == bytes
}

// A file that can't be read isn't known to be unchanged.
fn is_unchanged(path: Path, was: Snapshot) -> Bool {
  was.bytes is some(bytes) and (has_bytes(path, bytes) catch _ { false })
}

// Whether the latest look at this path found anything but a file with these bytes.
spec fn was_seen_without(path: Path, bytes: [u8]) -> Bool {
  (last io.stat(path) returned found and (found?.kind != :file or found?.size != bytes.size))
    or (last io.read(path, _) returned contents and contents != bytes)
}

fn write(files: Files, chosen: Path, text: Str, consent: Consent) {
  claim before io.save(path, _) { last io.is_same_file(path, files.spectrum) returned false }
  claim before Snapshot.replace_if_unchanged(file, path, _, _) {
    last io.is_same_file(path, files.spectrum) returned false
      and consent is :unchanged(given)
      and file.bytes == given.bytes
  }

  // Whatever its name, no file is replaced that holds the spectrum as it was opened.
  claim before io.save(path, _) { was_seen_without(path, files.opened.value) }
  claim before Snapshot.replace_if_unchanged(_, path, _, _) {
    was_seen_without(path, files.opened.value)
  }

  // It writes just that text, and under no other name.
  claim before io.save(path, bytes) { identical(path, chosen) and bytes == text.bytes }
  claim before io.save_new(path, bytes) { identical(path, chosen) and bytes == text.bytes }
  claim before Snapshot.replace_if_unchanged(_, path, bytes, _) {
    identical(path, chosen) and bytes == text.bytes
  }

  claim if consent is not :any_file { io.save never called }
  claim never uses files except [
    io.is_same_file,
    io.stat,
    io.read,
    io.save,
    io.save_new,
    Snapshot.replace_if_unchanged,
  ]

  if io.is_same_file(chosen, files.spectrum) { fail Refusal.is_the_spectrum }

  // If the file can't be read to find out, the save fails.
  if has_bytes(chosen, files.opened.value) { fail Refusal.holds_the_spectrum }
  match consent {
    :nothing => io.save_new(chosen, text)
    :unchanged(file) => file.replace_if_unchanged(chosen, text)
    :any_file => io.save(chosen, text)
  }
}
