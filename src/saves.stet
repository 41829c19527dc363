// Where a save goes, what it may replace, and what's remembered of the last one. There are no ports
// here, since saving.stet does the looking and the writing.
import file_changes { Snapshot }
import ./equations
import ./model { Peak }
import ./work { Draft }

// The usual file is the one that the run began with.
pub type Destination = usual | typed(Text)

// The kinds of file that a save won't replace without asking.
pub type Obstacle =
  | other_file
  // This run's last save went there, but the file has changed since.
  | changed_save
  // It's just this run's last save, and has errors that the new one would lose.
  | intact_save

// A save that's waiting for a yes. `file` is its destination as the user is shown it.
pub data Clash { destination: Destination, file: Text, obstacle: Obstacle }

// `agreed_to` is what the user has said yes to replacing.
pub data Request { destination: Destination, agreed_to: Obstacle? = none }

// What a save may replace.
pub type Consent = nothing | unchanged(Frozen<Snapshot>) | any_file

// What this run last wrote, and where. The state is copied for each event, so what's large is
// shared.
pub data Save {
  destination: Destination,
  draft: Frozen<Draft>,
  file: Frozen<Snapshot>,
  // Whether the file was still just that, when the user last asked to save.
  is_intact: Bool = true,
}

// `own` is this run's last save, if that went to the same file as this one will.
pub fn Request.consent(self, own: Save?, draft: Draft) -> Consent {
  // A yes that was about the intact save doesn't cover what's been put in its file since.
  if @agreed_to is some(:other_file | :changed_save) { return :any_file }
  last = own else return :nothing
  may_go = @agreed_to is some(:intact_save) or last.peaks_left_behind(draft).is_empty()
  if last.is_intact and may_go { :unchanged(last.file) } else { :nothing }
}

// What's in the way of a save that found a file. `own` is as for `Request.consent`.
pub fn obstacle(own: Save?) -> Obstacle {
  last = own else return :other_file
  if last.is_intact { :intact_save } else { :changed_save }
}

// The peaks that it has errors for, and that are outside the range of the draft that's shown `now`.
// That goes by where the file has them too, since a deleted peak's number may have passed to
// another.
pub fn Save.peaks_left_behind(self, now: Draft) -> List<Peak> {
  var left = List<Peak>()
  for index, peak in @draft.model.peaks {
    if @draft.report?.errors(index) is none { continue }
    namesakes = now.model.peaks.filter(other => other.number == peak.number)
    versions = namesakes + [peak.carried_over(@draft.range, now.range)]
    if not versions.all(version => equations.takes_part(version, now.range)) { left.push(peak) }
  }

  left
}

// Whether its file has the draft's values, range and verdict, as far as is known.
pub fn Save.holds(self, now: Draft) -> Bool {
  @is_intact
    and @draft.model == now.model
    and @draft.range == now.range
    and @draft.report?.verdict() == now.report?.verdict()
}
