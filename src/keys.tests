// Rules that have to hold whatever keys are pressed.
import ./desks { Desk, any_keys, awkward_spectra, escape }
import ./edits { Target }
import ./model { Model, Peak, Quantity }
import ./spectrum

// A locked value as the user knows it. The baseline counts as peak 0.
data Lock { peak: Int, name: Text, bits: List<u64> }

fn locks_in(current: Model) -> List<Lock> {
  line = current.baseline
  var found = List<Lock>()
  for (name, value) in [("level", line.level), ("slope", line.slope), ("bend", line.bend)] {
    pivot = if name == "bend" { 0.0 } else { line.pivot }
    if value.is_locked {
      found.push(Lock { peak: 0, name, bits: [value.number.bits(), pivot.bits()] })
    }
  }

  for peak in current.peaks {
    for (name, value) in [
      ("center", peak.center),
      ("width", peak.width),
      (peak.measure.name, peak.size),
      ("mix", peak.mix),
    ] {
      if value.is_locked {
        found.push(Lock { peak: peak.number, name, bits: [value.number.bits()] })
      }
    }
  }

  found
}

fn sharers(current: Model, quantity: Quantity) -> List<Peak> {
  current.peaks.filter(
    peak => (quantity is :width and peak.width.is_shared)
      or (quantity is :mix and peak.mix.is_shared)
  )
}

fn check_sharing_and_mixes(current: Model) {
  (widths, mixes) = (sharers(current, :width), sharers(current, :mix))
  expect widths.all(peak => peak.width == widths[0].width)
  expect mixes.all(peak => peak.mix == mixes[0].mix and peak.shape is :mixed)
  expect current.peaks.all(peak => 0.0 <= peak.mix.number <= 1.0)
}

fn Lock.is_on(self, target: Target, current: Model) -> Bool {
  match target {
    :baseline(term) => @peak == 0 and @name == term.name
    :peak(_, quantity) if edits.value_of(current, target).is_shared =>
      @name == quantity.name and sharers(current, quantity).any(peak => peak.number == @peak)
    :peak(index, quantity) => @peak == current.peaks[index].number and @name == quantity.name
  }
}

// Presses a key, lets a fit take a step, and checks what became of each lock, shared value and mix.
fn Desk.press_and_check_locks(edit self, typed: Str) {
  (was, selected) = (copy @state.work.draft.model, @state.selected)
  screen = @press(typed)
  check_sharing_and_mixes(@state.work.draft.model)
  _ = @tick()
  check_sharing_and_mixes(@state.work.draft.model)

  group = if selected is :peak(_, quantity) { sharers(was, quantity) } else { [] }
  (before, after) = (locks_in(was), locks_in(@state.work.draft.model))
  match typed {
    "k" => {
      expect after.filter(lock => not lock.is_on(selected, was))
        == before.filter(lock => not lock.is_on(selected, was))
      count = if edits.value_of(was, selected).is_shared { group.size } else { 1 }
      expect (after.size - before.size).abs()
        == if screen.contains("Only one of") { 0 } else { count }
    }
    // A value that joins a locked one takes its lock.
    "j"
        if selected is :peak(_, quantity)
          and not edits.value_of(was, selected).is_locked
          and before.any(
            lock => lock.name == quantity.name and lock.peak == group.first()?.number
          ) => {
      expect after.filter(lock => not lock.is_on(selected, was)) == before
      expect after.size == before.size + 1
    }
    "x" => {
      gone = if selected is :peak(index, _) { was.peaks[index].number } else { -1 }
      expect after == before.filter(lock => lock.peak != gone)
    }
    // Undo may take a lock off or put one back, but it doesn't change a value that stays locked.
    "u" => for lock in after {
      expect before.all(
        other => other == lock or other.peak != lock.peak or other.name != lock.name
      )
    }
    else => expect after == before
  }
}

// A panic would fail this test, since a Session doesn't catch one.
test "no keys break the screen, the export or a lock, on any spectrum" (
  which: u8,
  choices: List<u8>,
) {
  var desk = Desk.new(spectrum.parse(awkward_spectra[which % awkward_spectra.size]), (40, 18))
  for choice in choices.first_items(25) {
    desk.press_and_check_locks(any_keys[choice % any_keys.size])
    expect desk.state.work.draft.model.peaks.all(peak => peak.width.number > 0.0)
  }

  expect desk.text_to_save().starts_with("status,")
}

// Keys that are drawn at random seldom lock much, so this starts with three peaks and six locks.
fn locked_desk() -> Desk {
  var desk = Desk.new(spectrum.parse(awkward_spectra[0]), (40, 18))
  _ = desk.press("k,gkvvk.lvkvvk.g")
  expect locks_in(desk.state.work.draft.model).map(lock => "{lock.peak} {lock.name}")
    == ["0 level", "0 bend", "1 center", "1 height", "2 width", "2 area"]
  desk
}

// Two of its three Mixed peaks share a width and a mix, and `last_keys` begin on that mix.
fn shared_desk(last_keys: Str) -> Desk {
  var desk = Desk.new(spectrum.parse(awkward_spectra[0]), (40, 18))
  _ = desk.press("k,mk.mvjVVj.mvjVVj{last_keys}")
  for quantity in [Quantity.width, :mix] {
    expect sharers(desk.state.work.draft.model, quantity).map(peak => peak.number) == [2, 3]
  }

  desk
}

type Start = locked | shared | shared_mix_locked | shared_width_locked

fn Start.desk(self) -> Desk {
  match self {
    :locked => locked_desk()
    :shared => shared_desk("")
    :shared_mix_locked => shared_desk("k")
    :shared_width_locked => shared_desk("vvk")
  }
}

test "each key, with each value selected, leaves the other locks alone" {
  set_time_limit(120s)
  var desk = each(Start.all).desk()
  _ = desk.press("\t".repeat(each(0..4)) + "v".repeat(each(0..5)))
  start = copy desk.state
  for typed in any_keys {
    desk.state = start
    desk.press_and_check_locks(typed)
    desk.press_and_check_locks("u")
  }
}

test "no keys break a lock when there are many" (choices: List<u8>) {
  var desk = locked_desk()
  for choice in choices.first_items(25) {
    desk.press_and_check_locks(any_keys[choice % any_keys.size])
  }
}

test "no keys break a lock, part shared values or take a mix past a limit" (
  start: Start,
  choices: List<u8>,
) {
  set_time_limit(120s)
  var desk = start.desk()
  for choice in choices.first_items(25) {
    desk.press_and_check_locks(any_keys[choice % any_keys.size])
  }
}

test "the baseline is given at the middle of the range whenever its level and slope are free" {
  choices = ["k", "v", "[", ".]", "u"]
  var desk = Desk.new(spectrum.parse(awkward_spectra[0]), (40, 18))
  _ = desk.press(each("", "v"))
  for _ in 0..4 {
    _ = desk.press(choices[each(0..5)])
    line = desk.state.work.draft.model.baseline
    expect line.level.is_locked
      or line.slope.is_locked
      or line.pivot == desk.state.work.draft.range.middle()
  }
}

const looking_keys = ["z", "0", "++++", "-", "<", ">", ",", ".....", "v", "V", "\t"]

test "looking around changes no result, and undo retraces every other key" (
  start: Start,
  choices: List<u8>,
) {
  set_time_limit(120s)
  var desk = start.desk(), earlier = List<Text>()
  for choice in choices.first_items(20) {
    typed = any_keys[choice % any_keys.size]
    if typed == "u" { continue }
    (before, records) = (desk.text_to_save(), desk.state.work.history.size)
    _ = desk.press(typed)
    for _ in 0..3 { _ = desk.tick() }
    _ = desk.press(escape)
    if desk.state.work.history.size == records {
      expect desk.text_to_save() == before
    } else {
      expect not looking_keys.has(typed)
      earlier.push(before)
    }
  }

  for expected in earlier.reversed() {
    _ = desk.press("u")
    expect desk.text_to_save() == expected
  }

  expect desk.text_to_save() == start.desk().text_to_save()
}
