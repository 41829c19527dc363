# Notes

## Rules that always hold
1. A fit uses every measurement in my range, as it is in the file, and no others, whatever the zoom.
2. However far I zoom out, a spike of one measurement is still drawn at its full height. With the whole
   spectrum in view, every measurement is drawn and r takes them all, however I got there.
3. No step of a fit makes it worse.
4. A value that I've locked doesn't change.
5. I'm told that a fit settled only if it did and its peaks can be told apart, and I'm never given ±
   figures when a far better fit was found. What I'm told is always about the peaks and the range that
   I see.
6. Undo gives me back exactly what I had, and stopping a fit keeps its last accepted step.
7. What I save is what I see, with every remark, and it's exactly the same text under any name.
8. Saving never overwrites my spectrum, or any file that holds it as I opened it, whatever it's called now.
9. A save changes only the file that it names, and never replaces that without asking, unless it's this
   run's own last save, unchanged since. Names that lead to the same file count as one.
10. Values that I've shared are exactly equal, after every key and every step.
11. A mix is never below 0 or above 1.

## Other rules
### Reading a spectrum
- Blank lines and lines that start with # are ignored. Lines before the first measurement that don't
  start with a number are a heading, and the screen says how many there were. Any other line that isn't
  two numbers stops the program, with its line number. A decimal comma isn't understood.
- Runs of spaces or tabs, and separators at a line's ends, are allowed. Two commas or semicolons between
  a line's numbers make an empty column.
- x always rises to the right, and repeated x values are all kept.
- Numbers beyond 1e100, and x values that span less than 1e-100, are refused, since the arithmetic
  would overflow or underflow.

### The screen
- As many steps out as were taken in from a full view give a full view again, from anywhere. A view or a
  cursor that reaches an end of the spectrum, but for rounding, is exactly at that end. z shows exactly
  the range, unless that's shorter than zooming in allows.
- The residual strip keeps its scale during a fit. Residuals outside the range are dimmed, and may be
  cut off.
- If the selection would be on the mix of a peak that has none, it goes to that peak's area.

### Changing values
- A height may be negative, for a dip. A width is always more than 0.
- A locked value can't be nudged or typed over. A peak's height and area can't both be locked. The
  refusal says what to lock to hold both: the width, and for a Mixed peak the mix too.
- A mix is nudged by 0.05 and stops at 0 and 1. Typing beyond those is refused. A nudge or a step that
  ends within 1e-12 of a limit lands on it.
- t goes round Gaussian, Lorentzian and Mixed at 0.5, and is refused while the mix is locked or shared.
  Changing a shape, a width or a mix keeps the height, or the area if that's locked.
- An area that's typed for a Mixed peak is kept exactly. For other shapes it may be off in its last bit.
- A value that joins shared ones takes their number as if it were typed, and any lock. Unsharing or
  deleting changes no number, and the last one left stays marked as shared.
- j is refused on a locked value, and on anything but a width or a mix. j, or a change to a shared value,
  is one change to undo.
- The baseline's level and slope are given at the middle of the range. While either is locked, they
  stay where they were given.
- Changing a value or the range, or saving, stops a running fit. Panning and zooming don't. Nor does a
  refusal, which says why and changes nothing.

### Fitting
- A peak is fitted if its upper half reaches into the range. Others count toward the curve, but aren't
  moved. They're dimmed in the table, and saved with in_range false. Once a fit has moved a peak, it counts
  as in the range even if it leaves, for as long as the range has the place that it came from.
- An unlocked value that's shared by a peak in the range and one outside it is held, so its error is 0, but
  it isn't shown or saved as locked. The fit says so however it ends, even if it's stopped.
- A fit needs more points than free values. With too few to spare for errors it says so, however it ends,
  and its status and doubts are judged as usual.
- A fit whose best mix is at a limit settles exactly there. That mix still counts against the points to spare.
- A fit has settled when the best values are within 0.01 standard errors. It has stalled if no step
  helps, or if 50 steps together lower the rms residual by less than 0.5%.

### Doubts, errors and remarks
- Two peaks can't be told apart if one's standard errors pass 10% of its size and the other peaks are
  most of the cause, or pass 20% and it lies or started within a width of another. Any other peak past
  20% is said not to be pinned down. A mix's own error raises neither doubt.
- A rival is about as good if it's over 5 standard errors away and has a sum of squares within 9
  variances. That distance goes by centers, widths, heights and areas. A rival keeps any held value. A
  pair isn't searched if both are already in doubt by their unwidened errors.
- A rival is far better if it's more than 9 variances lower, however near, unless the residuals are only
  rounding. The message names the best such fit, and gives no doubts, but may warn of a pattern.
- Standard errors are given only after a fit has settled, and not for a peak that's in doubt or
  overlaps one that is. Peaks overlap if their centers are closer than the sum of their widths.
- A peak in doubt gets no error for a value that it shares, but a clear peak still gives that value's.
- Doubts and the distance to a rival go by the widened errors. Nothing is widened for a peak with no
  points within half a width, or if the rms residual is at most 1e-10 of the largest measurement, which
  is only rounding.
- A shared value's error is widened by the largest ratio among its peaks, even one that's in doubt. A
  peak's other errors go by its own ratio. A peak is named as widened only if its own errors are given,
  or that of a value that it shares.
- Only a fit that has settled, with doubts or without, names a peak or a dip as taken as exact. It does so
  even if that's locked or was fitted earlier. That changes no status or error.
- One sentence names all the widened peaks, and one all those taken as exact, in order of number.
- There's a pattern if neighboring residuals agree by over three standard deviations, unless they're only
  rounding. Where x values repeat, the average residual at each x gets the same test, with each x counted
  once, and either is enough. The warning changes no value, error or status.

### Saving and quitting
- Values can be saved without a fit, and the file then says so. Its peaks table ends with mix, mix_error
  and shared.
- A file is unchanged if it has the same bytes. If there's no file, nothing is asked.
- The question about a save's errors names each peak that's now outside the range. It may be outside
  where the file has it, even if it has since been deleted or moved, or where the screen has it. If the
  file changes before the yes, the question is asked again.
- A save over the spectrum is refused with no question. So is one over a file of the spectrum's size
  that can't be read, since it may be the spectrum.
- Answering no leaves the file as it is, and the work unsaved. The screen says so if the name is one that
  was typed. A typed name that's a folder's is refused.
- A file under another name is asked about even if it's an earlier save, or has the last save's bytes.
- A fit runs on while S's box is open, and Enter stops it. Esc or an empty name just closes the box.
- q asks if there are peaks and the values, the sharing, the range or the verdict aren't as last saved,
  under any name, or if s or S found that save changed or gone. Ctrl-C doesn't.
