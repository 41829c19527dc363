# Notes

## Open questions
- Two scans 8 apart, with noise under about 0.001, are warned of a pattern even when the peaks are right.
  A fit settles a little short of the best values, and their averages show that. The rule for repeats is
  followed as it was given. Should averages that are no larger than what settling leaves be let off?

## Rules that always hold
1. A fit uses every measurement in my range, as it is in the file, and no others, whatever the zoom.
2. However far I zoom out, a spike of one measurement is still drawn at its full height.
3. No step of a fit makes it worse.
4. A value that I've locked doesn't change.
5. I'm told that a fit settled only if it did and its peaks can be told apart, and what I'm told is
   always about the peaks and the range that I see.
6. Undo gives me back exactly what I had, and stopping a fit keeps its last accepted step.
7. What I save is what I see, and saving never overwrites my spectrum, or any file that holds it as I
   opened it, whatever it's called now.
8. Saving never replaces a file without asking, unless it's this run's own last save, unchanged since.
9. I'm never given ± figures when a far better fit was found.
10. The file has every remark that the screen shows.
11. Values that I've shared are exactly equal, after every key and every step.
12. A mix is never below 0 or above 1.
13. With no Mixed peak and nothing shared, mixes and sharing change no fit's answers or its speed.
14. S writes exactly the text that s would have written.
15. Saving under one name leaves the files under my other names as they were. Names that lead to the
    same file count as one.
16. With the whole spectrum in view, every measurement is drawn and r takes them all, however I got there.

## Other rules
- Blank lines and lines that start with # are ignored. Lines before the first measurement that don't
  start with a number are a heading, and the screen says how many there were. Any other line that isn't
  two numbers stops the program, with its line number. A decimal comma isn't understood.
- In the file, − (U+2212) and – (U+2013) are a minus wherever a number may have one. A line with more
  than one comma or semicolon between its numbers isn't two numbers. Runs of spaces or tabs, and
  separators at a line's ends, are allowed.
- The points are sorted by x, which always rises to the right, and repeated x values are all kept.
- Numbers beyond 1e100, and x values that span less than 1e-100, are refused, since the arithmetic
  would overflow or underflow.
- Panning a full view changes nothing. As many steps out as were taken in from a full view give a full
  view again, from anywhere. A view or a cursor that reaches an end of the spectrum, but for rounding,
  is exactly at that end. z shows exactly the range, unless that's shorter than zooming in allows.
- A height may be negative, for a dip. A width is always more than 0.
- A locked value can't be nudged or typed over either. A peak's height and area can't both be locked.
  The refusal says what to lock to hold both: the width, and for a Mixed peak the mix too.
- A mix is nudged by 0.05 and stops at 0 and 1. Typing beyond those is refused. A nudge or a step that
  ends within 1e-12 of a limit lands on it.
- t goes round Gaussian, Lorentzian and Mixed at 0.5, and is refused while the mix is locked or shared.
  Changing a shape, a width or a mix keeps the height, or the area if that's locked.
- An area that's typed for a Mixed peak is kept exactly. For other shapes it may be off in its last bit.
- If the selection would be on the mix of a peak that has none, it goes to that peak's area.
- The first value to be shared keeps its number. A later one takes that number as if it were typed, and
  any lock. Unsharing or deleting changes no number, and the last one left stays marked as shared.
- j is refused on a locked value, and on anything but a width or a mix. Typing, nudging, locking or
  unlocking a shared value does so for all its peaks. Each of these, like j, is one change to undo.
- A refusal says why and changes nothing, so it doesn't stop a running fit.
- A peak is fitted if its upper half reaches into the range. Others are dimmed in the table, and saved
  with in_range false. Once a fit has moved a peak, it counts as in the range even if it leaves, for as
  long as the range has the place that it came from.
- Peaks outside the range count toward the curve, but aren't moved. When a fit settles, with doubts or
  without, it names each one whose own curve, up or down, is larger than the rms residual at some
  measurement in the range, even if it's locked or was fitted earlier. That changes no status or error.
- An unlocked value that's shared by a peak in the range and one outside it is held as if locked, so its
  error is 0, but it isn't shown or saved as locked. The fit says so however it ends, even if it's stopped.
- A fit needs more points than free values. With under five more it gives no errors and says so,
  however it ends. Its status and doubts are judged as usual. A shared value counts once.
- A fit whose best mix is at a limit settles exactly there. That mix still counts as free, for all errors
  and for the points to spare.
- A fit has settled when the best values are within 0.01 standard errors. It has stalled if no step
  helps, or if 50 steps together lower the rms residual by less than 0.5%.
- Two peaks can't be told apart if one's standard errors pass 10% of its size and the other peaks are
  most of the cause, or pass 20% and it lies or started within a width of another. Any other peak past
  20% is said not to be pinned down. A mix's own error raises neither doubt.
- Nor can they if, mirrored or swapped, they lead to another fit that's over 5 standard errors away and
  has a sum of squares within 9 variances, even if the user knows which side a peak is on. That distance
  goes by centers, widths, heights and areas. The other fit keeps the sharing, any held value and the
  mix's limits. A pair isn't searched if both are already in doubt by their unwidened errors.
- If that search finds a fit that's more than 9 variances lower, however near, the fit has stalled,
  unless its residuals are only rounding. The message says where the best such fit has the pair. It
  gives no errors and no doubts, but may warn of a pattern.
- Standard errors are given only after a fit has settled, and not for a peak that's in doubt or
  overlaps one that is. Peaks overlap if their centers are closer than the sum of their widths.
- If the rms residual within half a width of a fitted peak's center is over twice the range's, all of
  its errors are multiplied by that ratio, and where they're given the message says so. Doubts and the
  distance to a rival go by the widened errors. Nothing is widened for a peak with no points there, or
  if the rms residual is at most 1e-10 of the largest measurement, which is only rounding.
- A fit warns of a pattern if neighboring residuals agree by over three standard deviations, unless
  they're only rounding. Where x values repeat in the range, the average residual at each x gets the
  same test, with each x counted once, and either is enough. That changes no value, error or status.
- A shared value has one error, widened by the largest ratio among its peaks, even one that's in doubt.
  A peak's other errors go by its own ratio. A peak in doubt is named as widened only if it shares a
  value whose error is given.
- A peak in doubt gets no error for a value that it shares, but a clear peak still gives that value's.
- Sharing is the user's word, like a lock, so a fit isn't also tried unshared.
- One sentence names all the widened peaks, and one all those taken as exact, in order of number.
- A screen that's too narrow for the errors leaves them out, but the file still has them. If a table
  with a mix or a shared value is still too wide, "locked" and "shared" become L and S.
- Changing a value or the range, or saving, stops a running fit. Panning and zooming don't.
- The baseline's level and slope are given at the middle of the range. While either is locked, they
  stay where they were given.
- The residual strip keeps its scale during a fit. Residuals outside the range are dimmed, and may be
  cut off.
- Values can be saved without a fit, and the file then says so.
- A file is unchanged if it has the same bytes. If there's no file, s doesn't ask.
- s asks even about its own unchanged save if that has errors for a peak that's now outside the range,
  and names each such peak. It may be outside where the file has it, even if it has since been deleted
  or moved, or where the screen has it. If the file changes before the yes, s asks again.
- A save over the spectrum's name, a link to it or a file with exactly the bytes that were opened is
  refused with no question, and that's checked again after a yes. So is one over a file of that size
  that can't be read, since it may be the spectrum.
- Answering no leaves the file as it is, and the work unsaved.
- S's name is used as typed, even spaces at its ends or a ~. Unless it starts with /, it's relative to
  the working folder. No ending is added and no folder is created.
- s saves under the name that S last saved under. An S that fails or is declined says why, and doesn't
  change that name. Nor does undo. A folder's name is refused.
- S asks nothing about a name that's free. If the name leads to the last save's file, by any spelling or
  link, it asks just when s would. About any other file that it may replace it always asks, even
  one with the last save's bytes, or an earlier save that's unchanged, since that holds another band.
- A fit runs on while S's box is open, and Enter stops it. Esc or an empty name just closes the box.
- q asks if there are peaks and the values, the sharing, the range or the verdict aren't as last saved,
  under any name, or if s or S found that save changed or gone. Ctrl-C doesn't.
