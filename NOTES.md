# Notes

## Open questions
- The spec doesn't say when two peaks can't be told apart. Here it's when a peak's standard errors
  pass 10% of its size and the other peaks are most of the cause, or pass 20% and it lies or started
  within a width of another. Any other peak past 20% is said not to be pinned down.
- The spec doesn't say what a fit does with peaks outside its range. Here they count toward the
  curve but aren't moved, so that one band can be fitted after another.

## Rules that always hold
1. A fit uses every measurement in my range, as it is in the file, and no others, whatever the zoom.
2. However far I zoom out, a spike of one measurement is still drawn at its full height.
3. No step of a fit makes it worse.
4. A value that I've locked doesn't change.
5. I'm told that a fit settled only if it did and its peaks can be told apart, and what I'm told is
   always about the peaks and the range that I see.
6. Undo gives me back exactly what I had, and stopping a fit keeps its last accepted step.
7. What I save is what I see, and saving never overwrites my spectrum.
