# Notes

## Open questions
- The spec doesn't say when two peaks can't be told apart. Here it's when the measurements leave one
  of them loose, and would pin it down if the other peaks were known.
- The spec doesn't say what a fit does with peaks outside its range. Here they count toward the
  curve but aren't moved, so that one band can be fitted after another.

## Rules that always hold
1. A fit uses every measurement in my range, as it is in the file, and no others, whatever the zoom.
2. However far I zoom out, a spike of one measurement is still drawn at its full height.
3. No step of a fit makes it worse.
4. A value that I've locked doesn't change.
5. I'm told that a fit settled only if it did and its peaks can be told apart, and what I'm told is
   always about the peaks and the range that I see.
6. Undo gives me back exactly what I had, and stopping a fit keeps its last accepted step.
7. What I save is what I see, and saving never overwrites my spectrum.
