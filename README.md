# peakfit

Fits Gaussian and Lorentzian peaks and a baseline to a spectrum, in the terminal, a step at a time
while you watch the residuals shrink. It needs a font that has Braille characters.

    stet build
    tmp/main sample/spectrum.txt

The file has two columns of numbers, x and y, separated by spaces, tabs, commas or semicolons.

## Try it
The sample is made up, and its heading lists the true peaks. To untangle its lumpy band:

1. Move the cursor to about 1390 and press `[`, then to about 1720 and press `]`.
2. Press `g` near 1500, `g` near 1440 and `l` near 1550.
3. Press `z` to zoom to the range, and `f` to fit. It settles at 1492, 1440 and 1541.
4. Press `s` to save `spectrum.txt.fit.csv` in the working folder. `--out FILE` names another place.

The bump at 1763 is two peaks that the data can't tell apart, and the line at 1900 is one point.

| Keys | What they do |
|-|-|
| `←` `→`, `,` `.` | Move the cursor by one column, or by eight |
| `<` `>` | Pan |
| `+` `-`, `0`, `z` | Zoom in, out, to everything, to the range |
| `[` `]`, `r` | Start or end the fit's range at the cursor, or take the view as the range |
| `g` `l` | Drop a Gaussian or a Lorentzian at the cursor |
| `b` | Put the baseline through the data at the cursor |
| `Tab`, `v` | Select the next row of the table, or the next value in it. Shift goes back |
| `↑` `↓`, `Enter`, `k` | Nudge the selected value, type it, lock or unlock it |
| `t`, `x` | Switch the selected peak's shape, or delete it |
| `f`, `Esc`, `u` | Fit, stop, undo |
| `s`, `?`, `q` | Save, list the keys, quit |

Each peak is shaded in its own color, and their sum is red. A width is the full width at half height,
and an area includes the tails beyond the range. The baseline is `level + slope·d + bend·d²`, where d
is the distance from the x that's shown beside it. Its bend starts out locked at 0.

The fit is least squares, by the Levenberg-Marquardt method. It ends by saying that it **settled**,
that it **stalled**, that it **can't tell two peaks apart**, or that the data don't pin one down. A
settled fit is the best one near your guess, and another guess may find a better one. The ± figures
are standard errors, which assume even, independent noise. It warns you if the residuals have a pattern.

The saved file has four CSV tables: the verdict, the peaks, the baseline, and the curve at each
measurement in the range.

## What's proved, and what's tested
Proved:
- A running fit holds exactly the spectrum's points that are in the range, whatever is on the screen.
  Reading them from the file is only tested.
- A step changes the values only if that lowers the rms residual over those points. This is checked
  on every step, and the proof is that no step skips the check. The formulas for the curve and the
  rms are only tested.
- No step of a fit changes a locked value by a single bit. Nor does setting another value, switching a
  shape or moving the range.
- The verdict is "settled" only if the fit passed its test for settling and no peak is in doubt, and
  it's kept only while the values and the range are those that it was about. The test for settling,
  finding the doubts and the wording are only tested.
- Stopping a fit keeps its last step. A fit is recorded for undo once, as it starts, and undo restores
  the last record exactly. That other changes are recorded is only tested.
- The stroke that's worked out for each column of the plot covers every point in it. Putting those
  strokes on the screen is only tested, with one-point spikes on screens of many sizes.

Checked on every save: the file to be replaced isn't the spectrum. It's proved that this check comes first.

Only tested: that fits find the sample's true peaks, that the standard errors match the scatter of
repeated measurements, the saved file's contents, the keys, and random keys on awkward spectra. With a
million points and five peaks, a key takes about 0.2 s and a fit about 3 s.
