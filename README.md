# peakfit

peakfit untangles overlapping peaks in a measured spectrum, in your terminal. You rough in the peaks and
a baseline, watch a least-squares fit improve them step by step, and save their centers, widths and
areas. It tells you whether the fit settled, stalled or can't tell two peaks apart.

## Fit your first band
Use a terminal of 80 columns by 24 rows, with a font that has Braille characters.

    stet build
    tmp/main sample/spectrum.txt

Then type these keys, without the spaces.

1. Type `, [ . . . ]` to choose the range from 1390.4 to 1719.2, which holds a lumpy band.
2. Type `, , g` to drop a Gaussian peak on its tallest lump.
3. Type `← ← ← ← g` to drop another on its left, and `. l` to drop a Lorentzian on its right.
4. Type `z f` to zoom to the range and fit.

The plot shades each peak in its own color and draws their sum in red, above a strip of residuals. After
about a second, this is under it:

    baseline at 1554.8  level 12.5949  slope 0.007679  bend 0 locked
    peak           center         width        height       area
    1 Gaussian     1492.02 ±0.05  40.15 ±0.14  99.83 ±0.16  4266 ±15
    2 Gaussian     1439.98 ±0.09  45.87 ±0.28  61.95 ±0.21  3025 ±25
    3 Lorentzian   1541.16 ±0.07  29.58 ±0.24  48.06 ±0.20  2234 ±19
    range 1390.4 to 1719.2, 658 points, rms residual 0.80714
    Settled after 7 steps.

The ± figures are standard errors. The sample is made up, and its heading lists the true peaks to
compare with. Type `s` to save `spectrum.txt.fit.csv` in the working folder, and `q` to quit.

## What's proved, and what's only tested
The compiler proves the following for every input. Which key gives which command is only tested.

- **A fit uses exactly the measurements in your range,** whatever is on the screen. The spectrum keeps
  every point, in order of x, and nothing that you do changes it. Reading the file is only tested.
- **A step changes the values only if that lowers the rms residual.** This is checked on every step, and
  the proof is that none skips the check. The formulas for the curve and the rms are only tested.
- **A locked value keeps every bit, and stays locked,** unless you unlock it, delete its peak or undo.
- **Shared values are exactly equal, and locked or free together,** and every mix is from 0 to 1. No step
  changes what's shared. Which number a value takes when you share it, and holding it for a peak outside
  the range, are only tested.
- **The verdict is "settled" only if the fit passed its test for settling and no peak is in doubt.** A fit
  that ends by itself without passing, or whose search found a far better fit, says "Stalled" and gives no
  errors. A verdict never outlives its values or its range, and no step changes which peaks count as in
  the range. The test for settling, finding the doubts and the other wording are only tested.
- **Errors are given only with at least five more points than free values.** Counting the free values is
  only tested.
- **A rival fit keeps your locks and sharing, and a fit that's reported with one is never "settled".**
  Each rival is checked on all the points in the range, and one that's far better, beyond rounding, is
  never called about as good. The formula that compares them is only tested. So are finding a rival,
  telling it from the same peaks renumbered, and reporting one that's about as good.
- **Undo restores exactly what you had** before a change or a whole fit. Stopping a fit keeps its last step.
- **The plot is given every point in view,** on a y axis that cuts none off, and a column's stroke reaches
  from its lowest point to its highest. Panning a full view changes nothing. Drawing the dots and the
  residual strip is only tested, and so is getting back to a full view.
- **A save is made from the current values, range and verdict,** and nothing else changes any file. Without
  your yes, it replaces only a file that it found to have the bytes of this run's last save. What the file
  says, that it exists once you see "Saved", and finding the errors that would be lost are only tested.
- **Even after a yes, a save first finds that the file isn't your spectrum,** either by the name that you
  opened or by its bytes. That a refusal asks nothing and says why is only tested.
- **A save writes only under its own name,** or where that links to. The name that `s` uses changes only
  when a save succeeds, and undo leaves it alone. Another name counts as the last save's only if the system
  says that they're one file. Taking the name from the box, and that other keys leave it alone, are only
  tested.

Everything else is only tested. The tests check that fits find known peaks, that the errors match the
scatter of repeated measurements, and that each warning comes when it should. They also press random keys
while another program changes the files, and compare what's saved with the screen.

## Using it
### Your file and the keys
Your file needs two columns of numbers, x and y, separated by spaces, tabs, commas or semicolons. A minus
may be typeset, as − or –. A line with an empty column, such as `2,,500`, is refused.

| Keys | What they do |
|-|-|
| `←` `→`, `,` `.` | Move the cursor by one column, or by eight |
| `<` `>` | Pan |
| `+` `-`, `0`, `z` | Zoom in, out, to everything, to the range |
| `[` `]`, `r` | Start or end the fit's range at the cursor, or take the view as the range |
| `g` `l` `m` | Drop a Gaussian, a Lorentzian or a Mixed peak at the cursor |
| `b` | Put the baseline through the data at the cursor |
| `Tab`, `v` | Select the next row of the table, or the next value in it. Shift goes back |
| `↑` `↓`, `Enter`, `k` | Nudge the selected value, type it, lock or unlock it |
| `j` | Share the selected width or mix, or stop sharing it |
| `t`, `x` | Switch the selected peak's shape, or delete it |
| `f`, `Esc`, `u` | Fit, stop, undo |
| `s`, `S` | Save, or save under a name that you type |
| `?`, `q` | List the keys, quit |

### The values
A width is the full width at half height, and an area includes the tails beyond the range. The baseline is
`level + slope·d + bend·d²`, where d is the distance from the x beside it. Its bend starts out locked at 0.

A Mixed peak also has a mix, from 0 for a Gaussian to 1 for a Lorentzian. That's the Lorentzian's share of
the height, though some programs give its share of the area. With `u = 2·(x − center) / width`, its curve
is `height · (mix / (1 + u²) + (1 − mix) · 2^(−u²))`.

If you know that lines are alike, share the width or the mix of each. All shared widths are one value, and
all shared mixes are another. The first keeps its number, and later ones take it. Typing, nudging or
locking one does so for all, and a fit counts it once and gives it one error.

### What a fit tells you
The fit uses the Levenberg-Marquardt method. Before it says that it settled, it searches for a rival, by
fitting each pair of overlapping peaks again, mirrored and swapped.

- **It can't tell two peaks apart** if their overlap makes the errors large, or a rival fits about as well.
  It says where any rival has them, so that you can move them there and compare. If you know a value, lock it.
- **It has stalled** if its steps stop helping or a rival is far better. It gives only that rival's centers,
  so if they lead back to the same fit, trade the peaks' widths and heights too.
- **The data don't pin down a peak** if its errors are large for some other reason.
- **A peak's errors are widened** if the rms residual within half a width of its center is over twice the
  whole range's. They're multiplied by that ratio, since the fit weighs all points alike, while the noise
  of counts grows with the signal.
- **A peak outside the range is taken as exact,** and so is any value that it shares. The fit names it if
  it's larger than the rms residual anywhere in the range. If it's only a guess, widen the range.
- **The residuals aren't just noise** if they have a pattern, which often means a missing peak.

### Saving
The saved file has four CSV tables: the verdict, the peaks, the baseline, and the curve at each measurement
in the range. Start with `--out FILE` to put it somewhere else. A save replaces the whole file. It asks
first, unless that's this run's last save, unchanged, and has no errors for a peak now outside the range.

To keep each band in a file of its own, fit it and save with `S`. From then on, `s` saves there too. The
name is used just as you type it, so no ending is added and `~` isn't your home folder. It's relative to the
working folder unless it starts with `/`, and its folders have to exist.

## Limits
### The verdict and the errors
"Settled" means that this is the best fit near your guess, and that a short search found no rival. There may
still be one. In 6,000 made-up bands of two or three peaks, fitted from rough guesses, about 1 in 100 settled
fits was misleading, which here means that a value was over five of its errors from the truth. Take most care
in these cases.

- **Peaks are closer than about a third of their width.** Many misses with no warning were of this kind.
  Locking a value shrinks the errors, and can end a doubt that was deserved.
- **Something that you told it is wrong.** The errors take your word for locked values and which peak
  they're on, the number of peaks, their shapes and the baseline's form.
- **It warns of a pattern, or your noise is uneven or smoothed.** The errors and the search both assume
  even, independent noise.
- **There's a stray spike, or a second scan at other x values.** Either can hide a pattern. Repeats at the
  same x don't, but made-up ones at an offset, with next to no noise, can get the warning with no cause.
- **The range has few points to spare.** With five, 1 in 70 fits of a single peak was misleading.
- **Three or more peaks could be rearranged together.** The search starts from one pair at a time.
- **It can't tell two peaks apart, and names no rival.** It doesn't search a pair that's already in doubt,
  so a far better fit may exist. If their shapes differ, try them the other way round.
- **It doubts some other peak.** One that has wandered off may have left its area to one that has errors.

### Widened errors
Widening is a rough rule. For a line of 5,000 counts on a background of 10, 11 points wide in a range of
1,000, it left 1 fit in 1,000 misleading.

- A peak with few points hides its noise. At 5 points wide, 1 fit in 30 was misleading, at 3 points 1 in 6,
  and at 2 points nearly all.
- The ratio can't pass 2 if a quarter of the range's points are under the peak, and then nothing is widened
  or said. In a range of six widths, 1 fit in 25 was misleading.
- Errors are never narrowed, so a weak peak beside a strong one may get errors that are too large.
- Widening can't tell noise from a wrong shape or a spike, and doesn't make the values any better.

### Mixes and sharing
**If shared lines aren't quite alike, the errors stay small while the areas go wrong,** often with no
warning. The program doesn't try them unshared, so do that yourself. If they then differ by over three
errors, don't share them, and if you aren't sure, quote the unshared errors.

Each row here is 1,000 made-up bands of three Mixed lines, 30 points wide and 0.8 to 1.5 widths apart, with
noise of about 0.7% of their height. In the first row, 95 fits couldn't tell the peaks apart.

| The lines | Shared | Typical miss in area | Areas within two errors | Fits with a misleading area | Those with no remark |
|-|-|-:|-:|-:|-:|
| Alike | nothing | 1.6% | 95% | 0 | 0 |
| Alike | mix | 0.5% | 96% | 0 | 0 |
| Alike | both | 0.2% | 96% | 0 | 0 |
| One is 2% wider | both | 0.9% | 32% | 527 | 526 |
| One is 5% wider | both | 2.2% | 6% | 969 | 696 |
| One is 20% wider | both | 9.2% | 1% | 1,000 | 143 |
| One's mix is 0.1 higher | both | 2.3% | 2% | 999 | 968 |
| One's mix is 0.3 higher | both | 6.7% | 0% | 1,000 | 281 |

- A mix at exactly 0 or 1 still counts as free, so its error reaches only one way. For lines that are really
  there, the errors are a little large, and 96 to 99% of areas were within two. A line whose tails are beyond
  either shape ends there too, and no error covers that.
- The mix is read from the tails, so it and the area depend on the baseline's form and on the range. A real
  line, such as a Voigt profile, only comes close to the formula, and the errors leave that out.

### Files
- An empty column between tabs isn't noticed. A heading of just two numbers counts as a measurement, unless
  it starts with `#`.
- `s` doesn't ask before it replaces its own save of a band that has no errors.
- `q` doesn't ask about an earlier band that was never saved, or about a save that has been deleted unnoticed.
- A spectrum that's both renamed and edited during a run is like any other file, and a yes replaces it.
- If another program changes a file, or moves the spectrum onto it, just after a save has checked it, that
  can still be lost.

### The screen and speed
- With only 16 colors, some peaks look alike.
- A narrow table leaves out the errors, though the file still has them. Several Mixed peaks need about 90
  columns for them. With a mix or a shared value, `locked` and `shared` may also shrink to `L` and `S`.
- With a million points and five peaks, a key takes about 0.2 s and a fit about 3 s, or 6 s if they're Mixed.
  The spectrum's bytes and the last save stay in memory, which for those points is 14 MB and 170 MB.
- The search for a rival pauses the screen, and Esc can't stop it. It takes about 0.2 s with nine overlapping
  peaks and 1 s with twenty, and can take over ten seconds with 60 overlapping Mixed peaks.
