# peakfit

Fits Gaussian, Lorentzian and mixed peaks and a baseline to a spectrum, in the terminal, a step at a
time while you watch the residuals shrink. It needs a font that has Braille characters.

    stet build
    tmp/main sample/spectrum.txt

The file has two columns of numbers, x and y, separated by spaces, tabs, commas or semicolons. A minus
may be typeset, as − or –. A line with an empty column between its numbers, such as `2,,500`, is refused,
but an empty column between tabs isn't noticed. A heading of just two numbers counts as a measurement,
unless it starts with `#`.

## Try it
The sample is made up, and its heading lists the true peaks. To untangle its lumpy band:

1. Move the cursor to about 1390 and press `[`, then to about 1720 and press `]`.
2. Press `g` near 1500, `g` near 1440 and `l` near 1550.
3. Press `z` to zoom to the range, and `f` to fit. It settles at 1492, 1440 and 1541.
4. Press `s` to save `spectrum.txt.fit.csv` in the working folder. `--out FILE` names another place.

The bump at 1763 is two peaks that the data can't tell apart, and the line at 1900 is one point.

| Keys | What they do |
|-|-|
| `←` `→`, `,` `.` | Move the cursor by one column, or by eight |
| `<` `>` | Pan |
| `+` `-`, `0`, `z` | Zoom in, out, to everything, to the range |
| `[` `]`, `r` | Start or end the fit's range at the cursor, or take the view as the range |
| `g` `l` `m` | Drop a Gaussian, a Lorentzian or a Mixed peak at the cursor |
| `b` | Put the baseline through the data at the cursor |
| `Tab`, `v` | Select the next row of the table, or the next value in it. Shift goes back |
| `↑` `↓`, `Enter`, `k` | Nudge the selected value, type it, lock or unlock it |
| `j` | Share the selected width or mix, or stop sharing it |
| `t`, `x` | Switch the selected peak's shape, or delete it |
| `f`, `Esc`, `u` | Fit, stop, undo |
| `s`, `S` | Save, or save under a name that you type |
| `?`, `q` | List the keys, quit |

Each peak is shaded in its own color, and their sum is red. A width is the full width at half height,
and an area includes the tails beyond the range. The baseline is `level + slope·d + bend·d²`, where d
is the distance from the x that's shown beside it. Its bend starts out locked at 0.

The fit is least squares, by the Levenberg-Marquardt method. It ends by saying that it **settled**,
that it **stalled**, that it **can't tell two peaks apart**, or that the data don't pin one down. The
± figures are standard errors. It warns you if the residuals have a pattern. Where x values repeat, as
with a second scan in the file, it also looks for one in the average residual at each x.

Every point counts the same in the fit, though the noise of counts grows with the signal. So if the rms
residual within half a width of a peak's center is over twice the whole range's, that peak's errors are
multiplied by the ratio, and it tells you that they're **widened**.

Peaks outside the range count toward the curve, but aren't moved. A settled fit names each one that's
larger than the rms residual anywhere in the range, since it was **taken as exact**. If it's only a rough
guess, widen the range to take it in.

Before it says that it settled, it fits each pair of overlapping peaks again, mirrored and swapped.
If that gives quite different peaks that fit about as well, it says that it can't tell them apart, and
where the other fit has them. Move them there and fit again to compare. If you know which side a peak
is on, lock its center. If the other fit is far better, it says that it stalled, gives no errors, and
tells you where to move the two peaks. It names only their centers, so if that leads back to the same
fit, try trading their widths and heights too.

The saved file has four CSV tables: the verdict, the peaks, the baseline, and the curve at each
measurement in the range. A save replaces the whole file. It asks first, unless the file is this run's
own last save, unchanged since, and has no errors for a peak that's now outside the range.

It refuses to save over the spectrum, or over any file that has exactly the bytes that you opened, even a
copy. But a spectrum that's both renamed and edited during a run is like any other file, and a yes
replaces it.

## A file for each band
`S` saves under a name that you type, and from then on `s` saves there too. To keep two of the sample's
bands in two files, each with its errors and its curve:

1. Take the range from about 1070 to 1280, press `l` near 1180, and `f`.
2. Press `S`, type `low.csv`, and press `Enter`.
3. Take the range from about 1390 to 1720, drop the lumpy band's three peaks as above, and press `f`.
4. Press `S`, type `high.csv`, and press `Enter`. Nothing is asked, and `low.csv` stays as it was.

The name is used just as you type it, so no ending is added and `~` isn't your home folder. Unless it
starts with `/`, it's relative to the working folder. Its folders have to exist. If there's already a
file of that name, `S` asks by the rule above, so it does ask before you go back to `low.csv`. If nothing
is written, `s` goes on saving where it did.

## Mixed peaks, and lines that are alike
A Mixed peak has a fifth value, its mix, from 0 for a Gaussian to 1 for a Lorentzian. With
`u = 2·(x − center) / width`:

    curve = height · (mix / (1 + u²) + (1 − mix) · 2^(−u²))
    area  = height · width · (mix · π/2 + (1 − mix) · √(π / (4·ln 2)))

So the mix is the Lorentzian's share of the height. Some programs give its share of the area.

To say that lines are alike, select the width or the mix of each, and press `j`. All shared widths are
one value, and all shared mixes are another. The first keeps its number, and later ones take it. Typing,
nudging or locking one does so for all. A fit counts it once and gives it one error, the largest that any
of its peaks would get. If a peak outside the range shares it, the fit holds it as if locked, and says so.

The table marks values as `locked` and `shared`, or `L` and `S` if it's short of room. With several Mixed
peaks the errors need about 90 columns, but the file always has them. Its peaks table ends with `mix`,
`mix_error` and `shared`.

For example, on the sample, with the same range as above:

1. Press `m` near 1500, then `V` to select its mix, and `j` to share it. Do the same near 1440.
2. Press `m` near 1550, and `f`. The shared mix settles at 0.05 ±0.03 and the third at 0.98 ±0.03, as
   they should for two Gaussians and a Lorentzian.

### How far these errors can be trusted
Each row is 1,000 made-up bands, fitted from rough guesses. A band has three Mixed lines, 30 points wide
and 0.8 to 1.5 widths apart, with even noise of about 0.7% of their height. "Misled" counts the fits that
had an area over five errors from the truth, and "silently" those of them that had no remark.

| The lines | Shared | Typical miss in area | Areas within two errors | Misled | Silently |
|-|-|-:|-:|-:|-:|
| Alike | nothing | 1.6% | 95% | 0 | 0 |
| Alike | mix | 0.5% | 96% | 0 | 0 |
| Alike | both | 0.2% | 96% | 0 | 0 |
| One is 2% wider | both | 0.9% | 32% | 527 | 526 |
| One is 5% wider | both | 2.2% | 6% | 969 | 696 |
| One is 20% wider | both | 9.2% | 1% | 1,000 | 143 |
| One's mix is 0.1 higher | both | 2.3% | 2% | 999 | 968 |
| One's mix is 0.3 higher | both | 6.7% | 0% | 1,000 | 281 |

In the first row, 95 fits couldn't tell the peaks apart, and gave no errors. All the others settled.
- **The errors take your word that shared lines are alike.** If they aren't quite, the errors stay small
  while the areas go wrong, often with no warning. Fit them unshared too. If the widths or the mixes then
  differ by more than about three of their errors, don't share them. If you aren't sure that they're
  alike, quote the unshared errors.
- **A mix at exactly 0 or 1 still counts as free,** so its error reaches only one way. For lines that are
  really at a limit the errors are a little large, and 96 to 99% of areas were within two. But a line
  whose tails are beyond either shape's ends there too, and no error covers that.
- **The mix is read from the tails,** so it and the area depend on the baseline's form and on the range.
  A real line, such as a Voigt profile, only comes close to this formula, and the errors leave that out.
- **A value that's held by a peak outside the range is taken as exact.**

## Where the verdict stops being trustworthy
"Settled" means that this is the best fit near your guess, and that a short search found no rival. It
doesn't mean that there is none. In 6,000 made-up bands of two or three peaks, fitted from rough
guesses with true values locked or with none, about 1 in 100 settled fits had a value more than five
of its errors from the truth. Take most care in these cases:
- **Peaks are closer than about a third of their width.** Many of the misses that had no warning were
  of this kind. Locking a value shrinks the errors, and can end a doubt that was deserved.
- **A locked value is wrong, or is on the wrong peak.** The errors take it as exact. The same goes for
  the number of peaks, their shapes, the baseline's form and any peak outside the range.
- **It warns of a pattern, or your noise is uneven or smoothed.** The errors and the search both assume
  even, independent noise.
- **It doesn't warn of a pattern, but there's a stray spike, or a second scan at other x values.** Either
  can still hide a pattern. The other way round, made-up scans at an offset, with next to no noise, can
  get the warning when no peak is missing.
- **You rely on widened errors.** The rule is a rough one. For a line of 5,000 counts on a background of
  10, 11 points wide in a range of 1,000, it left 1 fit in 1,000 over five errors off. But:
  - A peak with few points hides its noise, since the fit bends to them. At 5 points wide, 1 fit in 30
    was over five errors off, at 3 points 1 in 6, and at 2 points nearly all.
  - Up to a ratio of 2 nothing is widened or said. The ratio can't pass 2 if a quarter of the range's
    points are under the peak. In a range of six widths, 1 fit in 25 was over five errors off.
  - Errors are never narrowed, so a weak peak beside a strong one may get errors that are too large.
  - It can't tell noise from a wrong shape or a spike, and doesn't make the values any better.
- **The range has only a few more points than free values.** With under five to spare, it gives no
  errors. With five, 1 in 70 fits of a single peak was over five errors off.
- **Three or more peaks could be rearranged together.** The search starts from one pair at a time.
- **It can't tell two peaks apart, and names no other fit.** It doesn't search a pair that's already in
  doubt, so a far better fit may exist. If their shapes differ, try them the other way round.
- **It doubts some other peak.** A peak that has wandered off may have left its area to one that still
  has ± figures.

## What's proved, and what's tested
Proved:
- **The measurements.** A spectrum keeps every point that it's given, in order of x, and nothing that
  you do changes it. A running fit holds exactly those that are in the range, whatever is on the
  screen. Reading them from the file is only tested.
- **Steps.** A step changes the values only if that lowers the rms residual over those points. This is
  checked on every step, and the proof is that no step skips the check. The formulas for the curve and
  the rms are only tested.
- **Locks.** No step of a fit and no command changes a locked value by a single bit, or takes its lock
  off, with three exceptions. Unlocking frees just the selected value, in each peak that shares it.
  Deleting removes just the selected peak. Undo goes back to what you had. Which key gives which
  command is only tested.
- **Sharing and mixes.** After every command and every step, all shared widths are the same to the last
  bit, and are locked or free together. So are all shared mixes. Every mix is from 0 to 1. The same holds
  in a rival fit, and neither a step nor a rival changes what's shared. Which number a value takes when
  it's shared, and holding one for a peak outside the range, are only tested.
- **The verdict.** It's "settled" only if the fit passed its test for settling and no peak is in doubt.
  A fit that ends by itself without passing, or whose search returns a far better fit, has the verdict
  "stalled", a message that begins with that word, and no errors. A verdict is kept only while the
  values and the range are those that it was about. No step changes which peaks count as in the range.
  The test for settling, finding the doubts and the other wording are only tested.
- **Few points.** A fit gives errors only if it has at least five more points than free values. Counting
  the free values is only tested.
- **Rivals.** A rival is another fit, found by mirroring or swapping two peaks. It keeps your locks, and a
  fit that's reported with one is never "settled". Whether it's about as good or far better is checked
  each time, on all the points in the range. One that's far better, beyond rounding, is never called
  about as good. The formula that compares them is only tested. So are finding a rival, telling it from
  the same peaks renumbered, and reporting one that's about as good.
- **Undo.** Every change to the values or the range is recorded, a whole fit once, as it starts. Undo
  restores the last record exactly. Stopping a fit keeps its last step.
- **Spikes.** The plot is given every point in view, on a y axis that cuts none of them off. The stroke
  for a column reaches from the lowest point that it's given to the highest. The rest of the way from
  the points to the dots on the screen is only tested, and so is the residual strip. Panning a view of
  exactly the whole spectrum changes nothing. That other moves lead back to that view is only tested.
- **Saving.** What's saved is made from the current values, range and verdict, and nothing but a save
  changes any file. Without your yes, a save only creates a file, or replaces one that's found to have
  the very bytes of this run's last save. A change that another program makes in the instant after that
  check can still be lost. That the file has been written when it says "Saved" is only tested. So are
  what the file says, which key means yes, and finding the peaks whose errors would be lost.
- **Your spectrum.** Before a save replaces any file, even after your yes, it has found that this isn't
  the file under the name that you opened, and that it doesn't have the bytes that were read from there.
  A spectrum that's moved there after that check, while the results are being written, can still be lost.
  That a refusal asks nothing and says why is only tested.
- **Names.** A save writes the same text whatever its name, and writes under no other name. If the name
  is a symbolic link, that means the file that it leads to. The name that `s` uses changes only when a
  save succeeds, to that save's name, and undo leaves it alone. Another name counts as the last save's
  only if the system says that both lead to the same file. Taking the name from the box, and that other
  keys leave it alone, are only tested.

Only tested:
- Spikes and dips, by reading each point's dot back off the plot and the strip, on screens of many
  sizes, in partial views and under peaks.
- That a full view has every point however you got there, and that a view against an end has that end's
  point, after random moves over spectra with random ends.
- That the file has the screen's values, errors, locks, sharing, verdict and remarks, after random keys
  and for each verdict, including fits that really stall.
- That fits find the sample's true peaks, that the standard errors match the scatter of repeated
  measurements, and that values with errors are seldom far from the truth, on 600 of the bands above.
- That a fit finds the best mix and the best shared values, counts each once, and lands exactly on a
  limit that's best. That a shared value has one error, and that errors cover the truth for alike lines.
- That errors are widened by the rule above, and then cover the truth for Poisson counts.
- That a missing peak is warned of, and that repeated scans at any offsets don't hide it.
- That just those neighbors are named whose saved curve is above the rms residual.
- That clear peaks with each other's shapes stall, and settle once they're moved as it says.
- That a second fit has the same doubts, that clear bands get no rival, and that a narrow band's rival
  is found in a long range.
- That s asks just when something would be lost, after random work and changes by another program.
  That S does too, and that the files under other names keep their bytes.
- That no save replaces the spectrum, after random moves, copies and links of it, even while s asks.
- That q asks whenever the peaks or the verdict differ from what was last saved.
- The keys, and random keys against the locks and undo.

With a million points and five peaks, a key takes about 0.2 s and a fit about 3 s, or 6 s if they're
Mixed. The search for a rival pauses the screen once as a fit ends, for about 0.2 s with nine overlapping
peaks and 1 s with twenty. The spectrum's bytes and the last save are kept in memory to compare with
files, which for those points is 14 MB and 170 MB.
