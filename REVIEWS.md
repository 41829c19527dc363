# Reviews

## 2027-01-07, at c15594c
**One bug, a small one.** I read the code, and ran the built program on a pseudo-terminal. The wobble
below is +1, +1, −1, −1, repeated from the first point, and the screen is 80 by 24.

### The bug
**With the whole spectrum in view, its first or last point can vanish, even if it's a spike.**
- **Input.** x = 100.3, 101.3, ..., 500.3. y is 110 at the first point, and 10 + 0.5 × the wobble at the
  others. Open it, and press `>`. Then press `r`.
- **The right answer.** There's nowhere to pan to, so the plot stays as it is, and the range keeps all 401
  points. SPEC.md says that "a narrow spike stays visible when zoomed out", and so does rule 2.
- **What it did.** After `>` the spike is gone from the plot and the strip, and the y axis shrinks to the
  noise. After `r` it says "range 100.3 to 500.3, 400 points", so a fit leaves out the point at 100.3. The
  saved range starts at 100.30000000000007. If a fit had settled over everything, `>` and `r` also drop its
  verdict and errors. `0` brings the spike back, but not the range.
- **Other ways there.** With x = 400, 401, ..., 4000 and the same y, press `+` `,` `,` `-`. With 401 evenly
  spaced x from 153.75 to 3511.79 and the spike at the last, press `+` `-`. Those two keys hid a spike at an
  end in 39 of 200 spectra whose ends were random numbers with two decimals.

### What else I tried
- **Whole sessions by single keys.** 200 spectra of three bands, with uneven or falling x and curved
  baselines, fitted a band at a time and then all together. All 800 files had just the points in their
  range. Two of the 200 last fits had an area over five errors off, and both came with a warning.
- **Odd data.** Repeats at four or five x, x in log steps, peaks of 1e9 and 10 together, offsets of 1e12,
  a clipped peak, a cosmic ray, a peak against a dip, and 15 small files with odd numbers or separators.
- **The terminal.** Resizing from 1 by 1 to 500 by 150, Ctrl-Z during a fit and in S's box, a hangup,
  redirected input and output, a paste, function and control keys, and 16 or 256 colors.
- **Files.** Permissions kept by a save, a hard link to the results, a working folder that's renamed, a
  spectrum replaced during a run, odd names for it and for --out, and a million points with 12 peaks.
- **Not tried.** Files and folders that refuse access, since I ran as root.

### For the owner to decide
The seven in the review below still stand. These two are new, and neither breaks a written rule.

1. **A second scan or a stray spike silences the warning of a missing peak.** On x = 0 to 400, take
   10 + 0.5 × the wobble, and Gaussians of width 20 at 190 (height 50) and 212 (height 20). Fit just one
   Gaussian, from center 190, width 20 and height 40, and it warns of a pattern. Now add a second copy of
   the scan to the file, 8 higher. It says only "Settled", with area 1471 ±30, where the truth is 1064.
   Adding 300 to the one point at 350 silences it too, with 1407 ±135. Should it still warn?
2. **On a terminal of 16 colors, peaks 6, 8 and 10 are all bright yellow.** That's with TERM set to xterm or
   linux. With 256 colors, 20 peaks all differed. Should README.md ask for 256?

## 2027-01-06, at f1ef6de
**No bug found.** I read the code, and ran the built program on a pseudo-terminal.

### What I tried
- **Names for S.** About 50, with spaces, other scripts, a paste, 255 and 256 bytes, folders, dangling
  and looping links, a pipe, a full device, and ten spellings of the spectrum or links to it.
- **Saving.** Two bands, undoing back to the first, returning to an earlier name, two runs saving under
  one name at once, a save during a fit, a write that fails partway, and a spectrum that was deleted or
  came from a pipe. On a million points, s and S wrote the same bytes.
- **Fits.** 800 made-up bands of one to four peaks or dips, of all three shapes, with locks, sharing, and
  units from 1e-12 to 1e7. 26 couldn't be told apart, and 774 settled, none with an area over five
  errors off. Where there was real noise, a separate calculation gave the same errors. Also surplus
  peaks, data with no noise, flat data, gaps, a peak cut off at the edge, and wild first guesses.
- **Keys.** 320 runs of 120 random commands, on screens from 50 by 14 to 200 by 60, with no panic.
- **Reading.** Headings that look like data, the same data twice, a file cut short, other encodings and
  line endings, and the program's own results.

### For the owner to decide
Each of these is as README.md or NOTES.md describes it, but could hurt a user. The worst is first. The
spectrum s.txt, its two bands and the wobble are those of the ticket "Save under a name that I type".

1. **A spectrum that's renamed during a run can be saved over.** Open s.txt, rename it to t.txt, and save
   by S as t.txt. It asks only "There's already a file called t.txt", and y replaces the measurements.
   Rule 7 says never. Should the spectrum be known by more than its name?
2. **s replaces a band that has no errors, without asking.** Fit the first band with Gaussians at 1348 and
   1352 (width 20, height 25), which can't be told apart, and save by S as low.csv. Fit the second band
   and press s in place of S. low.csv loses the first band's verdict, baseline and curve. Should it ask?
3. **q doesn't ask about a band that was never saved.** Fit both bands, save by S only after the second,
   and press q. It quits, though no file has the first band's errors or curve. It also quits without
   asking if the last save's file has been deleted. Should it ask?
4. **Sharing lines that aren't quite alike misleads silently.** On x = 0 to 400, take 10 + 0.5 × the wobble
   and Gaussians of height 100 at 185 (width 30) and 215 (width 30.6), and share the widths. It says only
   "Settled", with areas 3244 ±5 and 3206 ±5. The truth is 3193 and 3257. The last ticket accepted this.
5. **A narrow line of counts can get errors that are far too small.** For 5,000 counts on 10, 3 points
   wide in a range of 1,000, 16 of 200 areas were over five errors off, 7 of them with no remark. Should
   it warn when a peak has so few points?
6. **Some lines that aren't measurements are read as if they were.** A heading of two numbers, such as
   `30 2` for the rows and columns, becomes a point, and `1,,5` is read as x = 1, y = 5. Nothing is said.
   Should an empty field be refused?
7. **Esc can't stop the search for a rival.** With 60 overlapping Mixed peaks on 3,120 points, the screen
   stood at "Esc stops it" for 16 s after Esc was pressed. With 40 Lorentzians the whole fit took 4 s.
