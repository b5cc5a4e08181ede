# Reviews

## 2027-01-07, at a4d8f5d
**No bug found.**

### What was tried, on the built program
- About 17,000 random runs, against a model written for this review. The full report, the `--top` one
  and the exit code all matched. The runs mixed precisions, layouts, byte orders, values at their limits,
  ghosts, periodic sides, boxes, masks, merges, ties, `--cells` and a cut-off last file. About 1,100 had
  between 40,000 and 1.5 million cells.
- The 24 given cases, and README.md's example.
- Links, pipes, folders, devices, odd file names, a snapshot given twice, a full disk for the output,
  and mistakes in the options and the case file.
- A snapshot that's cut short, finished, written over, replaced or removed during the scan.
- 4.9 billion cells, 32,000 snapshots, 2,000 fields, 93,750 seams, 2 million outbreaks that merge at
  once, and speckle on flat and thin grids of 16 million cells. The slowest took 10 s.

### For the owner to decide
Each of these follows README.md or NOTES.md, but could hurt a user. Unless it says otherwise, the grid
is 8 x 1 x 1 with one `f32` field.

1. **`step_*.raw` still gives no report if the numbers aren't padded.** With step_1.raw to step_9.raw
   whole and step_10.raw cut off, the shell doesn't put step_10.raw last. All that's printed is
   `step_10.raw: has 8 bytes, but the case calls for 32`. Should the warning about the order come too?
2. **Steps such as `run2.9` and `run2.11` are traced backwards with no warning.** Cell 3 is bad in the
   first, and cells 0-6 in the second. `run2.*` says that the outbreak "began in run2.11 as 7 cells",
   while the right order gets the warning. Should names that can be read both ways always get one?
3. **A run that checks no cell is called clean.** `"solids": [{"name": "desk"}]`, with its axes
   forgotten, covers the whole grid. A snapshot of nothing but NaNs is then `clean`, with exit code 0,
   and the only sign is `checking 0 of 8 cells`. Should that be refused?
4. **A clean snapshot and then a cut-off one exit with 2, where the ticket gives 0.** This is NOTES.md's
   open question. The report ends with `No bad cells in 1 snapshot.`, and standard error is empty, so
   the code alone doesn't tell a script this from a refusal.

### Limits that the owner has already accepted
These behave as described, and can still mislead.

- A file of the full size that was never filled is `clean`, with 0. So was a 4 GB one that gained a NaN
  through a memory mapping during the scan.
- Two cells at -1e-12 took in an outbreak of one NaN, and were blamed for a grid full of NaNs. `--top`
  names the real one under `took in:`, but the full report's summary leaves it out.
- A new NaN just behind a thin wall from earlier damage is called spreading. Damage that skips a cell, or
  that wraps around past `unused` cells, is called fresh.

### What's called proved
README.md said it was proved that a snapshot is only left out if it's the last and is short. But in a
copy whose `run` always drops the last snapshot, the four claims of `run` and `check_sizes` still prove.
They say which file may be called cut off, and no claim says that all the others are scanned. README.md
now gives that as only tested. Its other rules match their claims.
