# Reviews

## 2027-01-07, at a4d8f5d
**No bug found.**

### What was tried, on the built program
- About 17,000 random runs, against a model written for this review. The full report, the `--top` one
  and the exit code all matched. The runs mixed precisions, layouts, byte orders, values at their limits,
  ghosts, periodic sides, boxes, masks, merges, ties, `--cells` and a cut-off last file. About 1,100 had
  between 40,000 and 1.5 million cells.
- The 24 given cases, and README.md's example.
- Links, pipes, folders, devices, odd file names, a snapshot given twice, a full disk for the output,
  and mistakes in the options and the case file.
- A snapshot that's cut short, finished, written over, replaced or removed during the scan.
- 4.9 billion cells, 32,000 snapshots, 2,000 fields, 93,750 seams, 2 million outbreaks that merge at
  once, and speckle on flat and thin grids of 16 million cells. The slowest took 10 s.

### For the owner to decide
Each of these follows README.md or NOTES.md, but could hurt a user. Unless it says otherwise, the grid
is 8 x 1 x 1 with one `f32` field.

1. **`step_*.raw` still gives no report if the numbers aren't padded.** With step_1.raw to step_9.raw
   whole and step_10.raw cut off, the shell doesn't put step_10.raw last. All that's printed is
   `step_10.raw: has 8 bytes, but the case calls for 32`. Should the warning about the order come too?
2. **Steps such as `run2.9` and `run2.11` are traced backwards with no warning.** Cell 3 is bad in the
   first, and cells 0-6 in the second. `run2.*` says that the outbreak "began in run2.11 as 7 cells",
   while the right order gets the warning. Should names that can be read both ways always get one?
3. **A run that checks no cell is called clean.** `"solids": [{"name": "desk"}]`, with its axes
   forgotten, covers the whole grid. A snapshot of nothing but NaNs is then `clean`, with exit code 0,
   and the only sign is `checking 0 of 8 cells`. Should that be refused?
4. **A clean snapshot and then a cut-off one exit with 2, where the ticket gives 0.** This is NOTES.md's
   open question. The report ends with `No bad cells in 1 snapshot.`, and standard error is empty, so
   the code alone doesn't tell a script this from a refusal.

### Limits that the owner has already accepted
These behave as described, and can still mislead.

- A file of the full size that was never filled is `clean`, with 0. So was a 4 GB one that gained a NaN
  through a memory mapping during the scan.
- Two cells at -1e-12 took in an outbreak of one NaN, and were blamed for a grid full of NaNs. `--top`
  names the real one under `took in:`, but the full report's summary leaves it out.
- A new NaN just behind a thin wall from earlier damage is called spreading. Damage that skips a cell, or
  that wraps around past `unused` cells, is called fresh.

### What's called proved
README.md said it was proved that a snapshot is only left out if it's the last and is short. But in a
copy whose `run` always drops the last snapshot, the four claims of `run` and `check_sizes` still prove.
They say which file may be called cut off, and no claim says that all the others are scanned. README.md
now gives that as only tested. Its other rules match their claims.

## 2027-01-07, a second review, at a1c249d
**Two bugs, both in the warning about the snapshots' order.** Each lets damage be traced backwards with no
warning. No count, region or outbreak was wrong for the order that was given.

### Bugs
1. **There's no warning if the names differ before the numbers that count down.**
   - Input: README.md's example, with step_4.raw and step_5.raw renamed to restart_4.raw and restart_5.raw,
     as after a restart. `blowup example/room.json tmp/room/*.raw` then has restart_5.raw before step_1.raw.
   - Right: one warning. NOTES.md promises it "if the numbers in two neighboring names count down", going
     by "the first number in which the two differ", and those are 5 and 1.
   - Seen: standard error is empty, and the report says `3 outbreaks in 5 snapshots. The first began in
     restart_4.raw as 2,152 cells`. There were two, and the first began in step_2.raw as 2 cells. The
     warning is also missed for a cut-off file, as in `step_0100.raw crash_0050`.
2. **A spare 0 in one number changes how the names' other numbers are read.**
   - Input: `from_0.00/t_0.5.raw from_0.00/t_0.25.raw from_0.50/t_0.75.raw`, which is the order of `ls -v`.
     The grid is 8 x 1 x 1 with one `f32` field. Cell 3 is a NaN at 0.25, and cells 0-6 are later.
   - Right: a warning that 0.5 is given before 0.25, and none for the right order. NOTES.md only takes a
     number as a step if "that number ends in a spare 0 in some name", and none after `t_` does.
   - Seen: no warning, and `The first began in from_0.00/t_0.5.raw as 7 cells`. The right order gets the
     warning instead. With the folders named from_0 and from_0.5, both orders are judged rightly.

### What was tried, on the built program
- About 2,700 random runs against a new model, with `--cells` and with `--top`, all of which matched. Each
  snapshot was large enough to be read in two to four parts, and damage, boxes and masked cells were put
  where parts and pieces meet. The runs had up to 1,100 fields, mixed faults, limits among the tiniest
  floats, 4 GB headers, 2 GB footers, cut-off files, and `STET_CORES` from 1 to 256.
- 60 more under valgrind, which stood in for a processor without AVX-512.
- About 70 odd case files: repeated keys, nulls, huge and fractional numbers, a byte-order mark, other
  encodings, deep nesting, and names in other scripts.
- A mask of 4.6 GB (11 s and 7 GB), terrain made of a million boxes (3 s), and 250,000 buildings on a flat,
  speckled grid (6 s).
- Standard input as a file, the program piped into itself, its own output as the last snapshot, closed
  outputs, and a stalled reader of the report, which cost no more memory.

### For the owner to decide
1. **Boxes that share a name can flood even the short report.** NOTES.md says that the name is listed once
   for each. With 62,500 boxes named "terrain" under a fresh outbreak that fills the grid, `--top 1` prints
   two `touches:` lines of 1 MB each. Should a name be listed just once?
2. **`"x": null` counts as an axis that's left out.** So a script that fails to fill in a solid's place gets
   the first review's case 3, in which NaNs are `clean`. A null `limit` or `solids` is refused. Should this be?
