# Notes

## Rules that must always hold
1. A cell that I declared solid or unused never counts as a failure, whatever is stored in it.
2. The bad cell counts are exactly what I'd get by checking each value in turn.
3. Every bad cell is in exactly one region, with all the bad cells that it's joined to and no others.
4. A region is called fresh if, and only if, it touches no bad cell of the snapshot before. Any other is traced to an outbreak whose damage it touches, and none that it touches was larger in the snapshot before.
5. A `touches:` line names every boundary, seam and box that the outbreak touches, no other, and none twice.
6. What wasn't checked is never called clean. A run that checks no cell never exits with 0, and a snapshot that couldn't be read whole, going by its size and time, is never reported as clean.
7. Apart from its heading and its cell numbers, the report is the one that I'd get by cutting the ghosts out of the snapshots, the mask and the case. So nothing that's stored in a snapshot's ghosts ever changes it.
8. A cut-off last snapshot adds only its size to the report, whatever is stored in it. Every count, region and outbreak is what I'd get by leaving it off the list.
9. `--top` changes only what's shown: every count, number and size agrees with the full report.
10. No outbreak that's left out of the ranking had a greater peak than one that's in it.
11. Whether I'm warned about the order depends only on the numbers in the snapshots' names.

## Other rules that a user would notice
These are the ones that neither SPEC.md nor README.md gives.

### Bad values
- Only a large value is extreme, and never a tiny one. The comparison is exact, so a value that equals its limit isn't extreme, while the `f32` nearest to 0.1 is above a limit of 0.1.
- -0 isn't negative.
- A bad value is counted once, under the first of undefined, infinite, extreme and negative that applies.

### Outbreaks
- Outbreaks are numbered by snapshot, and then by the order of their first cells in the file.
- Every region of the first snapshot is fresh, and the summary says that it may have begun earlier.
- Damage is a new outbreak if it jumps over a whole good cell between two snapshots, or comes back after a snapshot in which nothing near it was bad.
- Boundaries and seams are only labels, and even a thin wall doesn't stop damage. Regions join across them, and a region just behind one from earlier damage is spreading.
- When damage from several outbreaks joins, its line names them all once. It stays with the one that it's traced to, even if it splits again.
- An outbreak that loses only some of its regions to a merge hasn't ended, and nothing has taken it in. So `took in:` can count fewer than the full report's `merged with` lists.
- The oldest outbreak that one took in may be younger than itself.
- A `touches:` line has the case's boundaries, seams, solids and unused boxes, each in the order declared, then the grid's own sides, and then the mask's cells. Places of one kind and name are listed where the first that's touched comes.
- The bounds of a region that crosses a periodic side cover all the real cells of that axis.

### The case file
- A case describes one structured grid. A grid of several blocks has to be stored as one array, with its seams declared.
- An unknown key is an error, and so are two fields with one name.
- A surface that meets the real cells only along an edge has no face of one, so it's refused. One that lies inside the ghosts is refused on a periodic axis too, and isn't moved to the far side.

### The command line and its files
- Giving an option twice is an error, so there can be only one mask.
- A mask has to be a file, and not a pipe.
- A snapshot that's listed twice is read twice.
- For the warning about the order, two numbers are compared as floats if either has an exponent, and one that's too large for a float never counts down. Other numbers are compared exactly.
- Only a regular file, or a link to one, can be cut off. A device such as `/dev/null` is refused.
- Whether the last snapshot is cut off is decided once, before the scan. It's still left out if it's finished later, and one that's cut short later stops the run with 2.
- A large snapshot is read in parts. Removing it between two of them stops the run with 2, as replacing it does, and the report then ends at the snapshot before.
