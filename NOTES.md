# Notes

## Open questions
None.

## Rules that must always hold
1. A cell that I declared solid or unused never counts as a failure, whatever is stored in it.
2. The bad cell counts are exactly what I'd get by checking each value in turn.
3. A region is called fresh if, and only if, it touches no bad cell of the snapshot before.
4. Every bad cell is in exactly one region, with all the bad cells that it's joined to and no others.
5. Spreading damage is traced to an outbreak that it really came from: one whose damage it touches. None that it touches was larger in the snapshot before.
6. A `touches:` line names every boundary, seam and box that the outbreak touches, no other, and none twice.
7. A snapshot that couldn't be read whole is never reported as clean. That goes by the file's size and time, since there's no checksum or end mark. So a change that keeps both goes unnoticed, and a file that was never filled reads as zeros.
8. With ghost layers, apart from its heading and its cell numbers, the report is the one that I'd get by cutting the ghosts out of the snapshots, the mask and the case.
9. Nothing that's stored in a ghost cell of a snapshot ever changes the report.
10. No outbreak that's left out of the ranking had a greater peak than one that's in it.
11. `--top` changes only what's shown: every count, number and size agrees with the full report.
12. Every count, region and outbreak is what I'd get by leaving a cut-off last snapshot off the list.
13. Nothing that's stored in a cut-off file changes the report. Only its size does.
14. Whether I'm warned about the order depends only on the numbers in the snapshots' names.
15. A run that checks no cell never exits with 0.

## Other rules that a user would notice
- Snapshots are bare arrays on one structured grid, which a case file describes. A grid of several blocks has to be stored as one array, with its seams declared.
- Touching is by face, edge or corner, also across a periodic side. Damage that jumps over a whole good cell between two snapshots is a fresh outbreak.
- Only a large value is extreme, and never a tiny one.
- A bad value is counted once, under the first of undefined, infinite, extreme and negative that applies.
- -0 isn't negative, and a value that equals its limit isn't extreme. The comparison is exact, so the `f32` nearest to 0.1 is above a limit of 0.1.
- Every region of the first snapshot is fresh, and the summary says that it may have begun earlier.
- Damage that comes back after a snapshot in which nothing near it was bad is a new outbreak.
- Outbreaks are numbered by snapshot, and then by the order of their first cells in the file.
- When damage from several outbreaks joins, its line names them all once. It's traced to the one that had the most cells in the snapshot before, in all its regions together, and a tie goes to the lowest number. It stays with that one even if it splits again.
- An outbreak that loses only some of its regions to a merge hasn't ended, and nothing has taken it in. So `took in:` can count fewer than the full report's `merged with` lists.
- The oldest outbreak that one took in may be younger than itself.
- `--top` has no upper limit. Beyond its N, outbreaks that have ended aren't kept in memory.
- Boundaries and seams are only labels, and even a thin wall doesn't stop damage. Regions join across them, and a region just behind one from earlier damage is spreading.
- A `touches:` line has the case's boundaries, seams, solids and unused boxes, each in the order declared, then the grid's own sides, and then the mask's cells. Places of one kind and name are listed where the first that's touched comes.
- The bounds of a region that crosses a periodic side cover all the real cells of that axis.
- A surface that meets the real cells only along an edge has no face of one, so it's refused. One that lies inside the ghosts is refused on a periodic axis too, and isn't moved to the far side.
- For the warning about the order, two numbers are compared as floats if either has an exponent, and one that's too large for a float never counts down. Other numbers are compared exactly.
- Whether the last snapshot is cut off is decided once, before the scan. It's still left out if it's finished later, and one that's cut short later stops the run with 2.
- Only a regular file, or a link to one, can be cut off. A device such as `/dev/null` is refused.
- A large snapshot is read in parts. If it's replaced or removed between two of them, the run stops with 2, and the report ends at the snapshot before.
- A snapshot that's listed twice is read twice.
- A snapshot or a mask has to be a file, and not a pipe.
- There can be only one mask. Giving an option twice is an error.
- An unknown key in the case file is an error, and so are two fields with one name.
