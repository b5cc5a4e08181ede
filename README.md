# Simulation Blowup Locator

When a flow simulation fails overnight, it leaves many snapshots of its grid, and the last ones are full of
broken numbers. `blowup` finds the cells where those first appeared. It joins the bad cells of each snapshot
into regions, tells a fresh outbreak from damage that has only spread, and says which boundary or grid seam
each outbreak touches. That's usually the clue to what went wrong.

## Try it
These commands build the program, make up five snapshots of a ventilated room, and ask for the worst outbreak.
Run them from the top of the project.

    stet build -o tmp/blowup
    python3 example/make_snapshots.py tmp/room
    tmp/blowup --top 1 example/room.json tmp/room/step_*.raw

The report gives each snapshot's counts, and ends with the outbreak that wrecked the run.

    The worst 1 of 2 outbreaks:
      outbreak 1 (peak of 6,942 cells in tmp/room/step_5.raw), which began in tmp/room/step_2.raw as 2 cells within x 31-32, y 12, z 6
        values: 2 negative k
        touches: seam "block 1/2", solid "desk"
        sizes: 2 -> 298 -> 2,152 -> 6,942
        fate: 6,942 cells now
    Not listed: 1 outbreak, with 102 cells now.

So the run began to fail in step 2, when k turned negative where a seam meets the desk.

Without `--top 1` you get the full report, which lists every region. It begins like this, and ends by tracing
the last snapshot's damage to its outbreaks.

    Grid 64 x 32 x 24: checking 48,384 of 49,152 cells

    tmp/room/step_1.raw: clean
    tmp/room/step_2.raw: 2 bad cells in 1 region (1 fresh, 0 spreading)
      values: 2 negative k
      fresh outbreak 1: 2 cells within x 31-32, y 12, z 6
        values: 2 negative k
        touches: seam "block 1/2", solid "desk"
    tmp/room/step_3.raw: 298 bad cells in 1 region (0 fresh, 1 spreading)
      values: 298 negative k
      spreading from outbreak 1: 298 cells within x 27-36, y 8-16, z 4-10

## Running it on your own simulation
Describe your grid and fields in [a case file](#the-input). Then name that file, followed by the snapshots,
[oldest first](#the-snapshots-order). A last snapshot that the crash
[cut off](#a-last-snapshot-thats-cut-off) is left out.

    blowup [--top N | --cells] [--mask FILE] CASE SNAPSHOT...

- `--top N` gives a short report that ranks the N worst outbreaks. N is any whole number of 1 or more.
- `--cells` makes the full report list every cell of each fresh outbreak too. It can't be used with `--top`.
- `--mask FILE` names a file that marks solid and unused cells one by one.

The command exits with 0 if all the snapshots are clean, 1 if any has bad cells, and 2 if the input can't be
used.

## Reading the report
A *region* is a group of bad cells that are joined by touching. It's a *fresh outbreak* if it touches no bad cell
of the snapshot before, and otherwise it's *spreading*.

Cells are numbered from 0, and `x 31-32` includes both ends. Two things touch if they share a face,
an edge or a corner. A `touches:` line lists each kind and name once, however many places share it. So a
seam and a solid with one name are two entries, while a boundary that you name `x-min` and the grid's own
are one.

An outbreak's *size* in a snapshot is the number of bad cells that are traced to it there, in all its
regions together. A region that touches the damage of several outbreaks is traced to the one whose size
was greatest in the snapshot before, and a tie goes to the lowest number. Size is all that counts, so a
large harmless patch can take in a small real outbreak.

### Reading the ranking
Outbreaks are ranked by their peak size, even if they've ended, and a tie goes to the lowest number. The
peak's snapshot is the first with that size.

- `values:` and `touches:` are from when the outbreak was fresh.
- `sizes:` has its first six sizes, and then `...` if it lasted longer.
- `fate:` is its last size, unless that fell to 0. Then it `merged into` the outbreak of a region that
  touched its last damage, or the lowest-numbered of several. If none did, it's `gone`.
- `took in:` counts any outbreaks that merged into this one, however indirectly, and names the oldest.
  If the worst outbreak began harmlessly, the real one may be among those, so try a larger N.
- `Not listed:` counts the other outbreaks, and their cells in the last snapshot.

## What's proved, and what's only tested
A rule that's proved holds for every input, within [the limits below](#where-the-proofs-stop). One that's only
tested has held for the inputs that were tried. SPEC.md's three rules are all proved: declared cells never
count, the counts are exact, and a fresh region touches no earlier damage.

| Subject | What's proved | What's only tested |
|-|-|-|
| Skipped cells | No solid, unused or ghost cell is counted or put in a region, whether the case or the mask declares it. No other cell is skipped. A run that skips every cell never exits with 0. | Such a run is refused before anything is reported, and one cell is enough to go on. The heading's count of checked cells is right. Ghost layers, and whatever they hold, change only the heading and the cell numbers. |
| Counts | A snapshot's number of bad cells, and its number of each fault in each field, are those of checking each value in turn. That holds for every precision, byte order, layout and header. | A field's limit is rounded down to an `f32` correctly. An outbreak's own `values:` line is right. |
| Regions | Cells touch if, and only if, they share a face, an edge or a corner, also across a periodic side. Every bad cell is in one region, and no other cell is in any. Bad cells that touch are in the same region, and a chain of touching bad cells joins any two cells of a region. | The number of regions is right, and so are each one's size, bounds and listed cells. |
| Outbreaks | A region is fresh if, and only if, it touches no bad cell of the snapshot before. Any other is traced to an outbreak that it touches: the one that was largest in the snapshot before, or in a tie the lowest-numbered. An outbreak's size is the sum of its regions' sizes. | The number of fresh regions is right, and so is each outbreak's number. The line for merged damage names the right other outbreaks, and the summary is right. |
| `touches:` lines | Looking up what a row of bad cells touches finds every such boundary, seam and box, and no others. Listing each kind and name of those once loses none, adds none and repeats none. | All of an outbreak's cells are looked up, and the grid's own sides are in the right places. The mask's cells are named if they're touched. What's found reaches the line, in order. |
| The ranking | Of the sizes that the ranking is given, no outbreak that's left out had a greater peak than one that's listed. The peaks are listed greatest first. | It's given the right sizes from every snapshot, and never overstates a peak. It lists the right number of outbreaks, settles ties and dates each peak correctly. Its `sizes:`, `took in:`, `fate:` and `Not listed:` lines are right. Every count, number and size agrees with the full report. |
| A cut-off snapshot | A snapshot is only called cut off if it's the last of several, and was a file with too few bytes. It's then not scanned, and the run doesn't exit with 0. | Such a file is never refused instead, and its line is right. The rest of the report is the one without that file, whatever it holds. |
| The snapshots' order | Nothing is proved. | The warning follows its rule, and depends only on the numbers in the names. |

### Where the proofs stop
- They start after the options and the case file are parsed, and end before the report is put into words. So
  the parsing, the refusal of every null and the report's wording are only tested. So is the exit code, beyond
  what the table says.
- They cover scanning each part of a snapshot, and putting the parts together, but not handing out that
  work. So it's only tested that every whole snapshot is scanned, in the order given, and that each part
  gets the right file and the right cells to skip.
- They suppose that a file doesn't change while it's read. Every run
  [checks for that](#a-snapshot-thats-still-being-written), and checks each file's size.
- Nothing is proved about crashes, time or memory.

Every run also checks that a snapshot's parts arrive in order and cover the grid, and that its regions' sizes
add up to its number of bad cells. Only a bug could break those, and the program would then stop.

## The input
A snapshot is a file of bare floats, in which x changes fastest, then y, then z. The case is a JSON
file that describes them, such as [example/room.json](example/room.json).

| Key | What it gives | Default |
|-|-|-|
| `grid` | The number of cells that are stored along x, y and z, with any ghosts | required |
| `precision` | `"f32"` or `"f64"` | required |
| `fields` | The fields, in the order they're stored | required |
| `layout` | `"planar"` for one whole field after another, or `"interleaved"` for cell after cell | `"planar"` |
| `byte_order` | `"little"` or `"big"` | `"little"` |
| `header_bytes`, `footer_bytes` | Bytes to skip at each end of a snapshot | 0 |
| `periodic` | The axes whose two sides are joined, such as `["y"]` | none |
| `ghost_layers` | How many layers of cells at each end of x, y and z are ghosts, such as `[1, 0, 0]` | `[0, 0, 0]` |
| `boundaries`, `seams` | Named surfaces between cells | none |
| `solids`, `unused` | Named boxes of cells that are never checked | none |

A field has a `name`. Its value is bad if it's *undefined* (a NaN), *infinite*, *extreme* (larger in
size than the field's `limit`, which is 1e20 by default), or *negative* in a field that has
`"nonnegative": true`. A cell is bad if any of its values is.

Surfaces and boxes are placed on grid lines, and cell i lies between lines i and i + 1. So
`"x": [24, 40]` covers cells 24 to 39, `"x": 32` is the surface between cells 31 and 32, and an axis
that's left out means the whole of it. An axis that's `null` is refused, like any other null. The grid's
own sides need no declaring: they're the boundaries `x-min`, `x-max` and so on, or on a periodic axis a
seam such as `y-wrap`.

For shapes that aren't boxes, `--mask` takes a file with one byte for each cell, in a snapshot's
order: 0 for air, 1 for solid and 2 for unused.

If the boxes, the mask and the ghosts together leave no cell to check, the run is refused with 2, before
anything is reported. One cell is enough.

### The snapshots' order
Snapshots are always taken in the order given, and a wrong order traces the damage backwards. A shell's `*`
puts step_10.raw before step_2.raw, so list names that aren't padded in one of these ways.

    blowup case.json step_{1..10}.raw
    blowup case.json $(ls -v step_*.raw)

`ls -v` only suits whole numbers, since it puts t_0.5 before t_0.25. After a restart, list each series in
turn, as in `$(ls -v step_*.raw) $(ls -v restart_*.raw)`.

The first two neighboring names that count down get a warning on standard error.

- Only their numbers are compared, whatever text is around them: the first with the first, the second
  with the second, and so on. Those in folders count, and so does the 32 of `.f32`.
- The first pair that's written differently decides. If there's none, the names don't count down.
- A number has no sign, and may be a time such as `0.25` or `5e-05`. So `2.9` is later than `2.11`.
- But if the first number of any snapshot's name ends in a spare 0, as `2.10` does and `2.0` doesn't, what
  follows the point in each name's first number is read as a step. Likewise for the second, and so on. So
  `a/case2.10 b/case2.9` counts down.

**Names can't settle the order, so the warning is only a guess.** `run2.11 run2.9` gets none, and a right
order may get a needless one, as when a restart counts from 1 again.

### A last snapshot that's cut off
A solver often dies while it's writing. The last snapshot on the command line is *cut off* if it's a file
with fewer bytes than the case calls for, even none, and even if only some of its footer is missing. If at
least one snapshot comes before it, it's left out, and gets one line after theirs and before the summary.

    s4: cut off at 1,000 of 1,200 bytes, and left out

- Both numbers count any header and footer. None of its values are checked, so only its size matters.
- The rest of the report is that of the snapshots before it, with `--top`, `--cells` and `--mask` too. So
  the summary doesn't count it, and "now" means the last whole snapshot.
- The exit code is 1 if those have bad cells. **If they're all clean, it's 2 and not 0,** since the only
  damage may be in the file that was left out. The report is given either way.
- Its name still counts for the warning about the snapshots' order. Nothing else is written to standard
  error.

These are refused with 2, before anything is reported:

- a short snapshot that's the only one, or that isn't the last, such as a step_10.raw that the shell put
  [before step_2.raw](#the-snapshots-order);
- a snapshot that's too long, missing, a folder or a pipe, even the last;
- a mask of the wrong size.

### Ghost cells
If the solver stores ghost cells around the real grid, give them in `ghost_layers`, and not as `unused`.
Unused cells at the ends of a periodic axis keep its sides apart, so damage that wraps around would be
called a fresh outbreak. Say that an axis has n stored cells, and g layers at each end.

- The snapshots and the mask include the ghosts. Cells and grid lines are numbered as they're stored,
  in the case file and in the report.
- A ghost is never checked, and has no name in a `touches:` line. The heading's grid and total include
  the ghosts, and its count of checked cells doesn't. A ghost's byte in the mask has to be 0, 1 or 2,
  but has no effect.
- The grid's own sides are the lines g and n - g. On a periodic axis those are one seam, and the cells
  g and n - g - 1 are neighbors.
- A boundary, seam or box is cut down to the real grid. It's refused if that leaves a box no real
  cell, or a surface no face of one. So an inlet on the first side is at line g, and not 0.
- Each axis needs at least one real cell.

### A snapshot that's still being written
Stop the solver before you run this. A snapshot whose size or modification time changes while it's scanned, or
that's replaced between two of its parts, ends the run with 2. But a snapshot has no checksum or end mark, so two
things go unnoticed.

- A change that keeps the size and the time isn't seen, as when a solver writes through a memory mapping.
- A file that was given its full size and never filled reads as zeros, and so as clean.

## Speed
[bench/make_load.py](bench/make_load.py) writes a failed run of 24 snapshots of 384 MB, in which a
speckled outbreak grows to over half of the cells and 15,000 regions. On four cores, that list given
four times over (37 GB, cached) takes about 2.4 s and 26 MB. Just reading it takes 1.8 s.

All the cores read and classify, but one at a time joins up regions and writes the report. The
largest region is kept as a bitmap, so what costs the most is speckle that doesn't join up: eight
snapshots of 8 million cells take 0.3 s with 30% of the cells bad at random, and 1.5 s and 90 MB with
5%. `STET_CORES` limits the number of cores.

`--top 10` or `--top 10000` takes about as long as the full report, or less. It keeps about 140 bytes more
for each living outbreak, and no more than N of those that have ended. Only a ranking that isn't short
costs more: listing all of several hundred thousand outbreaks takes up to twice as long, and all of 4
million takes five times as long.

## Working on the code
[NOTES.md](NOTES.md) has the rules that must always hold, and some finer points of behavior. A change has to pass
`stet prove --thorough`, and then `stet test --thorough --scripts`.

A run goes through the modules of [src/](src) in this order.

1. `run` in main.stet takes the command line from options.stet. It has inputs.stet read the case (case_file.stet),
   check the snapshots' sizes and find the cells to skip (domain.stet).
2. jobs.stet shares each snapshot among the cores. On each, scan.stet reads a part, values.stet classifies its
   values, and symptoms.stet remembers what's wrong with each bad cell.
3. findings.stet puts the parts together in a set of cells (volume.stet). Then regions.stet joins those up,
   tracking.stet traces the regions to outbreaks, and evidence.stet finds what the fresh ones touch.
4. For `--top`, ranking.stet keeps the worst outbreaks. Last, report.stet puts it all into words.

[src/plain.stet](src/plain.stet) defines the value-by-value check. The claims of `read_domain` in inputs.stet,
`run_job` in jobs.stet and [src/findings.stet](src/findings.stet) tie the program to it, and the longer lemmas
are in [src/proofs/](src/proofs). That check, the other spec functions, the tests' model and their plain searches
look like copies of the code. Keep them apart from it, or one slip would change both.

### The tests
- A module's own tests are in it or beside it. For instance, src/regions.tests compares the regions with a plain
  search's, and src/order.tests has all the tests of the warning about the order.
- [src/end_to_end/](src/end_to_end) runs the whole command on a simulated machine, with a file for each subject.
  To add a test, start it with `with_case` from src/main.tests, and write its input with helpers.tests.
  - generated.tests compares both reports whole with a plain model's, on made-up simulations. Some of those take
    several jobs for each snapshot. Others have ghost layers or a cut-off snapshot, and are also compared with
    the same simulation without them.
  - changing_files.tests cuts a snapshot short, finishes it or writes over it at each file operation in turn.
- The scripts in [test/](test) run the built program.
  - run.sh tries the exit codes, and real folders, links and pipes.
  - large.py uses snapshots of 8 million cells, some with solids, a mask, periodic sides, ghosts, a header and
    interleaved fields. It also times a case with 16,000 boundaries, seams and boxes.
  - top.py compares the short report with one that's worked out from the full report's words, and measures its
    memory as 2 million outbreaks begin and end.
