// blowup CASE SNAPSHOT...
//
// Opens the files and prints the report. Only the scan, which reads a snapshot that it's given,
// also reaches outside the program.
import cli
import cores
import io
import printf
import system
import ./bitmap { Bitmap }
import ./case_file { Case, InvalidCase }
import ./domain { Domain, NoCellToCheck, UnknownCode, is_in_a_box }
import ./findings { Findings }
import ./order
import ./plain { Snapshot }
import ./ranking { Ranking }
import ./report { Report }
import ./scan { Cuts, Part }
import ./store { SparePages, Spares }

const exit_clean = 0
const exit_bad_cells = 1
const exit_trouble = 2

// Finds the broken values in a flow simulation's snapshots, and the cells where they began.
// Exits with 0 if all are clean, 1 if any has bad cells, and 2 if the input can't be used.
// A last snapshot that's cut off is left out, and then it exits with 2 if the others are clean.
data Options {
  case: cli.File,        // a JSON file that describes the grid and the fields
  snapshots: Snapshots,  // the raw results, oldest first
  mask: cli.File?,       // a byte for each cell: 0 is air, 1 is solid and 2 is unused
  cells: Bool,           // list every cell of each fresh outbreak
  top: Top?,             // give a short report, which ranks the N worst outbreaks
} where top is none or not cells, "--top can't be used with --cells"

type Snapshots = List<cli.File> where it.size > 0

// How many outbreaks to list. A number that's too large for a Size still means all of them.
data Top { count: Size }

Top is Shown {
  fn text(self) -> Text { "{@count}" }
}

Top is FromText {
  misfit = "must be a whole number of 1 or more"

  fn read(text: Str) -> Top? {
    count = try text.parse_size_clamped()
    if count >= 1 { Top { count } } else { none }
  }
}

Options is cli.Cli {
  case as "CASE", snapshots as "SNAPSHOT", mask as "--mask FILE", top as "--top N"
}

// A file that could be read, but doesn't hold what it should.
data BadFile { name: Text, problem: Text }

fn read_case(file: cli.File) -> Case {
  case_file.parse(io.read(file.path())) catch InvalidCase(e) {
    fail BadFile { name: file.text(), problem: e.message }
  }
}

fn open_sized(file: cli.File, expected_bytes: Size) -> io.File {
  claim if succeeds { result.name == file.path().display() }
  claim every contents: List<u8> {
    if succeeds and io.holds(file.path().display(), contents) { contents.size == expected_bytes }
  }

  opened = io.open(file.path())
  if opened.stat().kind is :folder { fail opened.error(:is_folder) }
  size = opened.size()
  if size != expected_bytes {
    problem = "has {size} bytes, but the case calls for {expected_bytes}"
    fail BadFile { name: file.text(), problem }
  }

  opened
}

// Returns the size of a regular file that has too few bytes. It doesn't open the file.
fn size_if_short(file: cli.File, expected_bytes: Size) -> Int? {
  claim never uses files except [io.stat]

  stat = try io.stat(file.path())
  if stat.kind is :file and stat.size < expected_bytes { stat.size } else { none }
}

spec fn has_size(file: cli.File, bytes: Size) -> Bool {
  every contents: List<u8> {
    if io.holds(file.path().display(), contents) { contents.size == bytes }
  }
}

// Returns the last snapshot's size if it's cut off, and refuses any other wrong size.
fn check_sizes(snapshots: [cli.File], expected_bytes: Size) -> Int? {
  // Only the last of several is left out, and only if it was seen to be a short file of that size.
  claim never uses files except [files.read]
  claim if succeeds and result is some(size) {
    snapshots.size > 1 and size < expected_bytes and any io.stat(path) returned some(stat) {
      path.display() == snapshots[snapshots.size - 1].path().display()
        and stat.kind is :file
        and stat.size == size
    }
  }

  // Every snapshot that's kept had the right size.
  claim if succeeds {
    every index, file in snapshots {
      (result is not none and index == snapshots.size - 1) or has_size(file, expected_bytes)
    }
  }

  for index, file in snapshots {
    may_be_cut_off = index > 0 and index == snapshots.size - 1
    if may_be_cut_off and size_if_short(file, expected_bytes) is some(size) { return size }
    _ = open_sized(file, expected_bytes)
  }

  none
}

fn read_domain(case: Case, mask: cli.File?) -> Domain {
  // The cells that are skipped are just the ghosts, and those that a box or the mask declares.
  claim never uses files except [files.read]
  claim every codes: List<u8> {
    if succeeds
        and (if mask is some(file) { io.holds(file.path().display(), codes) } else { true }) {
      every cell in 0..case.grid.stored_count() {
        is_masked = mask is not none and codes.get(cell) != 0
        result.skipped.has(cell)
          == (case.grid.is_ghost(cell) or is_masked or is_in_a_box(cell, case.landmarks, case.grid))
      }
    }
  }

  var domain = Domain(case)
  file = mask else return domain
  opened = open_sized(file, case.grid.stored_count())
  codes = opened.read_exact(0, case.grid.stored_count()) else fail opened.error(:changed)
  domain.apply_mask(codes, case.grid) catch UnknownCode(e) {
    fail BadFile { name: file.text(), problem: "byte {e.offset} is {e.code}, and not 0, 1 or 2" }
  }

  domain
}

// A stretch of one snapshot's cells, which one core scans.
data Job { snapshot: Size, from: Size, to: Size }

// `stat` says which version of the file the part came from.
data Done { job: Job, part: Part, stat: io.Stat }

fn job_at(index: Size, case: Case, cuts: Cuts) -> Job {
  (cell_count, job_cells) = (case.grid.stored_count(), scan.job_cells(case, cuts))
  jobs_each = cell_count.ceil_div(job_cells)
  from = index % jobs_each * job_cells
  Job { snapshot: index / jobs_each, from, to: min(from + job_cells, cell_count) }
}

// The solver may still be writing, so a file that changes meanwhile is refused.
fn run_job(job: Job, file: cli.File, case: Case, skipped: Bitmap, cuts: Cuts) -> Done {
  // A part is the plain check's answer for the job's cells of this file.
  claim never uses files except [files.read]
  claim if succeeds {
    result.job == job and result.part.from == job.from and result.part.to == job.to
  }

  claim every contents: List<u8> {
    if succeeds and io.holds(file.path().display(), contents) {
      contents.size == case.snapshot_bytes
        and result.part.matches(Snapshot { case, skipped, contents })
    }
  }

  opened = open_sized(file, case.snapshot_bytes)
  opened.fail_if_changed(() => {
    part = scan.scan(opened, case, skipped, job.from, job.to, cuts)
    Done { job, part, stat: opened.stat() }
  })
}

// `stat` is that of the first part of the snapshot that's coming in.
data Progress { findings: Findings, ranking: Ranking?, stat: io.Stat? = none }

// Takes the next part, and reports on its snapshot if that's the last one.
fn Progress.add(edit self, take done: Done, file: cli.File, cells: Domain, writer: Report) {
  if done.job.from == 0 { @stat = done.stat }
  if @stat != done.stat { fail io.error(file.path(), :changed) }

  @findings.add(take done.part)
  if done.job.to < writer.case.grid.stored_count() { return }

  @findings.finish_snapshot(cells, next => {
    if edit @ranking is some(ranks) { ranks.carry_over(next) }
  })

  if edit @ranking is some(ranks) { ranks.add_fresh(@findings) }
  io.with_stdout(add => writer.snapshot(@findings, add))
  @findings.start_snapshot()
}

fn warn_of_order(names: [Text]) {
  at = order.first_step_back(names) else return
  pair = "{names[at - 1]} is given before {names[at]}"
  io.print_error("blowup: warning: {pair}. Snapshots are taken in the order given.")
}

// Returns the exit code.
fn run(options: Options, cuts: Cuts) -> u8 {
  // A run that left a snapshot out is never called clean.
  claim if succeeds and result == exit_clean { last check_sizes returned none }

  // Nor is one that skipped every cell.
  claim if succeeds and result == exit_clean {
    any read_domain(described, _) returned declared {
      any cell in 0..described.grid.stored_count() { not declared.skipped.has(cell) }
    }
  }

  // A snapshot that's cut off is never scanned.
  claim before run_job(job, _, _, _, _) {
    job.snapshot < options.snapshots.size - 1 or last check_sizes returned none
  }

  case = read_case(options.case)

  // This finds a wrong size before a long scan, and a wrong grid before memory is taken for it.
  cut_off_at = check_sizes(options.snapshots, case.snapshot_bytes)
  files = options.snapshots[..options.snapshots.size - if cut_off_at is none { 0 } else { 1 }]

  cells = read_domain(case, options.mask)
  checked_count = cells.checked_count(case.grid)
  names = options.snapshots.map(file => printf.replace_control_chars(file.text()))
  warn_of_order(names)
  writer = Report { case, names, lists_regions: options.top is none, lists_cells: options.cells }
  io.with_stdout(add => writer.heading(checked_count, add))

  // All the cores share one snapshot, so only one is in memory. While a core joins up its regions
  // and reports on it, the others go on to the next.
  (progress, _) = cores.fold_stream(
    0,
    (edit index) => {
      job = job_at(replace(edit index, index + 1), case, cuts)
      if job.snapshot < files.size { job } else { none }
    },
    :in_order,
    Progress {
      findings: Findings(case, cuts),
      ranking: options.top.map(top => Ranking(top.count)),
    },
    (take job) => run_job(job, files[job.snapshot], case, cells.skipped, cuts),
    (edit so_far, take done) => so_far.add(done, files[done.job.snapshot], cells, writer),
  )

  if cut_off_at is some(size) { io.with_stdout(add => writer.cut_off(size, add)) }

  tracker = progress.findings.tracker
  worst = if take progress.ranking is some(ranks) { ranks.worst(tracker) } else { none }
  io.with_stdout(add => writer.summary(tracker, worst, add))
  if tracker.outbreak_count > 0 { return exit_bad_cells }

  // The only damage may be in the snapshot that was left out, so the run can't be called clean.
  if cut_off_at is none { exit_clean } else { exit_trouble }
}

fn main() -> u8 { command(Cuts {}) }

fn command(cuts: Cuts) -> u8 {
  options = cli.read<Options>("blowup", reject_repeats: true) catch e { return cli.report(e) }
  with Spares = SparePages() { run(options, cuts) } catch failure {
    message = match failure {
      BadFile(bad) => "{bad.name}: {bad.problem}"
      NoCellToCheck(_) => "there's no cell to check, since each is solid, unused or a ghost"
      io.Error(e) => "{e.unquoted()}"
    }

    io.report(exit_trouble, "blowup: {system.unquoted_line(message)}")
  }
}
