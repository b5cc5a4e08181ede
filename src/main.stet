// blowup CASE SNAPSHOT...
//
// Opens the files and prints the report. Only the scan, which reads a snapshot that it's given,
// also reaches outside the program.
import cli
import cores
import io
import system
import ./bitmap { Bitmap }
import ./case_file { Case }
import ./domain { Domain, NoCellToCheck }
import ./findings { Findings }
import ./inputs { BadFile, check_sizes, open_sized, printable_name, read_case, read_domain }
import ./options { Options }
import ./order
import ./plain { Snapshot }
import ./report { Form, Report }
import ./scan { Cuts, Part }
import ./store { SparePages, Spares }

const exit_clean = 0
const exit_bad_cells = 1
const exit_trouble = 2

// A stretch of one snapshot's cells, which one core scans.
data Job { snapshot: Size, from: Size, to: Size }

// `stat` says which version of the file the part came from.
data Done { job: Job, part: Part, stat: io.Stat }

fn job_at(index: Size, case: Case, cuts: Cuts) -> Job {
  (cell_count, job_cells) = (case.grid.stored_count(), scan.job_cells(case, cuts))
  jobs_each = cell_count.ceil_div(job_cells)
  from = index % jobs_each * job_cells
  Job { snapshot: index / jobs_each, from, to: min(from + job_cells, cell_count) }
}

// The solver may still be writing, so a file that changes meanwhile is refused.
fn run_job(job: Job, file: cli.File, case: Case, skipped: Bitmap, cuts: Cuts) -> Done {
  // A part is the plain check's answer for the job's cells of this file.
  claim never uses files except [files.read]
  claim if succeeds {
    result.job == job and result.part.from == job.from and result.part.to == job.to
  }

  claim every contents: List<u8> {
    if succeeds and io.holds(file.path().display(), contents) {
      contents.size == case.snapshot_bytes
        and result.part.matches(Snapshot { case, skipped, contents })
    }
  }

  opened = open_sized(file, case.snapshot_bytes)
  opened.fail_if_changed(() => {
    part = scan.scan(opened, case, skipped, job.from, job.to, cuts)
    Done { job, part, stat: opened.stat() }
  })
}

// `stat` is that of the first part of the snapshot that's coming in.
data Progress { findings: Findings, form: Form, stat: io.Stat? = none }

// Takes the next part, and reports on its snapshot if that's the last one.
fn Progress.add(edit self, take done: Done, file: cli.File, cells: Domain, writer: Report) {
  if done.job.from == 0 { @stat = done.stat }
  if @stat != done.stat { fail io.error(file.path(), :changed) }

  @findings.add(take done.part)
  if done.job.to < writer.case.grid.stored_count() { return }

  @findings.finish_snapshot(cells, next => {
    if edit @form is :short(ranking) { ranking.carry_over(next) }
  })

  if edit @form is :short(ranking) { ranking.add_fresh(@findings) }
  io.with_stdout(add => writer.snapshot(@findings, @form, add))
  @findings.start_snapshot()
}

fn warn_of_order(names: [Text]) {
  at = order.first_step_back(names) else return
  pair = "{names[at - 1]} is given before {names[at]}"
  io.print_error("blowup: warning: {pair}. Snapshots are taken in the order given.")
}

// Returns the exit code.
fn run(options: Options, cuts: Cuts) -> u8 {
  // A run that left a snapshot out is never called clean.
  claim if succeeds and result == exit_clean {
    last check_sizes returned sized and sized.cut_off is none
  }

  // Nor is one that skipped every cell.
  claim if succeeds and result == exit_clean {
    any read_domain(described, _) returned declared {
      any cell in 0..described.grid.stored_count() { not declared.skipped.has(cell) }
    }
  }

  // A snapshot that's cut off is never scanned.
  claim before run_job(job, _, _, _, _) {
    job.snapshot < options.snapshots.size - 1
      or (last check_sizes returned sized and sized.cut_off is none)
  }

  case = read_case(options.case)

  // This finds a wrong size before a long scan, and a wrong grid before memory is taken for it.
  series = check_sizes(options.snapshots, case.snapshot_bytes)
  cells = read_domain(case, options.mask)
  checked_count = cells.checked_count(case.grid)
  names = options.snapshots.map(printable_name)
  warn_of_order(names)
  writer = Report { case, names }
  io.with_stdout(add => writer.heading(checked_count, add))

  // All the cores share one snapshot, so only one is in memory. While a core joins up its regions
  // and reports on it, the others go on to the next.
  (progress, _) = cores.fold_stream(
    0,
    (edit index) => {
      job = job_at(replace(edit index, index + 1), case, cuts)
      if job.snapshot < series.whole.size { job } else { none }
    },
    :in_order,
    Progress { findings: Findings(case, cuts), form: options.form() },
    (take job) => run_job(job, series.whole[job.snapshot], case, cells.skipped, cuts),
    (edit so_far, take done) => so_far.add(done, series.whole[done.job.snapshot], cells, writer),
  )

  if series.cut_off is some(last) { io.with_stdout(add => writer.cut_off(last, add)) }

  tracker = progress.findings.tracker
  match take progress.form {
    :full | :full_with_cells => io.with_stdout(add => writer.full_summary(tracker, add))
    :short(ranking) => {
      worst = ranking.worst(tracker)
      io.with_stdout(add => writer.short_summary(tracker, worst, add))
    }
  }

  if tracker.outbreak_count > 0 { return exit_bad_cells }

  // The only damage may be in the snapshot that was left out, so the run can't be called clean.
  if series.cut_off is none { exit_clean } else { exit_trouble }
}

fn main() -> u8 { command(Cuts {}) }

fn command(cuts: Cuts) -> u8 {
  options = cli.read<Options>("blowup", reject_repeats: true) catch e { return cli.report(e) }
  with Spares = SparePages() { run(options, cuts) } catch failure {
    message = match failure {
      BadFile(bad) => "{bad.name}: {bad.problem}"
      NoCellToCheck(_) => "there's no cell to check, since each is solid, unused or a ghost"
      io.Error(e) => "{e.unquoted()}"
    }

    io.report(exit_trouble, "blowup: {system.unquoted_line(message)}")
  }
}
