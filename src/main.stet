// blowup CASE SNAPSHOT...
//
// Checks the input, has the snapshots scanned, and chooses the exit code.
import cli
import io
import system
import ./domain { NoCellToCheck }
import ./inputs { BadFile, Series, check_sizes, printable_name, read_case, read_domain }
import ./jobs { Progress, run_job, scan_snapshots }
import ./options { Options }
import ./order
import ./report { Form, Report }
import ./scan { Cuts }
import ./store { SparePages, Spares }
import ./tracking { Tracker }

const exit_clean = 0
const exit_bad_cells = 1
const exit_trouble = 2

// Returns the exit code.
fn run(options: Options, cuts: Cuts) -> u8 {
  // A run that left a snapshot out is never called clean.
  claim if succeeds and result == exit_clean {
    last check_sizes returned sized and sized.cut_off is none
  }

  // Nor is one that skipped every cell.
  claim if succeeds and result == exit_clean {
    any read_domain(described, _) returned declared {
      any cell in 0..described.grid.stored_count() { not declared.skipped.has(cell) }
    }
  }

  // A snapshot that's cut off is never scanned.
  claim before run_job(job, _, _, _, _) {
    job.snapshot < options.snapshots.size - 1
      or (last check_sizes returned sized and sized.cut_off is none)
  }

  case = read_case(options.case)

  // This finds a wrong size before a long scan, and a wrong grid before memory is taken for it.
  series = check_sizes(options.snapshots, case.snapshot_bytes)
  domain = read_domain(case, options.mask)
  checked_count = domain.checked_count(case.grid)
  names = options.snapshots.map(printable_name)
  if order.warning(names) is some(warning) { io.print_error("blowup: warning: {warning}") }

  report = Report { case, names }
  io.with_stdout(add => report.heading(checked_count, add))
  Progress { findings, form, .. } =
    scan_snapshots(series.whole, case, domain, cuts, report, options.form())
  if series.cut_off is some(last) { io.with_stdout(add => report.cut_off(last, add)) }
  print_summary(report, findings.tracker, form)
  exit_code(findings.tracker, series)
}

fn print_summary(report: Report, tracker: Tracker, take form: Form) {
  match take form {
    :full | :full_with_cells => io.with_stdout(add => report.full_summary(tracker, add))
    :short(ranking) => {
      worst = ranking.worst(tracker)
      io.with_stdout(add => report.short_summary(tracker, worst, add))
    }
  }
}

fn exit_code(tracker: Tracker, series: Series) -> u8 {
  if tracker.outbreak_count > 0 { return exit_bad_cells }

  // The only damage may be in the snapshot that was left out, so the run can't be called clean.
  if series.cut_off is none { exit_clean } else { exit_trouble }
}

fn main() -> u8 { command(Cuts {}) }

fn command(cuts: Cuts) -> u8 {
  options = cli.read<Options>("blowup", reject_repeats: true) catch e { return cli.report(e) }
  with Spares = SparePages() { run(options, cuts) } catch failure {
    message = match failure {
      BadFile(bad) => "{bad.name}: {bad.problem}"
      NoCellToCheck(_) => "there's no cell to check, since each is solid, unused or a ghost"
      io.Error(e) => "{e.unquoted()}"
    }

    io.report(exit_trouble, "blowup: {system.unquoted_line(message)}")
  }
}
