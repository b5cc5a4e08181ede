// Shares the scan of the snapshots among the cores, and reports on each as its last part comes in.
import cli
import cores
import io
import ./bitmap { Bitmap }
import ./case_file { Case }
import ./domain { Domain }
import ./findings { Findings }
import ./inputs { open_sized }
import ./plain { Snapshot }
import ./report { Form, Report }
import ./scan { Cuts, Part }

// A stretch of one snapshot's cells, which one core scans.
pub data Job { snapshot: Size, from: Size, to: Size }

// `stat` says which version of the file the part came from.
data Done { job: Job, part: Part, stat: io.Stat }

fn job_at(index: Size, case: Case, cuts: Cuts) -> Job {
  (cell_count, job_cells) = (case.grid.stored_count(), scan.job_cells(case, cuts))
  jobs_each = cell_count.ceil_div(job_cells)
  from = index % jobs_each * job_cells
  Job { snapshot: index / jobs_each, from, to: min(from + job_cells, cell_count) }
}

// The solver may still be writing, so a file that changes meanwhile is refused.
pub fn run_job(job: Job, file: cli.File, case: Case, skipped: Bitmap, cuts: Cuts) -> Done {
  // A part is the plain check's answer for the job's cells of this file.
  claim never uses files except [files.read]
  claim if succeeds {
    result.job == job and result.part.from == job.from and result.part.to == job.to
  }

  claim every contents: List<u8> {
    if succeeds and io.holds(file.path().display(), contents) {
      contents.size == case.snapshot_bytes
        and result.part.matches(Snapshot { case, skipped, contents })
    }
  }

  opened = open_sized(file, case.snapshot_bytes)
  opened.fail_if_changed(() => {
    part = scan.scan(opened, case, skipped, job.from, job.to, cuts)
    Done { job, part, stat: opened.stat() }
  })
}

// `stat` is that of the first part of the snapshot that's coming in.
pub data Progress { findings: Findings, form: Form, stat: io.Stat? = none }

// Takes the next part, and reports on its snapshot if that's the last one.
fn Progress.add(edit self, take done: Done, file: cli.File, domain: Domain, report: Report) {
  if done.job.from == 0 { @stat = done.stat }
  if @stat != done.stat { fail io.error(file.path(), :changed) }

  @findings.add(take done.part)
  if not @findings.has_every_part() { return }

  @findings.finish_snapshot(domain, next => {
    if edit @form is :short(ranking) { ranking.carry_over(next) }
  })

  if edit @form is :short(ranking) { ranking.add_fresh(@findings) }
  io.with_stdout(add => report.snapshot(@findings, @form, add))
  @findings.start_snapshot()
}

// All the cores share one snapshot, so only one is in memory. While a core joins up its regions and
// reports on it, the others go on to the next.
pub fn scan_snapshots(
  files: [cli.File],
  case: Case,
  domain: Domain,
  cuts: Cuts,
  report: Report,
  take form: Form,
) -> Progress {
  (progress, _) = cores.fold_stream(
    0,
    (edit index) => {
      job = job_at(replace(edit index, index + 1), case, cuts)
      if job.snapshot < files.size { job } else { none }
    },
    :in_order,
    Progress { findings: Findings(case, cuts), form },
    (take job) => run_job(job, files[job.snapshot], case, domain.skipped, cuts),
    (edit so_far, take done) => so_far.add(done, files[done.job.snapshot], domain, report),
  )

  progress
}
