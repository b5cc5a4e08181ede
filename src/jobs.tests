import ./end_to_end/helpers { case_of }

test "jobs cover each snapshot's cells once, in order" {
  case = case_file.parse(case_of(each([6, 3, 1], [6291456, 2, 1], [401, 251, 161])))
  var index = 0
  for snapshot in 0..3 {
    var cell = 0
    while cell < case.grid.stored_count() {
      job = job_at(index, case, Cuts {})
      expect job.snapshot == snapshot and job.from == cell and cell % 64 == 0
      (cell, index) = (job.to, index + 1)
    }

    expect cell == case.grid.stored_count()
  }
}
