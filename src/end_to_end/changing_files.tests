// Snapshots that the solver is still writing while they're scanned.
import tasks
import server/scenarios { run_command, write_file }
import ../main { with_case, with_small_jobs }
import ./helpers { case_of, draw, duct, nonnegative_p, results_with_interference }

// This cuts the file's bad value off.
test "a snapshot that's cut short during the run is never reported as clean" with scenarios {
  with_case(duct, () => {
    results = results_with_interference(
      "case a",
      prepare: () => draw("a", "...... ...... .....N"),
      interfere: () => draw("a", "...... ......"),
    )
    for result in results {
      expect not result.stdout.contains("clean")
      expect result.exit_code == if result.stdout.contains("a: 1 bad cell") { 1 } else { 2 }
    }

    expect results.size > 4
  })
}

// The last file is finished, or is cut short.
test "a last snapshot that changes size is checked whole, left out or refused" with scenarios {
  (whole, short) = ("...... ...... .....N", "...... ......")
  (at_first, later) = each((short, whole), (whole, short))
  with_case(duct, () => {
    draw("a", "...... ...... ......")
    draw("b", whole)
    checked = run_command("case a b")
    draw("b", short)
    left_out = run_command("case a b")

    results = results_with_interference(
      "case a b",
      prepare: () => draw("b", at_first),
      interfere: () => draw("b", later),
    )
    for result in results {
      if result != checked and result != left_out {
        expect at_first == whole and result.exit_code == 2
        expect result.stderr.starts_with("blowup: b: ") and not result.stdout.contains("b: ")
      }
    }

    expect results.has(checked) and results.has(left_out)
  })
}

// The bad value moves from the last cell to the first. A scan that mixed the two versions would
// find none. The first grid takes one job, and the other three.
test "a snapshot that's written over during the run is never reported as clean" with scenarios {
  cell_count = each(150, 400)
  with_small_jobs(() => {
    write_file("case", case_of([cell_count, 1, 1], fields: nonnegative_p))
    results = results_with_interference(
      "case a",
      prepare: () => draw("a", ".".repeat(cell_count - 1) + "N"),
      interfere: () => {
        _ = tasks.sleep(1s)  // so that the file's time differs
        draw("a", "N" + ".".repeat(cell_count - 1))
      },
    )
    for result in results {
      if result.exit_code == 2 {
        expect result.stderr.contains("changed") and not result.stdout.contains("a: ")
      } else {
        expect result.exit_code == 1 and result.stdout.contains("a: 1 bad cell in")
      }
    }

    expect results.any(result => result.exit_code == 2)
  })
}
