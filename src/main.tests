// Starts the real main on a simulated machine, and tests how a run ends. The other tests of the
// whole command are in end_to_end/, which has a file for each subject, and in order.tests.
import server/scenarios { CommandResult, run_command, start_command }
import ./end_to_end/helpers { draw, duct }

// Runs the scene on a machine that has the command, and a file named "case".
pub fn with_case(case: Str, scene: fn()) {
  scenarios.run(main, autostart: false, files: [("case", case)], scene)
}

// The same, for a scene that writes its own case.
pub fn with_machine(scene: fn()) { scenarios.run(main, autostart: false, scene) }

// The same, but even a small snapshot takes several jobs.
pub fn with_small_jobs(scene: fn()) { scenarios.run(main_in_small_jobs, autostart: false, scene) }

// Each piece is one block, and each job is one to three pieces, depending on the fields.
fn main_in_small_jobs() -> u8 { command(Cuts { piece_bytes: 1, job_bytes: 600 }) }

test "a clean run exits with 0" with scenarios {
  with_case(duct, () => {
    draw("a", "...... ...... ......")
    expect run_command("case a") == CommandResult {
      stdout: "Grid 6 x 3 x 1: checking 18 of 18 cells\n\na: clean\n\nNo bad cells in 1 snapshot.\n",
    }
  })
}

test "one bad cell in a long run is enough to exit with 1" with scenarios {
  with_case(duct, () => {
    draw("good", "...... ...... ......")
    draw("bad", "...... ..N... ......")
    before = each(0, 150, 300)
    result = run_command("case{" good".repeat(before)} bad{" good".repeat(300 - before)}")
    expect result.exit_code == 1 and result.stdout.contains("\n1 outbreak in 301 snapshots.")
  })
}

test "a reader that goes away ends the tool with 141" with scenarios {
  with_case(duct, () => {
    draw("a", "...... ...... ......")
    process = start_command("case a")
    process.close_output()
    expect process.wait_for_exit(1m) == 141
  })
}
