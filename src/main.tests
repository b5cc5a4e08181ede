// These tests run the real main on a simulated machine.
import random { Rng }
import server/scenarios { CommandResult, run_command, start_command }
import ./end_to_end/helpers { case_of, draw, duct, nonnegative_k, walls }

// Runs the scene on a machine that has the command, and a file named "case".
pub fn with_case(case: Str, scene: fn()) {
  scenarios.run(main, autostart: false, files: [("case", case)], scene)
}

// The same, for a scene that writes its own case.
pub fn with_machine(scene: fn()) { scenarios.run(main, autostart: false, scene) }

// The same, but even a small snapshot takes several jobs.
pub fn with_small_jobs(scene: fn()) { scenarios.run(main_in_small_jobs, autostart: false, scene) }

// Each piece is one block, and each job is one to three pieces, depending on the fields.
fn main_in_small_jobs() -> u8 { command(Cuts { piece_bytes: 1, job_bytes: 600 }) }

test "a clean run exits with 0" with scenarios {
  with_case(duct, () => {
    draw("a", "...... ...... ......")
    expect run_command("case a") == CommandResult {
      stdout: "Grid 6 x 3 x 1: checking 18 of 18 cells\n\na: clean\n\nNo bad cells in 1 snapshot.\n",
    }
  })
}

test "snapshots that seem out of order get one warning, and keep their order" with scenarios {
  with_case(duct, () => {
    for name in ["s10", "s9", "s8"] { draw(name, "...... ...... ......") }
    result = run_command("case s10 s9 s8")
    expect result.stdout.contains("s10: clean\ns9: clean\ns8: clean\n")
    expect result.stderr
      == "blowup: warning: s10 is given before s9. Snapshots are taken in the order given.\n"
  })
}

// Returns what's printed on standard error for clean snapshots with these names.
fn order_warning(names: [Text]) -> Text {
  for name in names { draw(name, "...... ...... ......") }
  run_command("case {names.join(" ")}").stderr
}

fn given_before(one: Str, other: Str) -> Text {
  "blowup: warning: {one} is given before {other}. Snapshots are taken in the order given.\n"
}

test "snapshots that are named by their times are judged by those times" with scenarios {
  with_case(duct, () => {
    // This is the order that a shell gives for t_*.raw.
    expect order_warning(["t_0.5.raw", "t_1.5.raw", "t_1.raw", "t_2.raw"])
      == given_before("t_1.5.raw", "t_1.raw")
    expect order_warning(["t_0.0001", "t_5e-05"]) == given_before("t_0.0001", "t_5e-05")
    expect order_warning(["t_5e-05", "t_0.0001", "t_0.1", "t_0.15", "t_0.2"]) == ""
  })
}

test "a restart that the shell puts first gets the warning" with scenarios {
  with_case(case_of([8, 1, 1]), () => {
    draw("restart_4.raw", ".EEEEE..")
    draw("restart_5.raw", "EEEEEEE.")
    draw("step_1.raw", "........")
    draw("step_2.raw", "...E....")
    stdout = """
      Grid 8 x 1 x 1: checking 8 of 8 cells

      restart_4.raw: 5 bad cells in 1 region (1 fresh, 0 spreading)
        values: 5 extreme p
      restart_5.raw: 7 bad cells in 1 region (0 fresh, 1 spreading)
        values: 7 extreme p
      step_1.raw: clean
      step_2.raw: 1 bad cell in 1 region (1 fresh, 0 spreading)
        values: 1 extreme p

      2 outbreaks in 4 snapshots. The first began in restart_4.raw as 5 cells within x 1-5, y 0, z 0
        touches: {walls}
      The first snapshot is already damaged, so its outbreaks may have begun earlier.
      The worst 1 of 2 outbreaks:
        outbreak 1 (peak of 7 cells in restart_5.raw), which began in restart_4.raw as 5 cells within x 1-5, y 0, z 0
          values: 5 extreme p
          touches: {walls}
          sizes: 5 -> 7
          fate: gone in step_1.raw
      Not listed: 1 outbreak, with 1 cell now.

      """
    expect run_command("--top 1 case restart_4.raw restart_5.raw step_1.raw step_2.raw")
      == CommandResult { exit_code: 1, stdout, stderr: given_before("restart_5.raw", "step_1.raw") }
  })
}

test "a cut-off snapshot with another kind of name gets the warning" with scenarios {
  with_case(case_of([8, 1, 1], fields: nonnegative_k), () => {
    draw("step_0100.raw", "........")
    draw("crash_0050", "..")
    stdout = """
      Grid 8 x 1 x 1: checking 8 of 8 cells

      step_0100.raw: clean
      crash_0050: cut off at 8 of 32 bytes, and left out

      No bad cells in 1 snapshot.

      """
    expect run_command("case step_0100.raw crash_0050")
      == CommandResult { exit_code: 2, stdout, stderr: given_before("step_0100.raw", "crash_0050") }
  })
}

test "a spare 0 in a folder's name doesn't change how a file's time is read" with scenarios {
  (early, middle, late) = ("from_0.00/t_0.25.raw", "from_0.00/t_0.5.raw", "from_0.50/t_0.75.raw")
  with_case(case_of([8, 1, 1]), () => {
    draw(early, "...E....")
    draw(middle, "EEEEEEE.")
    draw(late, "EEEEEEE.")
    stdout = """
      Grid 8 x 1 x 1: checking 8 of 8 cells

      {middle}: 7 bad cells in 1 region (1 fresh, 0 spreading)
        values: 7 extreme p
        fresh outbreak 1: 7 cells within x 0-6, y 0, z 0
          values: 7 extreme p
          touches: boundary "x-min", {walls}
      {early}: 1 bad cell in 1 region (0 fresh, 1 spreading)
        values: 1 extreme p
        spreading from outbreak 1: 1 cell at x 3, y 0, z 0
      {late}: 7 bad cells in 1 region (0 fresh, 1 spreading)
        values: 7 extreme p
        spreading from outbreak 1: 7 cells within x 0-6, y 0, z 0

      1 outbreak in 3 snapshots. The first began in {middle} as 7 cells within x 0-6, y 0, z 0
        touches: boundary "x-min", {walls}
      The first snapshot is already damaged, so its outbreaks may have begun earlier.
      The damage in {late} traces back to:
        outbreak 1 (7 cells now), which began in {middle} as 7 cells within x 0-6, y 0, z 0
          touches: boundary "x-min", {walls}

      """
    expect run_command("case {middle} {early} {late}")
      == CommandResult { exit_code: 1, stdout, stderr: given_before(middle, early) }
    expect run_command("case {early} {middle} {late}").stderr == ""
  })
}

// The ways that solvers write a step or a time into a name.
type Numbering = plain | padded | after_a_point | shortest | like_python | fixed | scientific

fn Numbering.write(self, millionths: Size) -> Text {
  (time, digits) = (F64.from_decimal(millionths, -6), "{millionths}")
  power = digits.size - 7
  exponent = "{if power < 0 { "-" } else { "+" }}{power.abs().zero_pad(2)}"
  match self {
    :plain => digits
    :padded => millionths.zero_pad(12)
    :after_a_point => "2.{digits}"
    :shortest => time.without_exponent()
    :like_python if power < -4 => "{F64.from_decimal(millionths, 1 - digits.size)}e{exponent}"
    :like_python if millionths % 1_000_000 == 0 => time.to_fixed(1)
    :like_python => time.without_exponent()
    :fixed => time.to_fixed(6)
    :scientific => "{F64.from_decimal(millionths, 1 - digits.size).to_fixed(4)}E{exponent}"
  }
}

test "there's a warning just when a snapshot is older than the one before it" (
  numbering: Numbering,
  seed: u64,
) with scenarios {
  set_time_limit(120s)
  var rng = random.new(seed)
  interval = rng.between(1, 25) * Int(10).pow(rng.below(8))
  (prefix, suffix) = (["", "t_", "re1.50-"][rng.below(3)], ["", ".raw", "_p3.f32"][rng.below(3)])
  var series = List.filled_by(rng.between(11, 15), step => {
    (step * interval, prefix + numbering.write(step * interval) + suffix)
  })

  match rng.below(3) {
    0 => series.sort_by(((_, name)) => name[..])
    1 => series.swap(rng.below(series.size), rng.below(series.size))
    else => {}
  }

  var expected = ""
  for at in reverse 1..series.size {
    if series[at - 1].0 > series[at].0 { expected = given_before(series[at - 1].1, series[at].1) }
  }

  with_case(duct, () => {
    expect order_warning(series.map(((_, name)) => name)) == expected
  })
}

// Returns a name that has just these numbers, with any text and folders around them.
fn name_with(edit rng: Rng, numbers: [Text]) -> Text {
  gaps = ["_", "-", "/", "/t", ".f", "..", "east", "_e-", "é"]
  var name: Text = ["", "step_", "restart_", "old/t-"][rng.below(4)]
  for position, number in numbers {
    if position > 0 { name.add(gaps[rng.below(gaps.size)]) }
    name.add(number)
  }

  name + [".raw", "_end"][rng.below(2)]
}

test "the warning goes by the names' numbers, whatever text is around them" (seed: u64)
    with scenarios {
  set_time_limit(120s)
  var rng = random.new(seed)
  series = List.filled_by(rng.between(2, 5), _ => {
    List.filled_by(rng.below(4), _ => Text(["9", "09", "10"][rng.below(3)]))
  })

  names = series.map(numbers => name_with(edit rng, numbers))
  var expected = ""
  for at in reverse 1..series.size {
    (earlier, later) = (series[at - 1], series[at])
    for position in 0..min(earlier.size, later.size) {
      if earlier[position] == later[position] { continue }
      if earlier[position] == "10" { expected = given_before(names[at - 1], names[at]) }
      break
    }
  }

  with_case(duct, () => { expect order_warning(names) == expected })
}

test "a cut-off snapshot's name counts for the warning about the order" with scenarios {
  with_case(case_of([2, 1, 1], fields: nonnegative_k), () => {
    draw("s10", "N.")
    draw("s9", "N")
    result = run_command("case s10 s9")
    expect (result.exit_code, result.stderr) == (1, given_before("s10", "s9"))
    expect result.stdout.contains("\ns9: cut off at 4 of 8 bytes, and left out\n\n")
  })
}

test "one bad cell in a long run is enough to exit with 1" with scenarios {
  with_case(duct, () => {
    draw("good", "...... ...... ......")
    draw("bad", "...... ..N... ......")
    before = each(0, 150, 300)
    result = run_command("case{" good".repeat(before)} bad{" good".repeat(300 - before)}")
    expect result.exit_code == 1 and result.stdout.contains("\n1 outbreak in 301 snapshots.")
  })
}

test "a reader that goes away ends the tool with 141" with scenarios {
  with_case(duct, () => {
    draw("a", "...... ...... ......")
    process = start_command("case a")
    process.close_output()
    expect process.wait_for_exit(1m) == 141
  })
}

test "jobs cover each snapshot's cells once, in order" {
  case = case_file.parse(case_of(each([6, 3, 1], [6291456, 2, 1], [401, 251, 161])))
  var index = 0
  for snapshot in 0..3 {
    var cell = 0
    while cell < case.grid.stored_count() {
      job = job_at(index, case, Cuts {})
      expect job.snapshot == snapshot and job.from == cell and cell % 64 == 0
      (cell, index) = (job.to, index + 1)
    }

    expect cell == case.grid.stored_count()
  }
}
