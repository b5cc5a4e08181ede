// Runs the command on the simulations that worlds.tests makes up. Each report is compared with the
// plain one of model.tests, or with that of a simulation which should give the same.
import server/scenarios { CommandResult, run_command, write_file }
import ../main { with_machine, with_small_jobs }
import ./helpers { all_skipped, refused }
import ./model
import ./worlds { World }

fn run_on(world: World, top: Int? = none) -> CommandResult {
  write_file("case", world.case_file())
  write_file("mask", world.mask)
  var arguments = "case --mask mask " + if top is some(count) { "--top {count}" } else { "--cells" }
  for index in 0..world.snapshots.size {
    write_file("s{index}", world.snapshot_file(index))
    arguments += " s{index}"
  }

  if world.cut_off is some(written) {
    write_file("s{world.snapshots.size}", written)
    arguments += " s{world.snapshots.size}"
  }

  run_command(arguments)
}

fn expect_models_report(world: World, top: Int? = none) {
  if model.checks_nothing(world) {
    expect run_on(world, top) == refused(all_skipped)
    return
  }

  expected = model.report(world, top)
  without_bad_cells = if world.cut_off is none { 0 } else { 2 }
  exit_code = if expected.contains("No bad cells") { without_bad_cells } else { 1 }
  expect run_on(world, top) == CommandResult { exit_code, stdout: expected }
}

// Adds to the cell numbers that a line of the report ends with, if it has any.
fn renumbered(line: Str, offsets: [Int; 3]) -> Text {
  (start, some(place)) = line.cut_text(" x ") else return line
  ranges = place.replace(" y ", "").replace(" z ", "").split(',').map(range => Text(range))
  [x, y, z] = [0, 1, 2].map(axis => {
    ends = ranges[axis].split('-').map(end => end.to_int() else panic("not a cell's number"))
    ends.map(end => "{end + offsets[axis]}").join("-")
  }) else panic("a grid has three axes")

  "{start} x {x}, y {y}, z {z}"
}

fn after_heading(printed: Str) -> List<Str> { (printed.cut('\n').1 else "").lines() }

test "the whole report matches the plain model's" (seed: u64) with scenarios {
  set_time_limit(120s)
  world = worlds.make(seed)
  with_machine(() => expect_models_report(world))
}

test "the whole report matches when a snapshot takes several jobs" (seed: u64) with scenarios {
  set_time_limit(120s)
  world = worlds.make(seed, least_cells: 200)
  with_small_jobs(() => expect_models_report(world))
}

test "the whole report matches with ghost layers" (seed: u64) with scenarios {
  set_time_limit(120s)
  world = worlds.make(seed).with_ghosts(seed)
  with_small_jobs(() => expect_models_report(world))
}

test "the short report matches the plain model's" (seed: u64) with scenarios {
  set_time_limit(120s)
  world = worlds.make(seed).with_ghosts(seed)
  with_small_jobs(() => {
    for top in [2, 1000] { expect_models_report(world, top) }
  })
}

test "both reports match when outbreaks last" (seed: u64) with scenarios {
  set_time_limit(120s)
  world = worlds.make(seed).with_slow_damage(seed)
  with_machine(() => {
    expect_models_report(world)
    for top in [1 + Int(seed % 5), 1000] { expect_models_report(world, top) }
  })
}

test "both reports match when the last snapshot is cut off" (seed: u64) with scenarios {
  set_time_limit(120s)
  world = worlds.make(seed).with_ghosts(seed).with_cut_off(seed)
  with_small_jobs(() => {
    expect_models_report(world)
    expect_models_report(world, 2)
  })
}

// This needs no model of the report.
test "a cut-off snapshot adds one line to the report, whatever it holds" (seed: u64)
    with scenarios {
  set_time_limit(120s)
  whole = worlds.make(seed)
  crashed = whole.with_cut_off(seed)
  top: Int? = if seed % 2 == 0 { none } else { 2 }
  with_machine(() => {
    result = run_on(crashed, top)
    if model.checks_nothing(whole) {
      expect result == refused(all_skipped)
    } else {
      (before, some(rest)) =
        result.stdout.cut_text("s{whole.snapshots.size}: cut off at ") else panic("it has no line")
      (_, some(after)) = rest.cut('\n') else panic("its line has no end")
      expect before + after == run_on(whole, top).stdout
    }

    for filler in [u8(0), 0xff] {
      cut_off = crashed.cut_off.map(written => List.filled(written.size, filler))
      expect run_on(World { ..crashed, cut_off }, top) == result
    }
  })
}

// This needs no model of the report. It has two sets of ghosts, so nothing in them can matter.
test "ghost layers change only the heading and the cell numbers" (seed: u64) with scenarios {
  set_time_limit(120s)
  bare = worlds.make(seed)
  with_machine(() => {
    without = run_on(bare)
    message = if model.checks_nothing(bare) { refused(all_skipped).stderr } else { "" }
    for world in [bare.with_ghosts(seed), bare.with_ghosts(seed +% 1)] {
      result = run_on(world)
      expect (result.exit_code, result.stderr) == (without.exit_code, message)
      expect after_heading(result.stdout).map(line => "{line}")
        == after_heading(without.stdout).map(line => renumbered(line, world.ghosts))
    }
  })
}
