// All the tests of the warning about the snapshots' order.
import random { Rng }
import server/scenarios { CommandResult, run_command }
import ./main { with_case }
import ./end_to_end/helpers { case_of, draw, duct, nonnegative_k, walls }

fn counts_down(earlier: Str, later: Str) -> Bool { first_step_back([earlier, later]) == 1 }

test counts_down {
  "step_10.f32", "step_9.f32"                  => true
  "step_19.f32", "step_2.f32"                  => true
  "step_10.raw", "step_1.raw"                  => true
  "step_9.f32", "step_10.f32"                  => false
  "step_009", "step_010"                       => false
  "run1/step_9", "run2/step_1"                 => false
  "step_9", "step_9"                           => false
  "step_9", "final"                            => false
  "0.5/p", "0.25/p"                            => true
  "t_1", "t_1.0"                               => false
  "t_1.0", "t_1"                               => false
  "case2.10", "case2.9"                        => true
  "case2.9", "case2.10"                        => false
  "a/case2.10", "b/case2.9"                    => true
  "v1.2.11", "v1.2.9"                          => true
  "10east", "9east"                            => true
  "1e999", "2e999"                             => false
  "1799354733000000002", "1799354733000000001" => true
}

test "names never count down both ways, or from one to itself" (one: Text, other: Text) {
  expect not (counts_down(one, other) and counts_down(other, one))
  expect not counts_down(one, one)
}

// `time` and `step` give a number's place among these when it's read in each way.
table Sample   | written: Str | time: Int | step: Int | has_spare_zero: Bool {
  whole        | "2"          | 0         | 0         | false
  point_zero   | "2.0"        | 0         | 0         | false
  point_ten    | "2.10"       | 1         | 2         | true
  point_eleven | "2.11"       | 2         | 3         | false
  point_nine   | "2.9"        | 3         | 1         | false
  ten          | "10"         | 4         | 4         | false
}

fn plain_step_back(series: [List<Sample>]) -> Size? {
  for index in 1..series.size {
    (earlier, later) = (series[index - 1], series[index])
    for position in 0..min(earlier.size, later.size) {
      (from, to) = (earlier[position], later[position])
      if from == to { continue }
      is_step = series.any(samples => samples.get(position)?.has_spare_zero == true)
      goes_back = if is_step { to.step < from.step } else { to.time < from.time }
      if goes_back { return index }
      break
    }
  }

  none
}

test "a number is only a step if one in the same position has a spare 0" (seed: u64) {
  var rng = random.new(seed)
  for _ in 0..50 {
    // Neighbors often start with the same numbers, so that a later one decides.
    var samples = List.filled(3, Sample.point_nine), series = List<List<Sample>>()
    for _ in 0..rng.between(2, 5) {
      for edit sample in samples {
        if rng.chance(0.5) { sample = Sample.all[rng.below(Sample.all.size)] }
      }

      series.push(samples.first_items(rng.between(1, 5)))
    }

    names = series.map(numbers => numbers.map(sample => "t_{sample.written}").join("/"))
    expect first_step_back(names) == plain_step_back(series)
  }
}

// The rest of this file runs the whole command.

fn given_before(one: Str, other: Str) -> Text {
  "blowup: warning: {one} is given before {other}. Snapshots are taken in the order given.\n"
}

// Returns what's printed on standard error for clean snapshots with these names.
fn order_warning(names: [Text]) -> Text {
  for name in names { draw(name, "...... ...... ......") }
  run_command("case {names.join(" ")}").stderr
}

test "snapshots that seem out of order get one warning, and keep their order" with scenarios {
  with_case(duct, () => {
    for name in ["s10", "s9", "s8"] { draw(name, "...... ...... ......") }
    result = run_command("case s10 s9 s8")
    expect result.stdout.contains("s10: clean\ns9: clean\ns8: clean\n")
    expect result.stderr
      == "blowup: warning: s10 is given before s9. Snapshots are taken in the order given.\n"
  })
}

test "snapshots that are named by their times are judged by those times" with scenarios {
  with_case(duct, () => {
    // This is the order that a shell gives for t_*.raw.
    expect order_warning(["t_0.5.raw", "t_1.5.raw", "t_1.raw", "t_2.raw"])
      == given_before("t_1.5.raw", "t_1.raw")
    expect order_warning(["t_0.0001", "t_5e-05"]) == given_before("t_0.0001", "t_5e-05")
    expect order_warning(["t_5e-05", "t_0.0001", "t_0.1", "t_0.15", "t_0.2"]) == ""
  })
}

test "a clean run that gets the warning still exits with 0" with scenarios {
  with_case(case_of([9, 1, 1], `"boundaries": [{"name": "thin wall", "x": 3}]`), () => {
    for name in ["t_0.5", "t_0.25"] { draw(name, ".........") }
    stdout = """
      Grid 9 x 1 x 1: checking 9 of 9 cells

      t_0.5: clean
      t_0.25: clean

      No bad cells in 2 snapshots.

      """
    expect run_command("--top 3 case t_0.5 t_0.25")
      == CommandResult { stdout, stderr: given_before("t_0.5", "t_0.25") }
  })
}

test "a restart that the shell puts first gets the warning" with scenarios {
  with_case(case_of([8, 1, 1]), () => {
    draw("restart_4.raw", ".EEEEE..")
    draw("restart_5.raw", "EEEEEEE.")
    draw("step_1.raw", "........")
    draw("step_2.raw", "...E....")
    stdout = """
      Grid 8 x 1 x 1: checking 8 of 8 cells

      restart_4.raw: 5 bad cells in 1 region (1 fresh, 0 spreading)
        values: 5 extreme p
      restart_5.raw: 7 bad cells in 1 region (0 fresh, 1 spreading)
        values: 7 extreme p
      step_1.raw: clean
      step_2.raw: 1 bad cell in 1 region (1 fresh, 0 spreading)
        values: 1 extreme p

      2 outbreaks in 4 snapshots. The first began in restart_4.raw as 5 cells within x 1-5, y 0, z 0
        touches: {walls}
      The first snapshot is already damaged, so its outbreaks may have begun earlier.
      The worst 1 of 2 outbreaks:
        outbreak 1 (peak of 7 cells in restart_5.raw), which began in restart_4.raw as 5 cells within x 1-5, y 0, z 0
          values: 5 extreme p
          touches: {walls}
          sizes: 5 -> 7
          fate: gone in step_1.raw
      Not listed: 1 outbreak, with 1 cell now.

      """
    expect run_command("--top 1 case restart_4.raw restart_5.raw step_1.raw step_2.raw")
      == CommandResult { exit_code: 1, stdout, stderr: given_before("restart_5.raw", "step_1.raw") }
  })
}

test "a cut-off snapshot's name counts for the warning about the order" with scenarios {
  with_case(case_of([2, 1, 1], fields: nonnegative_k), () => {
    draw("s10", "N.")
    draw("s9", "N")
    result = run_command("case s10 s9")
    expect (result.exit_code, result.stderr) == (1, given_before("s10", "s9"))
    expect result.stdout.contains("\ns9: cut off at 4 of 8 bytes, and left out\n\n")
  })
}

test "a cut-off snapshot with another kind of name gets the warning" with scenarios {
  with_case(case_of([8, 1, 1], fields: nonnegative_k), () => {
    draw("step_0100.raw", "........")
    draw("crash_0050", "..")
    stdout = """
      Grid 8 x 1 x 1: checking 8 of 8 cells

      step_0100.raw: clean
      crash_0050: cut off at 8 of 32 bytes, and left out

      No bad cells in 1 snapshot.

      """
    expect run_command("case step_0100.raw crash_0050")
      == CommandResult { exit_code: 2, stdout, stderr: given_before("step_0100.raw", "crash_0050") }
  })
}

test "a spare 0 in a folder's name doesn't change how a file's time is read" with scenarios {
  (early, middle, late) = ("from_0.00/t_0.25.raw", "from_0.00/t_0.5.raw", "from_0.50/t_0.75.raw")
  with_case(case_of([8, 1, 1]), () => {
    draw(early, "...E....")
    draw(middle, "EEEEEEE.")
    draw(late, "EEEEEEE.")
    stdout = """
      Grid 8 x 1 x 1: checking 8 of 8 cells

      {middle}: 7 bad cells in 1 region (1 fresh, 0 spreading)
        values: 7 extreme p
        fresh outbreak 1: 7 cells within x 0-6, y 0, z 0
          values: 7 extreme p
          touches: boundary "x-min", {walls}
      {early}: 1 bad cell in 1 region (0 fresh, 1 spreading)
        values: 1 extreme p
        spreading from outbreak 1: 1 cell at x 3, y 0, z 0
      {late}: 7 bad cells in 1 region (0 fresh, 1 spreading)
        values: 7 extreme p
        spreading from outbreak 1: 7 cells within x 0-6, y 0, z 0

      1 outbreak in 3 snapshots. The first began in {middle} as 7 cells within x 0-6, y 0, z 0
        touches: boundary "x-min", {walls}
      The first snapshot is already damaged, so its outbreaks may have begun earlier.
      The damage in {late} traces back to:
        outbreak 1 (7 cells now), which began in {middle} as 7 cells within x 0-6, y 0, z 0
          touches: boundary "x-min", {walls}

      """
    expect run_command("case {middle} {early} {late}")
      == CommandResult { exit_code: 1, stdout, stderr: given_before(middle, early) }
    expect run_command("case {early} {middle} {late}").stderr == ""
  })
}

// The ways that solvers write a step or a time into a name.
type Numbering = plain | padded | after_a_point | shortest | like_python | fixed | scientific

fn Numbering.write(self, millionths: Size) -> Text {
  (time, whole) = (F64.from_decimal(millionths, -6), "{millionths}")
  power = whole.size - 7
  exponent = "{if power < 0 { "-" } else { "+" }}{power.abs().zero_pad(2)}"
  match self {
    :plain => whole
    :padded => millionths.zero_pad(12)
    :after_a_point => "2.{whole}"
    :shortest => time.without_exponent()
    :like_python if power < -4 => "{F64.from_decimal(millionths, 1 - whole.size)}e{exponent}"
    :like_python if millionths % 1_000_000 == 0 => time.to_fixed(1)
    :like_python => time.without_exponent()
    :fixed => time.to_fixed(6)
    :scientific => "{F64.from_decimal(millionths, 1 - whole.size).to_fixed(4)}E{exponent}"
  }
}

test "there's a warning just when a snapshot is older than the one before it" (
  numbering: Numbering,
  seed: u64,
) with scenarios {
  set_time_limit(120s)
  var rng = random.new(seed)
  interval = rng.between(1, 25) * Int(10).pow(rng.below(8))
  (prefix, suffix) = (["", "t_", "re1.50-"][rng.below(3)], ["", ".raw", "_p3.f32"][rng.below(3)])
  var series = List.filled_by(rng.between(11, 15), step => {
    (step * interval, prefix + numbering.write(step * interval) + suffix)
  })

  match rng.below(3) {
    0 => series.sort_by(((_, name)) => name[..])
    1 => series.swap(rng.below(series.size), rng.below(series.size))
    else => {}
  }

  var expected = ""
  for at in reverse 1..series.size {
    if series[at - 1].0 > series[at].0 { expected = given_before(series[at - 1].1, series[at].1) }
  }

  with_case(duct, () => {
    expect order_warning(series.map(((_, name)) => name)) == expected
  })
}

// Returns a name that has just these numbers, with any text and folders around them.
fn name_with(edit rng: Rng, numbers: [Text]) -> Text {
  gaps = ["_", "-", "/", "/t", ".f", "..", "east", "_e-", "é"]
  var name: Text = ["", "step_", "restart_", "old/t-"][rng.below(4)]
  for position, number in numbers {
    if position > 0 { name.add(gaps[rng.below(gaps.size)]) }
    name.add(number)
  }

  name + [".raw", "_end"][rng.below(2)]
}

test "the warning goes by the names' numbers, whatever text is around them" (seed: u64)
    with scenarios {
  set_time_limit(120s)
  var rng = random.new(seed)
  series = List.filled_by(rng.between(2, 5), _ => {
    List.filled_by(rng.below(4), _ => Text(["9", "09", "10"][rng.below(3)]))
  })

  names = series.map(numbers => name_with(edit rng, numbers))
  var expected = ""
  for at in reverse 1..series.size {
    (earlier, later) = (series[at - 1], series[at])
    for position in 0..min(earlier.size, later.size) {
      if earlier[position] == later[position] { continue }
      if earlier[position] == "10" { expected = given_before(names[at - 1], names[at]) }
      break
    }
  }

  with_case(duct, () => { expect order_warning(names) == expected })
}
