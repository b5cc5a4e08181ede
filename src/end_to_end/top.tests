// The short report that `--top` gives, and its ranking.
import server/scenarios { CommandResult, run_command, write_file }
import ../main { with_case }
import ./helpers { case_of, draw, draw_all, duct, nonnegative_k, refused, walls, wreck, wreck_case }

test "--top names the outbreak that wrecked the run" with scenarios {
  with_case(wreck_case, () => {
    expected = """
      Grid 14 x 1 x 1: checking 14 of 14 cells

      s1: 1 bad cell in 1 region (1 fresh, 0 spreading)
        values: 1 negative k
      s2: 2 bad cells in 2 regions (1 fresh, 1 spreading)
        values: 1 extreme k, 1 negative k
      s3: 5 bad cells in 2 regions (0 fresh, 2 spreading)
        values: 4 extreme k, 1 negative k
      s4: 11 bad cells in 1 region (0 fresh, 1 spreading)
        values: 11 extreme k
      s5: 10 bad cells in 3 regions (1 fresh, 2 spreading)
        values: 9 extreme k, 1 negative k

      3 outbreaks in 5 snapshots. The first began in s1 as 1 cell at x 0, y 0, z 0
        touches: boundary "x-min", {walls}
      The first snapshot is already damaged, so its outbreaks may have begun earlier.
      The worst 1 of 3 outbreaks:
        outbreak 2 (peak of 11 cells in s4), which began in s2 as 1 cell at x 6, y 0, z 0
          values: 1 extreme k
          touches: seam "block 1/2", {walls}
          sizes: 1 -> 4 -> 11 -> 9
          took in: 1 outbreak. The oldest, outbreak 1, began in s1 as 1 cell at x 0, y 0, z 0
          fate: 9 cells now
      Not listed: 2 outbreaks, with 1 cell now.

      """
    expect run_command("--top 1 case {draw_all(wreck)}")
      == CommandResult { exit_code: 1, stdout: expected }
  })
}

test "outbreaks that have ended are ranked, and pass on all that they took in" with scenarios {
  with_case(case_of([16, 1, 1], fields: nonnegative_k), () => {
    names = draw_all([
      "................", "-...............", "-.EE..........--", "EEEE..EEEEE.....",
      "EEEEEEEEEEE.....",
    ])
    expected = """
      Grid 16 x 1 x 1: checking 16 of 16 cells

      s1: clean
      s2: 1 bad cell in 1 region (1 fresh, 0 spreading)
        values: 1 negative k
      s3: 5 bad cells in 3 regions (2 fresh, 1 spreading)
        values: 2 extreme k, 3 negative k
      s4: 9 bad cells in 2 regions (1 fresh, 1 spreading)
        values: 9 extreme k
      s5: 11 bad cells in 1 region (0 fresh, 1 spreading)
        values: 11 extreme k

      4 outbreaks in 5 snapshots. The first began in s2 as 1 cell at x 0, y 0, z 0
        touches: boundary "x-min", {walls}
      The worst 4 of 4 outbreaks:
        outbreak 4 (peak of 11 cells in s5), which began in s4 as 5 cells within x 6-10, y 0, z 0
          values: 5 extreme k
          touches: {walls}
          sizes: 5 -> 11
          took in: 2 outbreaks. The oldest, outbreak 1, began in s2 as 1 cell at x 0, y 0, z 0
          fate: 11 cells now
        outbreak 2 (peak of 4 cells in s4), which began in s3 as 2 cells within x 2-3, y 0, z 0
          values: 2 extreme k
          touches: {walls}
          sizes: 2 -> 4
          took in: 1 outbreak. The oldest, outbreak 1, began in s2 as 1 cell at x 0, y 0, z 0
          fate: merged into outbreak 4 in s5
        outbreak 3 (peak of 2 cells in s3), which began in s3 as 2 cells within x 14-15, y 0, z 0
          values: 2 negative k
          touches: boundary "x-max", {walls}
          sizes: 2
          fate: gone in s4
        outbreak 1 (peak of 1 cell in s2), which began in s2 as 1 cell at x 0, y 0, z 0
          values: 1 negative k
          touches: boundary "x-min", {walls}
          sizes: 1 -> 1
          fate: merged into outbreak 2 in s4

      """
    expect run_command("--top 9 case {names}") == CommandResult { exit_code: 1, stdout: expected }
  })
}

test "an outbreak outlives the loss of one region, and merges into the lowest number"
    with scenarios {
  with_case(case_of([24, 1, 1], fields: nonnegative_k), () => {
    names = draw_all([
      "EEEEEE.EEEEEEEEE.EEEEEEE", "EEEEEE.E..EEE....EEEEEEE", "EEEEEEEE..EEE....EEEEEEE",
      "EEEEEEEEEEE.EEEEEEEEEEEE",
    ])
    expected = """
      Grid 24 x 1 x 1: checking 24 of 24 cells

      s1: 22 bad cells in 3 regions (3 fresh, 0 spreading)
        values: 22 extreme k
      s2: 17 bad cells in 4 regions (0 fresh, 4 spreading)
        values: 17 extreme k
      s3: 18 bad cells in 3 regions (0 fresh, 3 spreading)
        values: 18 extreme k
      s4: 23 bad cells in 2 regions (0 fresh, 2 spreading)
        values: 23 extreme k

      3 outbreaks in 4 snapshots. The first began in s1 as 6 cells within x 0-5, y 0, z 0
        touches: boundary "x-min", {walls}
      The first snapshot is already damaged, so its outbreaks may have begun earlier.
      The worst 3 of 3 outbreaks:
        outbreak 3 (peak of 12 cells in s4), which began in s1 as 7 cells within x 17-23, y 0, z 0
          values: 7 extreme k
          touches: boundary "x-max", {walls}
          sizes: 7 -> 7 -> 7 -> 12
          fate: 12 cells now
        outbreak 1 (peak of 11 cells in s4), which began in s1 as 6 cells within x 0-5, y 0, z 0
          values: 6 extreme k
          touches: boundary "x-min", {walls}
          sizes: 6 -> 6 -> 8 -> 11
          took in: 1 outbreak. The oldest, outbreak 2, began in s1 as 9 cells within x 7-15, y 0, z 0
          fate: 11 cells now
        outbreak 2 (peak of 9 cells in s1), which began in s1 as 9 cells within x 7-15, y 0, z 0
          values: 9 extreme k
          touches: {walls}
          sizes: 9 -> 4 -> 3
          fate: merged into outbreak 1 in s4

      """
    expect run_command("--top 3 case {names}") == CommandResult { exit_code: 1, stdout: expected }
  })
}

test "only the first six sizes are shown" with scenarios {
  case = case_of([12, 1, 1], `"periodic": ["x"], "ghost_layers": [1, 0, 0]`, nonnegative_k)
  with_case(case, () => {
    names = draw_all([
      "E...-..E...E", "E...-..E..EE", "EE..-..E..EE", "EEE.-..E..EE", "EEE.-..E..EE",
      "EE..-..E...E", "EE..-..E...E", "E......E...E",
    ])
    write_file("mask", [0, 0, 0, 0, 0, 0, 0, 1, 0, 0, 0, 0])
    expected = """
      Grid 12 x 1 x 1: checking 9 of 12 cells

      s1: 1 bad cell in 1 region (1 fresh, 0 spreading)
        values: 1 negative k
      s2: 2 bad cells in 2 regions (1 fresh, 1 spreading)
        values: 1 extreme k, 1 negative k
      s3: 3 bad cells in 2 regions (0 fresh, 2 spreading)
        values: 2 extreme k, 1 negative k
      s4: 4 bad cells in 2 regions (0 fresh, 2 spreading)
        values: 3 extreme k, 1 negative k
      s5: 4 bad cells in 2 regions (0 fresh, 2 spreading)
        values: 3 extreme k, 1 negative k
      s6: 2 bad cells in 2 regions (0 fresh, 2 spreading)
        values: 1 extreme k, 1 negative k
      s7: 2 bad cells in 2 regions (0 fresh, 2 spreading)
        values: 1 extreme k, 1 negative k
      s8: clean

      2 outbreaks in 8 snapshots. The first began in s1 as 1 cell at x 4, y 0, z 0
        touches: {walls}
      The first snapshot is already damaged, so its outbreaks may have begun earlier.
      The worst 2 of 2 outbreaks:
        outbreak 2 (peak of 3 cells in s4), which began in s2 as 1 cell at x 10, y 0, z 0
          values: 1 extreme k
          touches: seam "x-wrap", {walls}
          sizes: 1 -> 2 -> 3 -> 3 -> 1 -> 1
          fate: gone in s8
        outbreak 1 (peak of 1 cell in s1), which began in s1 as 1 cell at x 4, y 0, z 0
          values: 1 negative k
          touches: {walls}
          sizes: 1 -> 1 -> 1 -> 1 -> 1 -> 1 -> ...
          fate: gone in s8

      """
    expect run_command("--mask mask --top 2 case {names}")
      == CommandResult { exit_code: 1, stdout: expected }
  })
}

test "--top takes any whole number of 1 or more, and nothing else" with scenarios {
  with_case(wreck_case, () => {
    names = draw_all(wreck)
    for top in ["3", "04", "99999999999999999999999"] {
      stdout = run_command("--top {top} case {names}").stdout
      expect stdout.contains("\nThe worst 3 of 3 outbreaks:\n")
        and not stdout.contains("Not listed")
    }

    for top in ["0", "-1", "1.5", "1e3", "1,000", "all", "-99999999999999999999999"] {
      expect run_command("--top {top} case {names}")
        == refused("--top must be a whole number of 1 or more (see --help)")
    }

    expect run_command("case {names} --top")
      == refused("--top needs a value after it: N (see --help)")
    expect run_command("--cells --top 2 case {names}")
      == refused("--top can't be used with --cells (see --help)")
  })
}

test "--top doesn't change the report of a clean run" with scenarios {
  with_case(duct, () => {
    draw("a", "...... ...... ......")
    expect run_command("--top 1 case a a") == run_command("case a a")
  })
}
