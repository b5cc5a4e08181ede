// A last snapshot that the crash cut off, which is left out of the report.
import server/scenarios { CommandResult, run_command, write_file }
import ../main { with_case }
import ./helpers { case_of, draw_all, nonnegative_k, refused, spoil, walls }

const middle_seam = `"seams": [{"name": "block 1/2", "x": 4}]`

test "a last snapshot that's cut off gets one line, and is left out" with scenarios {
  size = [10, 6, 5]
  with_case(case_of(size), () => {
    spoil("s1", size, [])
    spoil("s2", size, [(4, 2, 2)])
    spoil("s3", size, [(4, 2, 2), (5, 2, 2), (4, 3, 2)])
    write_file("s4", "z".repeat(1000))  // "zzzz" is extreme
    expected = """
      Grid 10 x 6 x 5: checking 300 of 300 cells

      s1: clean
      s2: 1 bad cell in 1 region (1 fresh, 0 spreading)
        values: 1 extreme p
        fresh outbreak 1: 1 cell at x 4, y 2, z 2
          values: 1 extreme p
          touches: no boundary or seam
      s3: 3 bad cells in 1 region (0 fresh, 1 spreading)
        values: 3 extreme p
        spreading from outbreak 1: 3 cells within x 4-5, y 2-3, z 2
      s4: cut off at 1,000 of 1,200 bytes, and left out

      1 outbreak in 3 snapshots. The first began in s2 as 1 cell at x 4, y 2, z 2
        touches: no boundary or seam
      The damage in s3 traces back to:
        outbreak 1 (3 cells now), which began in s2 as 1 cell at x 4, y 2, z 2
          touches: no boundary or seam

      """
    expect run_command("case s1 s2 s3 s4") == CommandResult { exit_code: 1, stdout: expected }
  })
}

test "an empty last snapshot ends no outbreak in the ranking" with scenarios {
  with_case(case_of([8, 1, 1], middle_seam, nonnegative_k), () => {
    names = draw_all(["........", "....E...", "E..EEE..", ""])
    expected = """
      Grid 8 x 1 x 1: checking 8 of 8 cells

      s1: clean
      s2: 1 bad cell in 1 region (1 fresh, 0 spreading)
        values: 1 extreme k
      s3: 4 bad cells in 2 regions (1 fresh, 1 spreading)
        values: 4 extreme k
      s4: cut off at 0 of 32 bytes, and left out

      2 outbreaks in 3 snapshots. The first began in s2 as 1 cell at x 4, y 0, z 0
        touches: seam "block 1/2", {walls}
      The worst 1 of 2 outbreaks:
        outbreak 1 (peak of 3 cells in s3), which began in s2 as 1 cell at x 4, y 0, z 0
          values: 1 extreme k
          touches: seam "block 1/2", {walls}
          sizes: 1 -> 3
          fate: 3 cells now
      Not listed: 1 outbreak, with 1 cell now.

      """
    expect run_command("--top 1 case {names}") == CommandResult { exit_code: 1, stdout: expected }
  })
}

test "a last snapshot that lacks only some of its footer is cut off" with scenarios {
  case = case_of([8, 1, 1], middle_seam + `, "header_bytes": 4, "footer_bytes": 4`, nonnegative_k)
  with_case(case, () => {
    write_file("s1", "HEADAAAAAAAAAAAAAAAAAAAAAAAAAAAAAAAAFOOT")
    write_file("s2", "HEADAAAAAAAAAAAAAAAAzzzzAAAAAAAAAAAAFOOT")
    write_file("s3", "HEADAAAAAAAAAAAAzzzzzzzzzzzzAAAAAAAAFOO")
    write_file("mask", [0, 0, 0, 0, 0, 1, 0, 0])
    expected = """
      Grid 8 x 1 x 1: checking 7 of 8 cells

      s1: clean
      s2: 1 bad cell in 1 region (1 fresh, 0 spreading)
        values: 1 extreme k
        fresh outbreak 1: 1 cell at x 4, y 0, z 0
          values: 1 extreme k
          touches: seam "block 1/2", {walls}, solid cells of the mask
          cells: x 4, y 0, z 0
      s3: cut off at 39 of 40 bytes, and left out

      1 outbreak in 2 snapshots. The first began in s2 as 1 cell at x 4, y 0, z 0
        touches: seam "block 1/2", {walls}, solid cells of the mask
      The damage in s2 traces back to:
        outbreak 1 (1 cell now), which began in s2 as 1 cell at x 4, y 0, z 0
          touches: seam "block 1/2", {walls}, solid cells of the mask

      """
    expect run_command("--mask mask --cells case s1 s2 s3")
      == CommandResult { exit_code: 1, stdout: expected }
  })
}

test "the damage that's left is that of the last whole snapshot" with scenarios {
  with_case(case_of([8, 1, 1], middle_seam, nonnegative_k), () => {
    names = draw_all(["....E...", "........"])
    write_file("s3", "z")
    expected = """
      Grid 8 x 1 x 1: checking 8 of 8 cells

      s1: 1 bad cell in 1 region (1 fresh, 0 spreading)
        values: 1 extreme k
        fresh outbreak 1: 1 cell at x 4, y 0, z 0
          values: 1 extreme k
          touches: seam "block 1/2", {walls}
      s2: clean
      s3: cut off at 1 of 32 bytes, and left out

      1 outbreak in 2 snapshots. The first began in s1 as 1 cell at x 4, y 0, z 0
        touches: seam "block 1/2", {walls}
      The first snapshot is already damaged, so its outbreaks may have begun earlier.
      No damage is left in s2.

      """
    expect run_command("case {names} s3") == CommandResult { exit_code: 1, stdout: expected }
  })
}

test "a run whose only damage may be in a cut-off snapshot doesn't exit with 0" with scenarios {
  with_case(case_of([8, 1, 1], fields: nonnegative_k), () => {
    names = draw_all(["........", each("NNNNN", ".....")])
    expected = """
      Grid 8 x 1 x 1: checking 8 of 8 cells

      s1: clean
      s2: cut off at 20 of 32 bytes, and left out

      No bad cells in 1 snapshot.

      """
    expect run_command("case {names}") == CommandResult { exit_code: 2, stdout: expected }
  })
}

test "a snapshot is only left out if it's short, and the last of several" with scenarios {
  with_case(case_of([8, 1, 1], middle_seam, nonnegative_k), () => {
    for last in ["...EEE..", ".."] {
      expect run_command("case {draw_all(["....E...", "...EE", last])}")
        == refused("s2: has 20 bytes, but the case calls for 32")
    }

    expect run_command("case {draw_all(["...EE"])}")
      == refused("s1: has 20 bytes, but the case calls for 32")
    expect run_command("case {draw_all(["....E...", "...EEE..."])}")
      == refused("s2: has 36 bytes, but the case calls for 32")
  })
}
