// How bad cells are joined into regions, and how the full report traces those to outbreaks.
import server/scenarios { CommandResult, run_command, write_file }
import ../main { with_case }
import ./helpers {
  case_of, draw, draw_all, duct, nonnegative_k, nonnegative_p, walls, wreck, wreck_case,
}

test "bad cells are joined into regions" with scenarios {
  with_case(duct, () => {
    draw("a", "NN.... ..I... .E...-")
    write_file("ring", case_of([6, 3, 1], `"periodic": ["x"]`, nonnegative_p))
    draw("b", "N....N ...... ......")
    stdout = run_command("case a").stdout
    expect stdout.contains("a: 5 bad cells in 2 regions")
    expect stdout.contains(": 4 cells within x 0-2, y 0-2, z 0\n")
    expect stdout.contains(": 1 cell at x 5, y 2, z 0\n")
    expect run_command("ring b").stdout.contains("b: 2 bad cells in 1 region")
  })
}

test "outbreaks appear, spread, merge and split" with scenarios {
  with_case(case_of([6, 3, 1], `"periodic": ["z"]`, nonnegative_p), () => {
    draw("a", "...... ...... ......")
    draw("b", "...... ...... -.....")
    draw("c", ".....E .N.... ......")
    draw("d", "..NNN. ...... .....I")
    draw("e", ".N...N ...... ....NN")
    expected = """
      Grid 6 x 3 x 1: checking 18 of 18 cells

      a: clean
      b: 1 bad cell in 1 region (1 fresh, 0 spreading)
        values: 1 negative p
        fresh outbreak 1: 1 cell at x 0, y 2, z 0
          values: 1 negative p
          touches: boundary "x-min", boundary "y-max", seam "z-wrap"
      c: 2 bad cells in 2 regions (1 fresh, 1 spreading)
        values: 1 undefined p, 1 extreme p
        fresh outbreak 2: 1 cell at x 5, y 0, z 0
          values: 1 extreme p
          touches: boundary "x-max", boundary "y-min", seam "z-wrap"
        spreading from outbreak 1: 1 cell at x 1, y 1, z 0
      d: 4 bad cells in 2 regions (1 fresh, 1 spreading)
        values: 3 undefined p, 1 infinite p
        fresh outbreak 3: 1 cell at x 5, y 2, z 0
          values: 1 infinite p
          touches: boundary "x-max", boundary "y-max", seam "z-wrap"
        spreading from outbreak 1 (merged with 2): 3 cells within x 2-4, y 0, z 0
      e: 4 bad cells in 3 regions (0 fresh, 3 spreading)
        values: 4 undefined p
        spreading from outbreak 1: 1 cell at x 1, y 0, z 0
        spreading from outbreak 1: 1 cell at x 5, y 0, z 0
        spreading from outbreak 3: 2 cells within x 4-5, y 2, z 0

      3 outbreaks in 5 snapshots. The first began in b as 1 cell at x 0, y 2, z 0
        touches: boundary "x-min", boundary "y-max", seam "z-wrap"
      The damage in e traces back to:
        outbreak 1 (2 cells now), which began in b as 1 cell at x 0, y 2, z 0
          touches: boundary "x-min", boundary "y-max", seam "z-wrap"
        outbreak 3 (2 cells now), which began in d as 1 cell at x 5, y 2, z 0
          touches: boundary "x-max", boundary "y-max", seam "z-wrap"

      """
    expect run_command("case a b c d e") == CommandResult { exit_code: 1, stdout: expected }
  })
}

test "merged damage is traced to the larger outbreak, and not the older" with scenarios {
  with_case(wreck_case, () => {
    expected = """
      Grid 14 x 1 x 1: checking 14 of 14 cells

      s1: 1 bad cell in 1 region (1 fresh, 0 spreading)
        values: 1 negative k
        fresh outbreak 1: 1 cell at x 0, y 0, z 0
          values: 1 negative k
          touches: boundary "x-min", {walls}
      s2: 2 bad cells in 2 regions (1 fresh, 1 spreading)
        values: 1 extreme k, 1 negative k
        fresh outbreak 2: 1 cell at x 6, y 0, z 0
          values: 1 extreme k
          touches: seam "block 1/2", {walls}
        spreading from outbreak 1: 1 cell at x 0, y 0, z 0
      s3: 5 bad cells in 2 regions (0 fresh, 2 spreading)
        values: 4 extreme k, 1 negative k
        spreading from outbreak 1: 1 cell at x 0, y 0, z 0
        spreading from outbreak 2: 4 cells within x 4-7, y 0, z 0
      s4: 11 bad cells in 1 region (0 fresh, 1 spreading)
        values: 11 extreme k
        spreading from outbreak 2 (merged with 1): 11 cells within x 0-10, y 0, z 0
      s5: 10 bad cells in 3 regions (1 fresh, 2 spreading)
        values: 9 extreme k, 1 negative k
        fresh outbreak 3: 1 cell at x 13, y 0, z 0
          values: 1 negative k
          touches: boundary "x-max", {walls}
        spreading from outbreak 2: 4 cells within x 0-3, y 0, z 0
        spreading from outbreak 2: 5 cells within x 6-10, y 0, z 0

      3 outbreaks in 5 snapshots. The first began in s1 as 1 cell at x 0, y 0, z 0
        touches: boundary "x-min", {walls}
      The first snapshot is already damaged, so its outbreaks may have begun earlier.
      The damage in s5 traces back to:
        outbreak 2 (9 cells now), which began in s2 as 1 cell at x 6, y 0, z 0
          touches: seam "block 1/2", {walls}
        outbreak 3 (1 cell now), which began in s5 as 1 cell at x 13, y 0, z 0
          touches: boundary "x-max", {walls}

      """
    expect run_command("case {draw_all(wreck)}") == CommandResult { exit_code: 1, stdout: expected }
  })
}

test "a merge goes by all of an outbreak's regions, and a tie to the lowest number" with scenarios {
  with_case(case_of([20, 1, 1], fields: nonnegative_k), () => {
    names = draw_all([
      "EE.EEEEEE.E...EE.EE.",
      "EE.E..EEE.E...EE.EE.",
      "EEEE..EEE.E...EEEEE.",
      "EEEEEEEEEEE...EEEEE.",
    ])
    expected = """
      Grid 20 x 1 x 1: checking 20 of 20 cells

      s1: 13 bad cells in 5 regions (5 fresh, 0 spreading)
        values: 13 extreme k
        fresh outbreak 1: 2 cells within x 0-1, y 0, z 0
          values: 2 extreme k
          touches: boundary "x-min", {walls}
        fresh outbreak 2: 6 cells within x 3-8, y 0, z 0
          values: 6 extreme k
          touches: {walls}
        fresh outbreak 3: 1 cell at x 10, y 0, z 0
          values: 1 extreme k
          touches: {walls}
        fresh outbreak 4: 2 cells within x 14-15, y 0, z 0
          values: 2 extreme k
          touches: {walls}
        fresh outbreak 5: 2 cells within x 17-18, y 0, z 0
          values: 2 extreme k
          touches: {walls}
      s2: 11 bad cells in 6 regions (0 fresh, 6 spreading)
        values: 11 extreme k
        spreading from outbreak 1: 2 cells within x 0-1, y 0, z 0
        spreading from outbreak 2: 1 cell at x 3, y 0, z 0
        spreading from outbreak 2: 3 cells within x 6-8, y 0, z 0
        spreading from outbreak 3: 1 cell at x 10, y 0, z 0
        spreading from outbreak 4: 2 cells within x 14-15, y 0, z 0
        spreading from outbreak 5: 2 cells within x 17-18, y 0, z 0
      s3: 13 bad cells in 4 regions (0 fresh, 4 spreading)
        values: 13 extreme k
        spreading from outbreak 2 (merged with 1): 4 cells within x 0-3, y 0, z 0
        spreading from outbreak 2: 3 cells within x 6-8, y 0, z 0
        spreading from outbreak 3: 1 cell at x 10, y 0, z 0
        spreading from outbreak 4 (merged with 5): 5 cells within x 14-18, y 0, z 0
      s4: 16 bad cells in 2 regions (0 fresh, 2 spreading)
        values: 16 extreme k
        spreading from outbreak 2 (merged with 3): 11 cells within x 0-10, y 0, z 0
        spreading from outbreak 4: 5 cells within x 14-18, y 0, z 0

      5 outbreaks in 4 snapshots. The first began in s1 as 2 cells within x 0-1, y 0, z 0
        touches: boundary "x-min", {walls}
      The first snapshot is already damaged, so its outbreaks may have begun earlier.
      The damage in s4 traces back to:
        outbreak 2 (11 cells now), which began in s1 as 6 cells within x 3-8, y 0, z 0
          touches: {walls}
        outbreak 4 (5 cells now), which began in s1 as 2 cells within x 14-15, y 0, z 0
          touches: {walls}

      """
    expect run_command("case {names}") == CommandResult { exit_code: 1, stdout: expected }
  })
}

test "damage that comes back after a clean snapshot is fresh" with scenarios {
  with_case(duct, () => {
    draw("bad", "N..... ...... ......")
    draw("good", "...... ...... ......")
    result = run_command("case bad good bad good")
    expect result.exit_code == 1
    expect result.stdout.contains("fresh outbreak 2: 1 cell at x 0, y 0, z 0\n")
    expect result.stdout.contains("The first snapshot is already damaged")
    expect result.stdout.ends_with("No damage is left in good.\n")
  })
}

test "damage that crosses a periodic side isn't fresh" with scenarios {
  with_case(duct, () => {
    write_file("ring", case_of([6, 3, 1], `"periodic": ["x"]`, nonnegative_p))
    draw("a", ".....N ...... ......")
    draw("b", "...... N..... ......")
    expect run_command("case a b").stdout.contains("fresh outbreak 2")
    expect run_command("ring a b").stdout
      .contains("b: 1 bad cell in 1 region (0 fresh, 1 spreading)")
  })
}

test "--cells lists each run of an outbreak" with scenarios {
  with_case(duct, () => {
    draw("a", "NN.N.. ..I... ......")
    expected = """
          cells: x 0-1, y 0, z 0
          cells: x 3, y 0, z 0
          cells: x 2, y 1, z 0
      """
    expect run_command("case a --cells").stdout.contains(expected)
    expect not run_command("case a").stdout.contains("cells: ")
  })
}

test "damage spreads through a thin wall, but is fresh if it jumps a cell or comes back"
    with scenarios {
  with_case(case_of([9, 1, 1], `"boundaries": [{"name": "thin wall", "x": 3}]`), () => {
    names = draw_all(["..E......", "...E.....", ".....E...", ".........", ".....E..."])
    expected = """
      Grid 9 x 1 x 1: checking 9 of 9 cells

      s1: 1 bad cell in 1 region (1 fresh, 0 spreading)
        values: 1 extreme p
        fresh outbreak 1: 1 cell at x 2, y 0, z 0
          values: 1 extreme p
          touches: boundary "thin wall", {walls}
      s2: 1 bad cell in 1 region (0 fresh, 1 spreading)
        values: 1 extreme p
        spreading from outbreak 1: 1 cell at x 3, y 0, z 0
      s3: 1 bad cell in 1 region (1 fresh, 0 spreading)
        values: 1 extreme p
        fresh outbreak 2: 1 cell at x 5, y 0, z 0
          values: 1 extreme p
          touches: {walls}
      s4: clean
      s5: 1 bad cell in 1 region (1 fresh, 0 spreading)
        values: 1 extreme p
        fresh outbreak 3: 1 cell at x 5, y 0, z 0
          values: 1 extreme p
          touches: {walls}

      3 outbreaks in 5 snapshots. The first began in s1 as 1 cell at x 2, y 0, z 0
        touches: boundary "thin wall", {walls}
      The first snapshot is already damaged, so its outbreaks may have begun earlier.
      The damage in s5 traces back to:
        outbreak 3 (1 cell now), which began in s5 as 1 cell at x 5, y 0, z 0
          touches: {walls}

      """
    expect run_command("case {names}") == CommandResult { exit_code: 1, stdout: expected }
  })
}
