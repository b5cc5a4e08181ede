// Ghost layers, which are stored around the real grid and never checked.
import server/scenarios { CommandResult, run_command, write_file }
import ../main { with_case }
import ./helpers { case_of, draw, refused, spoil }

test "damage that wraps around past ghost cells is one outbreak" with scenarios {
  size = [10, 3, 3]
  with_case(case_of(size, `"periodic": ["x"], "ghost_layers": [1, 0, 0]`), () => {
    // Cell 0 is a copy of cell 8, and cell 9 of cell 1.
    spoil("s1", size, [(0, 1, 1), (8, 1, 1)])
    spoil("s2", size, [(0, 1, 1), (1, 1, 1), (8, 1, 1), (9, 1, 1)])
    expected = """
      Grid 10 x 3 x 3: checking 72 of 90 cells

      s1: 1 bad cell in 1 region (1 fresh, 0 spreading)
        values: 1 extreme p
        fresh outbreak 1: 1 cell at x 8, y 1, z 1
          values: 1 extreme p
          touches: seam "x-wrap"
      s2: 2 bad cells in 1 region (0 fresh, 1 spreading)
        values: 2 extreme p
        spreading from outbreak 1: 2 cells within x 1-8, y 1, z 1

      1 outbreak in 2 snapshots. The first began in s1 as 1 cell at x 8, y 1, z 1
        touches: seam "x-wrap"
      The first snapshot is already damaged, so its outbreaks may have begun earlier.
      The damage in s2 traces back to:
        outbreak 1 (2 cells now), which began in s1 as 1 cell at x 8, y 1, z 1
          touches: seam "x-wrap"

      """
    expect run_command("case s1 s2") == CommandResult { exit_code: 1, stdout: expected }
  })
}

test "ghost cells that are only declared unused still part the two sides" with scenarios {
  size = [10, 3, 3]
  ends = `"unused": [{"name": "low", "x": [0, 1]}, {"name": "high", "x": [9, 10]}]`
  with_case(case_of(size, `"periodic": ["x"], ` + ends), () => {
    spoil("s1", size, [(0, 1, 1), (8, 1, 1)])
    spoil("s2", size, [(0, 1, 1), (1, 1, 1), (8, 1, 1), (9, 1, 1)])
    expected = """
      Grid 10 x 3 x 3: checking 72 of 90 cells

      s1: 1 bad cell in 1 region (1 fresh, 0 spreading)
        values: 1 extreme p
        fresh outbreak 1: 1 cell at x 8, y 1, z 1
          values: 1 extreme p
          touches: unused "high"
      s2: 2 bad cells in 2 regions (1 fresh, 1 spreading)
        values: 2 extreme p
        fresh outbreak 2: 1 cell at x 1, y 1, z 1
          values: 1 extreme p
          touches: unused "low"
        spreading from outbreak 1: 1 cell at x 8, y 1, z 1

      2 outbreaks in 2 snapshots. The first began in s1 as 1 cell at x 8, y 1, z 1
        touches: unused "high"
      The first snapshot is already damaged, so its outbreaks may have begun earlier.
      The damage in s2 traces back to:
        outbreak 1 (1 cell now), which began in s1 as 1 cell at x 8, y 1, z 1
          touches: unused "high"
        outbreak 2 (1 cell now), which began in s2 as 1 cell at x 1, y 1, z 1
          touches: unused "low"

      """
    expect run_command("case s1 s2") == CommandResult { exit_code: 1, stdout: expected }
  })
}

test "damage wraps around a corner, past ghost layers of two depths" with scenarios {
  size = [4, 9, 7]
  with_case(case_of(size, `"periodic": ["y", "z"], "ghost_layers": [0, 2, 1]`), () => {
    spoil("s1", size, [])
    spoil("s2", size, [(1, 1, 0), (1, 6, 5)])
    spoil("s3", size, [(2, 2, 1), (1, 4, 3), (2, 4, 3), (2, 7, 6)])
    expected = """
      Grid 4 x 9 x 7: checking 100 of 252 cells

      s1: clean
      s2: 1 bad cell in 1 region (1 fresh, 0 spreading)
        values: 1 extreme p
        fresh outbreak 1: 1 cell at x 1, y 6, z 5
          values: 1 extreme p
          touches: seam "y-wrap", seam "z-wrap"
          cells: x 1, y 6, z 5
      s3: 3 bad cells in 2 regions (1 fresh, 1 spreading)
        values: 3 extreme p
        fresh outbreak 2: 2 cells within x 1-2, y 4, z 3
          values: 2 extreme p
          touches: no boundary or seam
          cells: x 1-2, y 4, z 3
        spreading from outbreak 1: 1 cell at x 2, y 2, z 1

      2 outbreaks in 3 snapshots. The first began in s2 as 1 cell at x 1, y 6, z 5
        touches: seam "y-wrap", seam "z-wrap"
      The damage in s3 traces back to:
        outbreak 1 (1 cell now), which began in s2 as 1 cell at x 1, y 6, z 5
          touches: seam "y-wrap", seam "z-wrap"
        outbreak 2 (2 cells now), which began in s3 as 2 cells within x 1-2, y 4, z 3
          touches: no boundary or seam

      """
    expect run_command("--cells case s1 s2 s3") == CommandResult { exit_code: 1, stdout: expected }
  })
}

test "the grid's own sides are those of the real cells" with scenarios {
  inlet = `"boundaries": [{"name": "inlet", "x": 1, "y": [0, 3]}]`
  with_case(case_of([7, 5, 5], `"ghost_layers": [1, 1, 1], ` + inlet), () => {
    (ghosts, clean) = ("E".repeat(35), "EEEEEEE E.....E E.....E E.....E EEEEEEE")
    draw("s1", ghosts + clean + clean + clean + ghosts)
    draw("s2", ghosts + clean + "EEEEEEE E.....E EE...EE E.....E EEEEEEE" + clean + ghosts)
    expected = """
      Grid 7 x 5 x 5: checking 45 of 175 cells

      s1: clean
      s2: 2 bad cells in 2 regions (2 fresh, 0 spreading)
        values: 2 extreme p
        fresh outbreak 1: 1 cell at x 1, y 2, z 2
          values: 1 extreme p
          touches: boundary "inlet", boundary "x-min"
        fresh outbreak 2: 1 cell at x 5, y 2, z 2
          values: 1 extreme p
          touches: boundary "x-max"

      2 outbreaks in 2 snapshots. The first began in s2 as 1 cell at x 1, y 2, z 2
        touches: boundary "inlet", boundary "x-min"
      The damage in s2 traces back to:
        outbreak 1 (1 cell now), which began in s2 as 1 cell at x 1, y 2, z 2
          touches: boundary "inlet", boundary "x-min"
        outbreak 2 (1 cell now), which began in s2 as 1 cell at x 5, y 2, z 2
          touches: boundary "x-max"

      """
    expect run_command("case s1 s2") == CommandResult { exit_code: 1, stdout: expected }
  })
}

test "there can be more ghosts than real cells" with scenarios {
  case = `
    {
      "grid": [5, 1, 1], "precision": "f32", "fields": [{"name": "u"}, {"name": "p"}],
      "layout": "interleaved", "header_bytes": 3, "periodic": ["x"], "ghost_layers": [2, 0, 0]
    }
    `
  with_case(case, () => {
    write_file("s1", "z".repeat(3 + 16) + "A".repeat(8) + "z".repeat(16))  // "zzzz" is extreme
    expect run_command("case s1") == CommandResult {
      stdout: "Grid 5 x 1 x 1: checking 1 of 5 cells\n\ns1: clean\n\nNo bad cells in 1 snapshot.\n",
    }
  })
}

test "boxes and the mask are touched across the seam, and not in the ghosts" with scenarios {
  (size, rib) = ([8, 5, 3], `"solids": [{"name": "rib", "x": [6, 8], "y": [0, 1]}]`)
  with_case(case_of(size, `"periodic": ["x"], "ghost_layers": [1, 0, 0], ` + rib), () => {
    spoil("s1", size, [(6, 0, 1), (1, 1, 1), (1, 3, 1)])
    var mask = List.filled(120, u8(0))
    (mask[48], mask[64], mask[78]) = (1, 1, 2)  // The first two are ghosts.
    write_file("mask", mask)
    expected = """
      Grid 8 x 5 x 3: checking 86 of 120 cells

      s1: 2 bad cells in 2 regions (2 fresh, 0 spreading)
        values: 2 extreme p
        fresh outbreak 1: 1 cell at x 1, y 1, z 1
          values: 1 extreme p
          touches: solid "rib", seam "x-wrap"
        fresh outbreak 2: 1 cell at x 1, y 3, z 1
          values: 1 extreme p
          touches: seam "x-wrap", unused cells of the mask

      2 outbreaks in 1 snapshot. The first began in s1 as 1 cell at x 1, y 1, z 1
        touches: solid "rib", seam "x-wrap"
      The first snapshot is already damaged, so its outbreaks may have begun earlier.
      The damage in s1 traces back to:
        outbreak 1 (1 cell now), which began in s1 as 1 cell at x 1, y 1, z 1
          touches: solid "rib", seam "x-wrap"
        outbreak 2 (1 cell now), which began in s1 as 1 cell at x 1, y 3, z 1
          touches: seam "x-wrap", unused cells of the mask

      """
    expect run_command("--mask mask case s1") == CommandResult { exit_code: 1, stdout: expected }

    mask[48] = 3
    write_file("mask", mask)
    expect run_command("--mask mask case s1") == refused("mask: byte 48 is 3, and not 0, 1 or 2")
  })
}

test "an inlet in the ghosts is refused, and so is a grid that's all ghosts" with scenarios {
  size = [10, 3, 3]
  case = case_of(size, `"ghost_layers": [1, 0, 0], "boundaries": [{"name": "inlet", "x": 0}]`)
  with_case(case, () => {
    write_file("hollow", case_of(size, `"ghost_layers": [5, 0, 0]`))
    spoil("s1", size, [])
    expect run_command("case s1")
      == refused(`case: boundary "inlet": x is all in the ghost layers, outside lines 1 and 9`)
    expect run_command("hollow s1")
      == refused(`hollow: "ghost_layers": leaves no real cell along x, so there's no cell to check`)
  })
}
