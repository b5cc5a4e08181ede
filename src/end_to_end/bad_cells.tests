// Which values are counted as bad, and which cells are checked at all.
import server/scenarios { CommandResult, run_command, write_file }
import ../main { with_case }
import ./helpers { all_skipped, case_of, draw, duct, nonnegative_k, nonnegative_p, refused }

test "bad values are counted by kind" with scenarios {
  with_case(duct, () => {
    draw("a", "NN.... ..I... .E...-")
    result = run_command("case a")
    expect result.exit_code == 1
    expect result.stdout.contains("a: 5 bad cells")
    expect result.stdout.contains(
      "values: 2 undefined p, 1 infinite p, 1 extreme p, 1 negative p\n"
    )
  })
}

test "solid and unused cells never count" with scenarios {
  boxes = `"solids": [{"name": "step", "x": [0, 2], "y": [0, 2]}], "unused": [{"name": "halo", "x": [5, 6]}]`
  with_case(case_of([6, 3, 1], boxes, nonnegative_p), () => {
    draw("a", "NN...I E-...N ..NN.N")
    write_file("mask", [0, 0, 0, 0, 0, 0, 1, 0, 0, 0, 0, 0, 0, 0, 1, 2, 0, 0])
    expect run_command("case a").stdout.contains("a: 2 bad cells")
    masked = run_command("case a --mask mask")
    expect masked.exit_code == 0
    expect masked.stdout.starts_with("Grid 6 x 3 x 1: checking 9 of 18 cells\n")
  })
}

test "a solid whose axes were forgotten doesn't make a run clean" with scenarios {
  with_case(case_of([8, 1, 1], `"solids": [{"name": "desk"}]`, nonnegative_k), () => {
    draw("s1", each("EEEEEEEE", "NNNNNNNN"))
    expect run_command("case s1") == refused(all_skipped)
  })
}

test "the boxes, the mask and the ghosts have to leave one cell between them" with scenarios {
  boxes = `"solids": [{"name": "desk", "x": [1, 3]}], "unused": [{"name": "pad", "x": [3, 5]}]`
  with_case(case_of([8, 1, 1], `"ghost_layers": [1, 0, 0], ` + boxes, nonnegative_k), () => {
    draw("s1", "EEEEEEEE")
    write_file("mask", [0, 0, 0, 0, 0, 1, 2, 0])
    expect run_command("--mask mask case s1") == refused(all_skipped)

    write_file("mask", [0, 0, 0, 0, 0, 1, 0, 0])
    expect run_command("--mask mask case s1").exit_code == 1
    draw("s1", "EEEEEE.E")
    expect run_command("--mask mask case s1") == CommandResult {
      stdout: "Grid 8 x 1 x 1: checking 1 of 8 cells\n\ns1: clean\n\nNo bad cells in 1 snapshot.\n",
    }
  })
}

fn write_interleaved(name: Str, cells: [(u64, u64)]) {
  var stored = copy "HEAD".bytes
  for (p, k) in cells {
    stored.put_be64(p)
    stored.put_be64(k)
  }

  stored.extend("FT")
  write_file(name, stored)
}

test "a value at its limit is good, and the next one up is extreme" with scenarios {
  case = `
    {
      "grid": [3, 2, 1], "precision": "f64", "byte_order": "big", "layout": "interleaved",
      "header_bytes": 4, "footer_bytes": 2,
      "fields": [{"name": "p", "limit": 2261634.5098039214}, {"name": "k", "nonnegative": true}]
    }
    `
  limit: u64 = 0x4141_4141_4141_4141
  negative: u64 = 0xc2a9_4141_4141_4141
  nan: u64 = 0x7ff0_9f98_8041_4141
  with_case(case, () => {
    write_interleaved("s1", List.filled(6, (limit, limit + 1)))
    write_interleaved("s2", [
      (limit + 1, 0),
      (limit, 0),
      (limit, negative),
      (0, 0),
      (limit, limit),
      (nan, negative),
    ])
    expected = """
      Grid 3 x 2 x 1: checking 6 of 6 cells

      s1: clean
      s2: 3 bad cells in 2 regions (2 fresh, 0 spreading)
        values: 1 undefined p, 1 extreme p, 2 negative k
        fresh outbreak 1: 1 cell at x 0, y 0, z 0
          values: 1 extreme p
          touches: boundary "x-min", boundary "y-min", boundary "z-min", boundary "z-max"
        fresh outbreak 2: 2 cells within x 2, y 0-1, z 0
          values: 1 undefined p, 2 negative k
          touches: boundary "x-max", boundary "y-min", boundary "y-max", boundary "z-min", boundary "z-max"

      2 outbreaks in 2 snapshots. The first began in s2 as 1 cell at x 0, y 0, z 0
        touches: boundary "x-min", boundary "y-min", boundary "z-min", boundary "z-max"
      The damage in s2 traces back to:
        outbreak 1 (1 cell now), which began in s2 as 1 cell at x 0, y 0, z 0
          touches: boundary "x-min", boundary "y-min", boundary "z-min", boundary "z-max"
        outbreak 2 (2 cells now), which began in s2 as 2 cells within x 2, y 0-1, z 0
          touches: boundary "x-max", boundary "y-min", boundary "y-max", boundary "z-min", boundary "z-max"

      """
    expect run_command("case s1 s2") == CommandResult { exit_code: 1, stdout: expected }
  })
}
