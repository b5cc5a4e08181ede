// How the `values:` lines count each fault in each field.
import server/scenarios { CommandResult, run_command, write_file }
import ../main { with_case }
import ./helpers { case_of }

// Writes big-endian values, with a character for each.
fn draw_big_endian(name: Str, picture: Str) {
  var stored = List<u8>()
  for symbol in picture.replace(" ", "").bytes {
    stored.put_be32(match symbol {
      '.' => 0x4141_4141  // 12.1
      '-' => 0xc2a9_4141  // -84.6
      'L' => 0xcc81_4141  // -6.8e7
      'E' => 0x7a7a_7a7a  // 3.3e35
      'N' => 0x7fc3_a941
      else => panic("not a symbol")
    })
  }

  write_file(name, stored)
}

// Has the snapshots s1, s2 and s3, in which a cell can have a fault in each of three fields.
fn with_three_fields(scene: fn()) {
  fields = `
    {"name": "u", "limit": 100}, {"name": "p"}, {"name": "k", "nonnegative": true, "limit": 1000}
    `
  more = `"byte_order": "big", "seams": [{"name": "block 1/2", "x": 2}]`
  with_case(case_of([7, 3, 1], more, fields), () => {
    draw_big_endian("s1", ".".repeat(63))
    draw_big_endian(
      "s2",
      "-...... .NL.... ......." + "....... .N..... ......E" + "....... .N-L... .......",
    )
    draw_big_endian(
      "s3",
      ".NN.... NNNN... ......." + ".NN.... NNNN... ......." + ".NN...- NNNN... .......",
    )
    scene()
  })
}

test "each fresh outbreak has its own count of each fault in each field" with scenarios {
  with_three_fields(() => {
    expected = """
      Grid 7 x 3 x 1: checking 21 of 21 cells

      s1: clean
      s2: 4 bad cells in 2 regions (2 fresh, 0 spreading)
        values: 1 undefined u, 1 extreme u, 1 undefined p, 1 extreme p, 1 undefined k, 1 extreme k, 1 negative k
        fresh outbreak 1: 3 cells within x 1-3, y 1, z 0
          values: 1 undefined u, 1 extreme u, 1 undefined p, 1 undefined k, 1 extreme k, 1 negative k
          touches: seam "block 1/2", boundary "z-min", boundary "z-max"
          cells: x 1-3, y 1, z 0
        fresh outbreak 2: 1 cell at x 6, y 2, z 0
          values: 1 extreme p
          touches: boundary "x-max", boundary "y-max", boundary "z-min", boundary "z-max"
          cells: x 6, y 2, z 0
      s3: 7 bad cells in 2 regions (1 fresh, 1 spreading)
        values: 6 undefined u, 6 undefined p, 6 undefined k, 1 negative k
        fresh outbreak 3: 1 cell at x 6, y 0, z 0
          values: 1 negative k
          touches: boundary "x-max", boundary "y-min", boundary "z-min", boundary "z-max"
          cells: x 6, y 0, z 0
        spreading from outbreak 1: 6 cells within x 0-3, y 0-1, z 0

      3 outbreaks in 3 snapshots. The first began in s2 as 3 cells within x 1-3, y 1, z 0
        touches: seam "block 1/2", boundary "z-min", boundary "z-max"
      The damage in s3 traces back to:
        outbreak 1 (6 cells now), which began in s2 as 3 cells within x 1-3, y 1, z 0
          touches: seam "block 1/2", boundary "z-min", boundary "z-max"
        outbreak 3 (1 cell now), which began in s3 as 1 cell at x 6, y 0, z 0
          touches: boundary "x-max", boundary "y-min", boundary "z-min", boundary "z-max"

      """
    expect run_command("--cells case s1 s2 s3") == CommandResult { exit_code: 1, stdout: expected }
  })
}

test "the ranking has the counts from when each outbreak was fresh" with scenarios {
  with_three_fields(() => {
    expected = """
      Grid 7 x 3 x 1: checking 21 of 21 cells

      s1: clean
      s2: 4 bad cells in 2 regions (2 fresh, 0 spreading)
        values: 1 undefined u, 1 extreme u, 1 undefined p, 1 extreme p, 1 undefined k, 1 extreme k, 1 negative k
      s3: 7 bad cells in 2 regions (1 fresh, 1 spreading)
        values: 6 undefined u, 6 undefined p, 6 undefined k, 1 negative k

      3 outbreaks in 3 snapshots. The first began in s2 as 3 cells within x 1-3, y 1, z 0
        touches: seam "block 1/2", boundary "z-min", boundary "z-max"
      The worst 2 of 3 outbreaks:
        outbreak 1 (peak of 6 cells in s3), which began in s2 as 3 cells within x 1-3, y 1, z 0
          values: 1 undefined u, 1 extreme u, 1 undefined p, 1 undefined k, 1 extreme k, 1 negative k
          touches: seam "block 1/2", boundary "z-min", boundary "z-max"
          sizes: 3 -> 6
          fate: 6 cells now
        outbreak 2 (peak of 1 cell in s2), which began in s2 as 1 cell at x 6, y 2, z 0
          values: 1 extreme p
          touches: boundary "x-max", boundary "y-max", boundary "z-min", boundary "z-max"
          sizes: 1
          fate: gone in s3
      Not listed: 1 outbreak, with 1 cell now.

      """
    expect run_command("--top 2 case s1 s2 s3") == CommandResult { exit_code: 1, stdout: expected }
  })
}
