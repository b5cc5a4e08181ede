// Input that can't be used, which ends the run with 2 before anything is reported.
import server/scenarios { run_command, write_file }
import ../main { with_case }
import ./helpers { case_of, draw, duct, refused, walls }

test "input that can't be used is refused before anything is reported" with scenarios {
  with_case(duct, () => {
    draw("a", "...... ...... ......")
    draw("short", "...... ......")
    draw("long", "...... ...... ...... N")
    write_file("typo", case_of([0, 3, 1]))
    write_file("vast", case_of([1_000_000_000_000_000, 3, 1]))
    for names in ["short", "short a", "a short a", "a short short", "a short gone"] {
      expect run_command("case {names}")
        == refused("short: has 48 bytes, but the case calls for 72")
    }

    expect run_command("case a long") == refused("long: has 76 bytes, but the case calls for 72")
    expect run_command("case long a") == refused("long: has 76 bytes, but the case calls for 72")
    expect run_command("case a gone") == refused("gone: no such file or folder")
    expect run_command("typo a") == refused(`typo: "grid[0]": must be at least 1`)
    expect run_command("vast a")
      == refused("a: has 72 bytes, but the case calls for 12000000000000000")
    expect run_command("case").exit_code == 2
  })
}

test "a null axis is refused, and isn't taken for one that's left out" with scenarios {
  key = each("boundaries", "seams", "solids", "unused")
  (axis, other) = each(("x", "y"), ("y", "z"), ("z", "x"))
  lines = if key is "boundaries" | "seams" { "1" } else { "[0, 1]" }
  place = "\{\"name\": \"desk\", \"{axis}\": null, \"{other}\": {lines}}"
  with_case(case_of([4, 2, 1], "\"{key}\": [{place}]"), () => {
    draw("s1", "...E ....")
    expect run_command("case s1") == refused("case: \"{key}[0].{axis}\": is null")
  })
}

test "a mask of the wrong size or with an unknown code is refused" with scenarios {
  with_case(duct, () => {
    draw("a", "...... ...... ......")
    write_file("short", [0, 0])
    write_file("odd", [u8(3); 18])
    expect run_command("case a --mask short")
      == refused("short: has 2 bytes, but the case calls for 18")
    expect run_command("case a short --mask short")
      == refused("short: has 2 bytes, but the case calls for 18")
    expect run_command("case a --mask odd") == refused("odd: byte 0 is 3, and not 0, 1 or 2")
  })
}

test "a second mask is refused, and doesn't take the place of the first" with scenarios {
  with_case(duct, () => {
    draw("a", "N..... ...... .....N")
    write_file("walls", List.filled_by(18, cell => u8(if cell == 0 { 1 } else { 0 })))
    write_file("halo", List.filled_by(18, cell => u8(if cell == 17 { 2 } else { 0 })))
    expect run_command("case a --mask walls --mask halo")
      == refused("--mask was given twice (see --help)")
  })
}

test "a mask's unknown code is found among good ones" with scenarios {
  with_case(case_of([9, 1, 1], `"boundaries": [{"name": "thin wall", "x": 3}]`), () => {
    draw("s1", "..E......")
    write_file("mask", [0, 0, 0, 0, 3, 0, 0, 0, 0])
    expect run_command("--mask mask case s1") == refused("mask: byte 4 is 3, and not 0, 1 or 2")
  })
}

test "a misspelled key doesn't let a negative value pass" with scenarios {
  with_case(case_of([9, 1, 1], fields: `{"name": "k", "non_negative": true}`), () => {
    draw("s1", "..-......")
    expect run_command("case s1") == refused(
      `case: "fields[0]": line 1: non_negative isn't allowed here. Did you mean nonnegative?`
    )
  })
}
