// What an outbreak's `touches:` line names.
import server/scenarios { CommandResult, run_command, write_file }
import ../main { with_case }
import ./helpers { case_of, draw, spoil }

// Returns what the one outbreak in a picture of a room's middle layer touches.
fn contacts_in_room(picture: Str) -> Text {
  draw("a", ".".repeat(35) + picture + ".".repeat(35))
  stdout = run_command("case a --mask mask").stdout
  line = stdout.lines().first_where(line => line.contains("touches: ")) else panic("no outbreak")
  line.trim().trim_prefix("touches: ")
}

test "an outbreak names what it touches, and nothing that it only passes" with scenarios {
  room = `
    {
      "grid": [7, 5, 3], "precision": "f32", "fields": [{"name": "p"}],
      "boundaries": [{"name": "door", "x": 0, "y": [0, 1]}],
      "seams": [{"name": "A/B", "x": 3, "y": [0, 2]}],
      "solids": [{"name": "lamp", "x": [6, 7], "y": [0, 1], "z": [2, 3]}]
    }
    `
  with_case(room, () => {
    write_file("mask", List.filled_by(105, cell => if cell == 34 { u8(2) } else { 0 }))
    expect contacts_in_room("....... ....... .N..... ....... .......") == "no boundary or seam"
    expect contacts_in_room("....... N...... ....... ....... .......")
      == `boundary "door", boundary "x-min"`
    expect contacts_in_room("....... ....... N...... ....... .......") == `boundary "x-min"`
    expect contacts_in_room("....... ..N.... ....... ....... .......") == `seam "A/B"`
    expect contacts_in_room("....... ....... ...N... ....... .......") == `seam "A/B"`
    expect contacts_in_room("....... .....N. ....... ....... .......") == `solid "lamp"`
    expect contacts_in_room("....... ....... ....... .....N. .......") == "unused cells of the mask"
    expect contacts_in_room("....... .N..... .N..... ..NNN.. .......") == "no boundary or seam"
  })
}

test "places of one kind and name are listed once, where the first that's touched comes"
    with scenarios {
  places = `
    "seams": [{"name": "terrain", "x": 4}],
    "solids": [
      {"name": "terrain", "x": [0, 1], "z": [0, 1]}, {"name": "hut", "x": [3, 4], "z": [0, 1]},
      {"name": "terrain", "x": [4, 5], "z": [0, 1]}, {"name": "hut", "x": [5, 6], "z": [0, 1]},
      {"name": "terrain", "x": [6, 7], "z": [0, 1]}
    ]
    `
  size = [8, 3, 3]
  with_case(case_of(size, places), () => {
    spoil("s1", size, [])
    spoil("s2", size, [(4, 1, 1), (5, 1, 1)])
    expected = """
      Grid 8 x 3 x 3: checking 57 of 72 cells

      s1: clean
      s2: 2 bad cells in 1 region (1 fresh, 0 spreading)
        values: 2 extreme p

      1 outbreak in 2 snapshots. The first began in s2 as 2 cells within x 4-5, y 1, z 1
        touches: seam "terrain", solid "hut", solid "terrain"
      The worst 1 of 1 outbreak:
        outbreak 1 (peak of 2 cells in s2), which began in s2 as 2 cells within x 4-5, y 1, z 1
          values: 2 extreme p
          touches: seam "terrain", solid "hut", solid "terrain"
          sizes: 2
          fate: 2 cells now

      """
    expect run_command("--top 1 case s1 s2") == CommandResult { exit_code: 1, stdout: expected }
  })
}

test "a boundary that's named x-min is one with the grid's own" with scenarios {
  places = `
    "boundaries": [
      {"name": "x-min", "x": 0},
      {"name": "vent", "x": 8, "y": [0, 1]}, {"name": "vent", "x": 8, "y": [2, 3]}
    ],
    "solids": [
      {"name": "terrain", "x": [0, 1], "z": [0, 1]}, {"name": "terrain", "x": [1, 7], "z": [0, 1]},
      {"name": "terrain", "x": [7, 8], "z": [0, 1]}
    ]
    `
  size = [8, 3, 3]
  with_case(case_of(size, places), () => {
    spoil("s1", size, [(0, 1, 1), (7, 1, 1)])
    expected = """
      Grid 8 x 3 x 3: checking 48 of 72 cells

      s1: 2 bad cells in 2 regions (2 fresh, 0 spreading)
        values: 2 extreme p
        fresh outbreak 1: 1 cell at x 0, y 1, z 1
          values: 1 extreme p
          touches: boundary "x-min", solid "terrain"
        fresh outbreak 2: 1 cell at x 7, y 1, z 1
          values: 1 extreme p
          touches: boundary "vent", solid "terrain", boundary "x-max"

      2 outbreaks in 1 snapshot. The first began in s1 as 1 cell at x 0, y 1, z 1
        touches: boundary "x-min", solid "terrain"
      The first snapshot is already damaged, so its outbreaks may have begun earlier.
      The damage in s1 traces back to:
        outbreak 1 (1 cell now), which began in s1 as 1 cell at x 0, y 1, z 1
          touches: boundary "x-min", solid "terrain"
        outbreak 2 (1 cell now), which began in s1 as 1 cell at x 7, y 1, z 1
          touches: boundary "vent", solid "terrain", boundary "x-max"

      """
    expect run_command("case s1") == CommandResult { exit_code: 1, stdout: expected }
  })
}
