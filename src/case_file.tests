// Returns why a case file with these members is refused.
fn refusal(members: Str) -> Text {
  _ = parse("\{{members}}") catch e { return e.message }
  "accepted"
}

fn with_fields(fields: Str) -> Text { `"grid": [4, 3, 2], "precision": "f32", "fields": ` + fields }

fn with_grid(size: Str) -> Text {
  `"precision": "f32", "fields": [{"name": "p"}], "grid": ` + size
}

test "a case gives the grid, the fields and a snapshot's size" {
  text = `
    {
      "grid": [4, 3, 2],
      "precision": "f64",
      "fields": [{"name": "u"}, {"name": "density", "nonnegative": true, "limit": 50}]
    }
    `
  case = parse(text)
  expect (case.grid.x.size, case.grid.y.size, case.grid.z.size) == (4, 3, 2)
  expect case.snapshot_bytes == 24 * 2 * 8
  expect case.fields.map(field => field.rule())
    == [Rule { limit: 1e20, forbids_negative: false }, Rule { limit: 50.0, forbids_negative: true }]
}

test "a grid that can't exist is refused" {
  expect refusal(with_grid("[4, 0, 2]")) == `"grid[1]": must be at least 1`
  expect refusal(with_grid("[4, 2]")) == `"grid": has the wrong number of items`
  expect refusal(with_grid("[1000000, 1000000, 1000000]"))
    == "a snapshot would be too large for any file to hold"
  expect refusal(with_grid("[4294967296, 4294967296, 1]"))
    == "a snapshot would be too large for any file to hold"
}

test "a header and a footer that no file could hold are refused" {
  expect refusal(
    with_members(`"header_bytes": 72057594037927936, "footer_bytes": 72057594037927936`)
  ) == "a snapshot would be too large for any file to hold"
}

test "a mistake in the fields is refused" {
  expect refusal(with_fields("[]")) == `"fields": must list at least one field`
  expect refusal(with_fields(`[{"name": "p"}, {"name": "p"}]`)) == `two fields are named "p"`
  expect refusal(with_fields(`[{"name": "a\nb"}]`))
    == `"fields[0].name": must not be blank or hold control characters`
  expect refusal(with_fields(`[{"name": "p", "limit": 0}]`))
    == `"fields[0].limit": must be a finite number above 0`
  expect refusal(with_fields(`[{"name": "p", "limit": "NaN"}]`))
    == `"fields[0].limit": must be a finite number above 0`
}

// If it were skipped, negative densities would pass as healthy.
test "a misspelled key is refused" {
  expect refusal(with_fields(`[{"name": "p", "non_negative": true}]`))
    == `"fields[0]": line 1: non_negative isn't allowed here. Did you mean nonnegative?`
}

const with_every_key = `
  "grid": [4, 3, 2], "precision": "f32", "byte_order": "big", "layout": "planar",
  "header_bytes": 4, "footer_bytes": 4, "periodic": ["x"], "ghost_layers": [0, 0, 0],
  "fields": [{"name": "p", "limit": 5, "nonnegative": true}],
  "boundaries": [{"name": "a", "x": 0, "y": [0, 1], "z": [0, 1]}],
  "seams": [{"name": "b", "x": [0, 1], "y": 1, "z": [0, 1]}],
  "solids": [{"name": "c", "x": [0, 1], "y": [0, 1], "z": [0, 1]}],
  "unused": [{"name": "d", "x": [1, 2], "y": [0, 1], "z": [0, 1]}]
  `

// Returns each way to make one value in the tree null, with that value's path.
fn with_one_null(tree: json.Tree, path: Str) -> List<(Text, json.Tree)> {
  var ways: List<(Text, json.Tree)> = [(path, :null)]
  if tree is :list(items) {
    for index, item in items {
      for (at, changed) in with_one_null(item, "{path}[{index}]") {
        var others = items
        others[index] = changed
        ways.push((at, :list(others)))
      }
    }
  } else if tree is :object(_) {
    for member in tree.root().entries() {
      for (at, changed) in with_one_null(member.value.tree(), "{path}.{member.name}") {
        var others = tree
        _ = others.put(member.name, changed)
        ways.push((at, others))
      }
    }
  }

  ways
}

test "a null anywhere in a case is refused, and the message says where" {
  expect refusal(with_every_key) == "accepted"
  for (path, tree) in with_one_null(json.parse("\{{with_every_key}}").tree(), "")[1..] {
    expect parse(tree.json()) fails InvalidCase { message: "\"{path.trim_prefix(".")}\": is null" }
  }
}

fn with_members(members: Str) -> Text { with_grid("[4, 3, 2], ") + members }

test "an axis that a box leaves out is the whole of it" {
  case = parse("\{" + with_members(`"solids": [{"name": "pillar", "x": [1, 4]}]`) + "}")
  expect case.landmarks.filter(landmark => landmark.kind is :solid).map(landmark => landmark.extent)
    == [
      Extent {
        x: Span { low: 1, high: 4 },
        y: Span { low: 0, high: 3 },
        z: Span { low: 0, high: 2 },
      },
    ]
}

test "a box that's empty or outside the grid is refused" {
  expect refusal(with_members(`"solids": [{"name": "a", "y": [1, 4]}]`))
    == `solid "a": y goes past the grid's last line, which is 3`
  expect refusal(with_members(`"unused": [{"name": "a", "z": [1, 1]}]`))
    == `unused "a": z has to go from a lower line to a higher one`
  expect refusal(with_members(`"solids": [{"name": "a", "x": 1}]`))
    == `solid "a" is a box, so each axis takes two grid lines`
  expect refusal(with_members(`"solids": [{"name": "a", "x": [-1, 1]}]`)).contains("solids[0].x")
}

test "a surface has to be flat on just one axis" {
  expect refusal(with_members(`"seams": [{"name": "a", "x": 4, "y": [0, 1]}]`)) == "accepted"
  expect refusal(with_members(`"seams": [{"name": "a", "x": [1, 2]}]`))
    == `seam "a" is a surface, so just one axis takes a single grid line`
  expect refusal(with_members(`"boundaries": [{"name": "a", "x": 0, "y": 0}]`))
    == `boundary "a" is a surface, so just one axis takes a single grid line`
  expect refusal(with_members(`"boundaries": [{"name": "a", "x": 5}]`))
    == `boundary "a": x goes past the grid's last line, which is 4`
}

test "ghost layers have to be three whole numbers that leave a real cell on each axis" {
  expect refusal(with_members(`"ghost_layers": [1, 1, 0]`)) == "accepted"
  layers = each(
    "[2, 0, 0]",
    "[0, 2, 0]",
    "[0, 0, 1]",
    "[72057594037927936, 0, 0]",
    "[1e30, 0, 0]",
    "[-1, 0, 0]",
    "[0.5, 0, 0]",
    `["1", 0, 0]`,
    "[1, 0]",
    "[1, 0, 0, 0]",
    "1",
    "null",
  )
  expect refusal(with_members(`"ghost_layers": ` + layers)).starts_with(`"ghost_layers`)
}

// The real cells along y are 2, 3 and 4.
fn with_ghosts(key: Str, lines: Str) -> Text {
  with_grid(`[4, 7, 2], "ghost_layers": [0, 2, 0], "periodic": ` + each("[]", `["y"]`))
    + ", \"{key}\": [\{\"name\": \"a\", {lines}}]"
}

test "a place is refused just when it has no real cell, or no face of one" {
  (low, high) = (each(0..8), each(0..8))
  (key, label, lines, is_kept) = if low < high {
    (key, label, x) = each(("unused", "unused", "[0, 1]"), ("seams", "seam", "1"))
    (key, label, "\"x\": {x}, \"y\": [{low}, {high}]", [2, 3, 4].any(cell => low <= cell < high))
  } else {
    ("boundaries", "boundary", "\"y\": {low}", 2 <= low <= 5)
  }

  lost = "{label} \"a\": y is all in the ghost layers, outside lines 2 and 5"
  expect refusal(with_ghosts(key, lines)) == if is_kept { "accepted" } else { lost }
}

test "a place's lines are numbered as they're stored, and it's cut down to the real cells" {
  (lines, low, high) = each((`"y": [0, 3]`, 2, 3), (`"y": [3, 7]`, 3, 5), (`"x": [0, 1]`, 2, 5))
  case = parse("\{{with_ghosts("solids", lines)}}")
  expect case.grid.as_stored(case.landmarks[0].extent).y == Span { low, high }
  expect refusal(with_ghosts("solids", `"y": [3, 8]`))
    == `solid "a": y goes past the grid's last line, which is 7`
}
