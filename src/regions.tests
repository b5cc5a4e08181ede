import ./grid { Axis }

// Takes a picture with `#` for a bad cell, a space between rows and a slash between layers. Returns
// it with each `#` replaced by its region's letter.
fn lettered(picture: Str, periodic: Str = "") -> Text {
  layers = picture.split('/').list()
  rows = layers[0].split(' ').list()
  shape = Grid {
    x: Axis { size: rows[0].size, is_periodic: periodic.has('x') },
    y: Axis { size: rows.size, is_periodic: periodic.has('y') },
    z: Axis { size: layers.size, is_periodic: periodic.has('z') },
  }

  // Every row is followed by one separator.
  var cells = Bitmap.full(shape.cell_count())
  for cell in 0..shape.cell_count() {
    if picture[cell + cell / shape.x.size] != '#' { cells.remove_range(cell, cell + 1) }
  }

  found = Regions.of(cells, shape)
  var marked = picture.replace("#", "?").into_bytes()
  for index, run in found.runs.list {
    for x in run.span.low..run.span.high {
      marked[run.row * (shape.x.size + 1) + x] = 'a' + u8(found.region_of_run[index])
    }
  }

  marked.utf8_lossy()
}

test "cells join by a face, an edge or a corner, and not over a gap" {
  expect lettered("##.#. ..... ##..#") == "aa.b. ..... cc..d"
  expect lettered("#.. .#. #..") == "a.. .a. a.."
  expect lettered("#.. .../... .#./... .../... .#.") == "a.. .../... .a./... .../... .b."
}

test "arms that only meet later are one region" {
  expect lettered("#.#.#.# #.#.#.. #####..") == "a.a.a.b a.a.a.. aaaaa.."
}

test "cells that are only neighbors in the file aren't joined" {
  expect lettered("..# #..") == "..a b.."
  expect lettered(". . #/# . .") == ". . a/b . ."
}

test "regions join across the periodic sides alone" {
  expect lettered("#..# ....", periodic: "x") == "a..a ...."
  expect lettered("...# #...", periodic: "x") == "...a a..."
  expect lettered("#... ...#", periodic: "x") == "a... ...a"
  expect lettered("#..# ....", periodic: "yz") == "a..b ...."
  expect lettered("# . #", periodic: "y") == "a . a"
  expect lettered("#/./#", periodic: "z") == "a/./a"
  expect lettered("#/./#", periodic: "xy") == "a/./b"
}

test "a run goes on past the end of a word" {
  expect lettered("." + "#".repeat(200) + ".#") == "." + "a".repeat(200) + ".b"
}
