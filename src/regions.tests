import random { Rng }
import ./bitmap { Bitmap }
import ./grid { Axis, Span }

// Takes a picture with `#` for a bad cell, a space between rows and a slash between layers. Returns
// it with each `#` replaced by its region's letter.
fn lettered(picture: Str, periodic: Str = "") -> Text {
  layers = picture.split('/').list()
  rows = layers[0].split(' ').list()
  shape = Grid {
    x: Axis { size: rows[0].size, is_periodic: periodic.has('x') },
    y: Axis { size: rows.size, is_periodic: periodic.has('y') },
    z: Axis { size: layers.size, is_periodic: periodic.has('z') },
  }

  // Every row is followed by one separator.
  var cells = Bitmap.empty(shape.stored_count())
  for cell in 0..shape.stored_count() {
    if picture[cell + cell / shape.x.size] == '#' { cells.add_range(cell, cell + 1) }
  }

  var found = Regions(shape), bad = Volume.of(cells.words, shape)
  found.take_from(edit bad)
  var marked = picture.replace("#", "?").into_bytes()
  for region in 0..found.list.size {
    found.each_run(
      region,
      run => for x in run.span.low..run.span.high {
        marked[run.row * (shape.x.size + 1) + x] = 'a' + u8(region)
      },
    )
  }

  marked.utf8_lossy()
}

test "cells join by a face, an edge or a corner, and not over a gap" {
  expect lettered("##.#. ..... ##..#") == "aa.b. ..... cc..d"
  expect lettered("#.. .#. #..") == "a.. .a. a.."
  expect lettered("#.. .../... .#./... .../... .#.") == "a.. .../... .a./... .../... .b."
}

test "arms that only meet later are one region" {
  expect lettered("#.#.#.# #.#.#.. #####..") == "a.a.a.b a.a.a.. aaaaa.."
}

test "cells that are only neighbors in the file aren't joined" {
  expect lettered("..# #..") == "..a b.."
  expect lettered(". . #/# . .") == ". . a/b . ."
}

test "regions join across the periodic sides alone" {
  expect lettered("#..# ....", periodic: "x") == "a..a ...."
  expect lettered("...# #...", periodic: "x") == "...a a..."
  expect lettered("#... ...#", periodic: "x") == "a... ...a"
  expect lettered("#..# ....", periodic: "yz") == "a..b ...."
  expect lettered("# . #", periodic: "y") == "a . a"
  expect lettered("#/./#", periodic: "z") == "a/./a"
  expect lettered("#/./#", periodic: "xy") == "a/./b"
}

test "a run goes on past the end of a word" {
  expect lettered("." + "#".repeat(200) + ".#") == "." + "a".repeat(200) + ".b"
}

test "the bulk takes in what's joined to it across a periodic side, and keeps its place in order" {
  expect lettered("#.{"#".repeat(20)}.#") == "a.{"b".repeat(20)}.c"
  expect lettered("#..#.{"#".repeat(20)}", periodic: "x") == "a..b.{"a".repeat(20)}"
}

// The rest of this file compares the regions with those that a plain search finds, cell by cell.

fn plain_neighbors(cell: Size, shape: Grid) -> List<Size> {
  along = [
    (cell % shape.x.size, shape.x),
    (cell / shape.x.size % shape.y.size, shape.y),
    (cell / (shape.x.size * shape.y.size), shape.z),
  ].map(((at, axis)) => {
    [at - 1, at, at + 1]
      .map(near => if axis.is_periodic { near.floor_mod(axis.size) } else { near })
      .filter(near => 0 <= near < axis.size)
  })

  var cells = List<Size>()
  for z in along[2] {
    for y in along[1] {
      for x in along[0] { cells.push((z * shape.y.size + y) * shape.x.size + x) }
    }
  }

  cells
}

// Returns each region's cells, in order.
fn plain_regions(is_bad: [Bool], shape: Grid) -> List<List<Size>> {
  var is_left = copy is_bad, all = List<List<Size>>()
  for first in 0..is_bad.size {
    if not is_left[first] { continue }
    is_left[first] = false
    var cells: List<Size> = [first], done = 0
    while done < cells.size {
      for near in plain_neighbors(cells[done], shape) {
        if replace(edit is_left[near], false) { cells.push(near) }
      }

      done += 1
    }

    all.push(cells.sorted())
  }

  all
}

fn any_grid(edit rng: Rng) -> Grid {
  [x, y, z] = match rng.below(4) {
    0 => [[7, 8, 63, 64, 65, 128][rng.below(6)], 1 + rng.below(8), 1 + rng.below(5)]
    1 => [400 + rng.below(300), 1 + rng.below(3), 1 + rng.below(2)]
    2 => [1 + rng.below(4), 1 + rng.below(40), 1 + rng.below(20)]
    else => [1 + rng.below(30), 1 + rng.below(12), 1 + rng.below(12)]
  }

  Grid {
    x: Axis { size: x, is_periodic: rng.chance(0.3) },
    y: Axis { size: y, is_periodic: rng.chance(0.3) },
    z: Axis { size: z, is_periodic: rng.chance(0.3) },
  }
}

// The damage is thick in some stretches of the file, and thin in others.
fn any_damage(edit rng: Rng, shape: Grid) -> List<Bool> {
  shares = [0.0, 0.003, 0.05, 0.1, 0.15, 0.4, 1.0]
  var share = shares[rng.below(7)]
  List.filled_by(shape.stored_count(), _ => {
    if rng.chance(0.002) { share = shares[rng.below(7)] }
    rng.chance(share)
  })
}

// Gives one value the snapshots in turn, after a wholly bad one, so that its memory has been used.
fn fast_regions(snapshots: [List<Bool>], shape: Grid) -> Regions {
  var found = Regions(shape), cells = Volume(shape)
  for is_bad in [List.filled(shape.stored_count(), true)].list() + snapshots.list() {
    for first in 0..is_bad.size by 128 {
      var words = [u64(0); 2]
      for k, is_set in is_bad[first..].first_items(128) {
        if is_set { words[k / 64] |= u64(1) << (k % 64) }
      }

      cells.add_words(first, words)
    }

    found.take_from(edit cells)
    expect cells.count() == 0
  }

  found
}

fn plain_bounds(cells: [Size], shape: Grid) -> Extent {
  [x, y, z] = [
    cells.map(cell => cell % shape.x.size),
    cells.map(cell => cell / shape.x.size % shape.y.size),
    cells.map(cell => cell / (shape.x.size * shape.y.size)),
  ].map(along => Span { low: along.sorted()[0], high: along.sorted()[along.size - 1] + 1 })
    else panic("a grid has three axes")
  Extent { x, y, z }
}

test "regions are those that a plain search finds" (seed: u64) {
  set_time_limit(120s)
  var rng = random.new(seed)
  shape = any_grid(edit rng)
  is_bad = any_damage(edit rng, shape)
  (found, expected) = (fast_regions([is_bad], shape), plain_regions(is_bad, shape))
  expect found.list.size == expected.size
  for region, cells in expected {
    var listed = List<Size>()
    found.each_run(region, run => {
      start = run.row * shape.x.size
      expect run.span.low == 0 or not is_bad[start + run.span.low - 1]
      for x in run.span.low..run.span.high { listed.push(start + x) }
    })

    expect listed == cells
    expect found.list[region]
      == Region { cell_count: cells.size, bounds: plain_bounds(cells, shape) }
  }
}

type Links { all: Set<Link> = Set() }

Links is Lineage {
  spec fn has(self, link: Link) -> Bool { @all.has(link) }

  fn add(edit self, region: Size, parent: Size) { _ = @all.add((region, parent)) }
}

test "two snapshots' regions touch where their cells do" (seed: u64) {
  set_time_limit(120s)
  var rng = random.new(seed)
  shape = any_grid(edit rng)
  (now, before) = (any_damage(edit rng, shape), any_damage(edit rng, shape))
  var earlier_region = Map<Size, Size>(), expected = Set<(Size, Size)>()
  for region, cells in plain_regions(before, shape) {
    for cell in cells { earlier_region[cell] = region }
  }

  for region, cells in plain_regions(now, shape) {
    for near in cells.flat_map(cell => plain_neighbors(cell, shape)) {
      if earlier_region.get(near) is some(earlier) { _ = expected.add((region, earlier)) }
    }
  }

  var found = Links {}
  fast_regions([before, now], shape).find_parents(edit found)
  expect found.all == expected
}
