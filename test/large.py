#!/usr/bin/env python3
# Runs the built program, $PROGRAM, on snapshots of 8 million cells. Unlike the other tests, this
# uses the processor's real vector instructions, and several cores.
import array
import collections
import itertools
import math
import os
import random
import re
import resource
import sys
import threading

from helpers import report, run, save, speckle

NX, NY, NZ = 250, 256, 128  # rows that don't line up with the blocks of 64
CELLS = NX * NY * NZ
FAULTS = ["undefined", "infinite", "extreme", "negative"]


def expect(output, text):
    assert text in output, f"expected {text!r} in {output[:2000]!r}"


def plain_fault(value):
    if math.isnan(value):
        return "undefined"
    if math.isinf(value):
        return "infinite"
    if abs(value) > 1000.1:
        return "extreme"
    return "negative" if value < 0 else None


def counts_match_a_plain_check(precision, code):
    rng = random.Random(1)
    odd = array.array(code, [math.inf, -math.inf, math.nan, -0.0, -1e-44, 1000.1, 1000.1001])
    odd.frombytes(rng.randbytes(16 * odd.itemsize))
    values = array.array(code, [1.0]) * CELLS
    changed = rng.sample(range(CELLS), 50_000) + list(range(CELLS - 100, CELLS))
    for cell in changed:
        values[cell] = rng.choice(odd)
    save("scattered", values)

    faults = [plain_fault(values[cell]) for cell in set(changed)]
    field = {"name": "p", "limit": 1000.1, "nonnegative": True}
    output = report({"grid": [NX, NY, NZ], "precision": precision, "fields": [field]}, "scattered")
    expect(output, f"scattered: {len(faults) - faults.count(None):,} bad cells")
    expect(output, ", ".join(f"{faults.count(fault):,} {fault} p" for fault in FAULTS) + "\n")


# A grid has the most regions that it can when every other cell on each axis is bad.
def a_million_outbreaks_merge_into_one():
    good, bad = array.array("f", [1.0]), array.array("f", [math.nan])
    layer = ((bad + good) * (NX // 2) + good * NX) * (NY // 2)
    save("clean", good * CELLS)
    save("lattice", (layer + good * NX * NY) * (NZ // 2))
    save("ruined", bad * CELLS)

    case = {"grid": [NX, NY, NZ], "precision": "f32", "fields": [{"name": "p"}]}
    output = report(case, "clean", "lattice", "ruined", "ruined", "ruined", "ruined")
    expect(output, "clean: clean\nlattice: 1,024,000 bad cells in 1,024,000 regions (1,024,000 fresh")
    expect(output, "fresh outbreak 1024000: 1 cell at x 248, y 254, z 126\n")
    expect(output, "1023999, 1024000): 8,192,000 cells within x 0-249, y 0-255, z 0-127\n")
    assert output.count("ruined: 8,192,000 bad cells in 1 region (0 fresh, 1 spreading)") == 4
    expect(output, "outbreak 1 (8,192,000 cells now), which began in lattice as 1 cell at x 0, y 0, z 0")

    output = report(case, "--top", "2", "clean", "lattice", "ruined", "ruined")
    expect(output, "The worst 2 of 1,024,000 outbreaks:\n  outbreak 1 (peak of 8,192,000 cells in ruined)")
    expect(output, "sizes: 1 -> 8,192,000 -> 8,192,000\n    took in: 1,023,999 outbreaks. The oldest, outbreak 2,")
    expect(output, "merged into outbreak 1 in ruined\nNot listed: 1,023,998 outbreaks, with 0 cells now.\n")


# Returns the regions of some cells, which are (z, y, x), in order. Each is a sorted list.
def plain_regions(cells):
    left, regions = set(cells), []
    for first in sorted(cells):
        if first in left:
            left.remove(first)
            region = [first]
            for cell in region:
                joined = left.intersection(plain_neighbors(cell))
                left -= joined
                region.extend(joined)
            regions.append(sorted(region))
    return regions


def plain_neighbors(cell):
    return itertools.product(*[(at - 1, at, at + 1) for at in cell])


def plain_shape(region):
    z, y, x = [f"{min(at)}" + (f"-{max(at)}" if max(at) > min(at) else "") for at in zip(*region)]
    size = "1 cell at" if len(region) == 1 else f"{len(region):,} cells within"
    return f"{size} x {x}, y {y}, z {z}"


# A ball of NaNs grows in a speckled shell, across the place where two cores' jobs meet.
def a_speckled_outbreak_matches_a_plain_search():
    rng = random.Random(2)
    center, fields = (49, 128, 125), ["p", "k"]
    odd = {"infinite": math.inf, "extreme": 1e30, "negative": -1.0}
    expected, origins, count = [], {}, 0
    for snapshot, radius in enumerate([12, 18, 24]):
        values, faults = array.array("f", [1.0]) * (2 * CELLS), collections.defaultdict(list)
        for cell in itertools.product(*[range(at - radius, at + radius) for at in center]):
            depth = 1 - math.dist(cell, center) / radius
            for field in range(2):
                if depth > 0.5 or rng.random() < 0.4 * depth:
                    fault = "undefined" if depth > 0.5 else rng.choice(list(odd))
                    at = field * CELLS + (cell[0] * NY + cell[1]) * NX + cell[2]
                    values[at] = odd.get(fault, math.nan)
                    faults[cell].append((field, FAULTS.index(fault)))
        save(f"ball{snapshot}", values)

        fresh, spreading, earlier, origins = [], [], origins, {}
        sizes = collections.Counter(earlier.values())
        for region in plain_regions(faults):
            near = (near for cell in region for near in plain_neighbors(cell))
            parents = sorted({earlier[cell] for cell in near if cell in earlier})
            if parents:
                largest = min(parents, key=lambda number: (-sizes[number], number))
                others = [str(number) for number in parents if number != largest]
                merged = f" (merged with {', '.join(others)})" if others else ""
                spreading.append(f"  spreading from outbreak {largest}{merged}: {plain_shape(region)}")
            else:
                count += 1
                tallies = collections.Counter(fault for cell in region for fault in faults[cell])
                words = [f"{n:,} {FAULTS[k]} {fields[f]}" for (f, k), n in sorted(tallies.items())]
                fresh.append(f"  fresh outbreak {count}: {plain_shape(region)}")
                fresh.append(f"    values: {', '.join(words)}")
            origins.update(dict.fromkeys(region, largest if parents else count))
        expected += fresh + spreading

    rules = [{"name": name, "nonnegative": True} for name in fields]
    case = {"grid": [NX, NY, NZ], "precision": "f32", "fields": rules}
    lines = report(case, "ball0", "ball1", "ball2").splitlines()
    found = [line for line in lines if line.startswith(("  fresh", "    values", "  spreading"))]
    assert count > 100 and found == expected, set(found) ^ set(expected)


# Every declared cell holds a NaN, in each of the jobs that a snapshot is cut into. The few real
# failures are beside those cells, across the periodic sides, and where two jobs meet.
def declared_cells_never_count_in_any_job(precision, code, layout, byte_order):
    def index(x, y, z):
        return (z * NY + y) * NX + x

    boxes = {
        "solids": [{"name": "tower", "x": [100, 131], "y": [7, 40], "z": [3, 127]}],
        "unused": [{"name": "attic", "x": [3, 70], "y": [200, 250], "z": [101, 128]}],
    }
    declared = set()
    for [box] in boxes.values():
        declared.update(itertools.starmap(index, itertools.product(*[range(*box[a]) for a in "xyz"])))
    rng, mask = random.Random(3), bytearray(CELLS)
    for _ in range(20_000):
        cell = index(rng.randrange(150, 240), rng.randrange(NY), rng.randrange(NZ))
        mask[cell] = rng.choice([1, 2])
        declared.add(cell)
    mask[index(80, 80, 120)] = 1
    declared.add(index(80, 80, 120))
    save("mask", mask)

    def write(name, failures):
        fields = [array.array(code, [1.0]) * CELLS for _ in range(2)]
        for cell in declared:
            fields[cell % 2][cell] = math.nan
        for place in failures:
            fields[1][index(*place)] = -1.0
        values = fields[0] + fields[1]
        if layout == "interleaved":
            values[0::2], values[1::2] = fields
        if byte_order != sys.byteorder:
            values.byteswap()
        with open(name, "wb") as file:
            file.write(b"\xff" * 13)
            values.tofile(file)
            file.write(b"\xff" * 5)

    column = [(90, 90, z) for z in range(20, 110)]
    corner = (NX - 1, NY - 1, NZ - 1)
    write("first", column + [(131, 40, 100), (81, 81, 121), corner])
    write("second", [(91, 91, 110), (0, 0, 0), (70, 220, 127), (70, 220, 0)])

    case = {"grid": [NX, NY, NZ], "precision": precision, "layout": layout, "byte_order": byte_order}
    case |= {"header_bytes": 13, "footer_bytes": 5, "periodic": ["x", "y", "z"], **boxes}
    case["fields"] = [{"name": "p"}, {"name": "k", "nonnegative": True}]
    expected = f"""\
Grid 250 x 256 x 128: checking {CELLS - len(declared):,} of 8,192,000 cells

first: 93 bad cells in 4 regions (4 fresh, 0 spreading)
  values: 93 negative k
  fresh outbreak 1: 90 cells within x 90, y 90, z 20-109
    values: 90 negative k
    touches: no boundary or seam
  fresh outbreak 2: 1 cell at x 131, y 40, z 100
    values: 1 negative k
    touches: solid "tower"
  fresh outbreak 3: 1 cell at x 81, y 81, z 121
    values: 1 negative k
    touches: solid cells of the mask
  fresh outbreak 4: 1 cell at x 249, y 255, z 127
    values: 1 negative k
    touches: seam "x-wrap", seam "y-wrap", seam "z-wrap"
second: 4 bad cells in 3 regions (1 fresh, 2 spreading)
  values: 4 negative k
  fresh outbreak 5: 2 cells within x 70, y 220, z 0-127
    values: 2 negative k
    touches: unused "attic", seam "z-wrap"
  spreading from outbreak 4: 1 cell at x 0, y 0, z 0
  spreading from outbreak 1: 1 cell at x 91, y 91, z 110

5 outbreaks in 2 snapshots."""
    expect(report(case, "--mask", "mask", "first", "second"), expected)


# Several cores read each snapshot. Each version of this one has one bad cell, at one end or the
# other, so a report that mixed two of them would find none or two.
def parts_of_two_versions_are_never_mixed():
    for name, cell in [("early", 0), ("late", CELLS - 1)]:
        values = array.array("f", [1.0]) * CELLS
        values[cell] = math.nan
        save(name, values)
    os.link("late", "moving")
    is_done = threading.Event()

    def keep_replacing():
        while not is_done.wait(0.001):
            os.link("early" if os.path.samefile("moving", "late") else "late", "next")
            os.replace("next", "moving")

    writer = threading.Thread(target=keep_replacing)
    writer.start()
    try:
        case = {"grid": [NX, NY, NZ], "precision": "f32", "fields": [{"name": "p"}]}
        for _ in range(50):
            result = run(case, "moving")
            if result.returncode == 2:
                expect(result.stderr, "changed")
                assert "moving" not in result.stdout, result.stdout
            else:
                expect(result.stdout, "moving: 1 bad cell in")
    finally:
        is_done.set()
        writer.join()


# Surrounds the cells with ghosts, each of which holds the bytes `ghost`.
def with_ghosts(cells, size, layers, ghost):
    for length, depth in zip(size, layers):
        step, padding = length * len(ghost), ghost * depth
        cells = b"".join(padding + cells[at : at + step] + padding for at in range(0, len(cells), step))
        ghost *= length + 2 * depth
    return cells


# The ghosts are all NaNs, and solid in the mask. Damage covers every side, in each of the jobs.
def ghosts_change_only_the_heading_and_the_numbers(size, layers):
    def report_with(layers):
        cloud, dust = speckle(CELLS, 0.3, seed=4), speckle(CELLS, 0.01, seed=4)
        files = [("cloud", cloud, b"\xff" * 4), ("clean", bytes(4 * CELLS), b"\xff" * 4)]
        files += [("dust", dust, b"\xff" * 4), ("mask", (b"\2" + bytes(999)) * (CELLS // 1000), b"\1")]
        for name, cells, ghost in files:
            save(name, with_ghosts(cells, size, layers, ghost))
        case = {"grid": [n + 2 * g for n, g in zip(size, layers)], "ghost_layers": layers}
        case |= {"precision": "f32", "fields": [{"name": "p"}], "periodic": ["x", "z"]}
        return report(case, "--mask", "mask", "cloud", "dust", "clean", "dust", "cloud").split("\n", 1)

    def renumbered(match):
        depth = layers["xyz".index(match[1])]
        return f" {match[1]} " + "-".join(str(int(end) + depth) for end in match[2].split("-"))

    (heading, found), (_, without) = report_with(layers), report_with([0, 0, 0])
    stored = math.prod(n + 2 * g for n, g in zip(size, layers))
    expect(heading, f"checking {CELLS - CELLS // 1000:,} of {stored:,} cells")
    assert found == re.sub(r" ([xyz]) ([0-9-]+)", renumbered, without), f"{size} in {layers}"


# Processor time depends less on what else the machine is doing than the clock's does.
def seconds_to_report(case, snapshot):
    before = resource.getrusage(resource.RUSAGE_CHILDREN).ru_utime
    report(case, snapshot)
    return resource.getrusage(resource.RUSAGE_CHILDREN).ru_utime - before


def expect_little_cost(places, snapshot):
    case = {"grid": [NX, NY, NZ], "precision": "f32", "fields": [{"name": "p"}]}
    without, with_places = seconds_to_report(case, snapshot), seconds_to_report(case | places, snapshot)
    assert with_places < 1 + 5 * without, f"{snapshot}: {with_places:.2f} s, up from {without:.2f} s"


def a_ceiling_full_of_vents_costs_little():
    save("speckled", speckle(CELLS, 0.3, seed=4))
    spots = itertools.product(range(0, NX - 2, 8), range(0, NY - 2, 8))
    vents = [{"name": f"vent {x} {y}", "x": [x, x + 2], "y": [y, y + 2], "z": NZ} for x, y in spots]
    expect_little_cost({"boundaries": vents}, "speckled")


# The time goes with the damage plus the places that are declared, and not with their product. The
# damage is one large region, many small ones or many large ones. The places are of every kind, and
# are all over the grid or crowded at its far end.
def many_places_cost_little_whatever_the_damage():
    rng = random.Random(5)

    def any_place(is_surface, share):
        lows = [size - 3 - rng.randrange(int(share * (size - 2))) for size in (NX, NY, NZ)]
        place = {axis: [low, low + rng.randint(1, 3)] for axis, low in zip("xyz", lows)}
        if is_surface:
            flat = rng.choice("xyz")
            place[flat] = place[flat][1]
        return {"name": "n", **place}

    keys = {"boundaries": True, "seams": True, "solids": False, "unused": False}
    sheets = (bytes(4) + b"\xff" * 4) * (CELLS // 2)
    dust, cloud = speckle(CELLS, 0.05, seed=4), speckle(CELLS, 0.3, seed=4)
    for name, values in [("dust", dust), ("sheets", sheets), ("cloud", cloud)]:
        save(name, values)
        for share in [1, 0.2]:
            places = {key: [any_place(keys[key], share) for _ in range(4000)] for key in keys}
            expect_little_cost(places, name)


def terrain_of_many_solids_is_named_once():
    save("ruined", array.array("f", [math.nan]) * CELLS)
    spots = itertools.product(range(NX), range(NY))
    solids = [{"name": "terrain", "x": [x, x + 1], "y": [y, y + 1], "z": [0, 1]} for x, y in spots]
    case = {"grid": [NX, NY, NZ], "precision": "f32", "fields": [{"name": "p"}], "solids": solids}
    sides = [f'boundary "{side}"' for side in ["x-min", "x-max", "y-min", "y-max", "z-max"]]
    lines = re.findall("touches: (.*)", report(case, "--top", "1", "ruined"))
    assert lines == [", ".join(['solid "terrain"', *sides])] * 2, [line[:200] for line in lines]


counts_match_a_plain_check("f32", "f")
counts_match_a_plain_check("f64", "d")
a_million_outbreaks_merge_into_one()
a_speckled_outbreak_matches_a_plain_search()
declared_cells_never_count_in_any_job("f32", "f", "planar", "little")
declared_cells_never_count_in_any_job("f64", "d", "interleaved", "big")
ghosts_change_only_the_heading_and_the_numbers([NX, NY, NZ], [3, 2, 1])
ghosts_change_only_the_heading_and_the_numbers([2000, 512, 8], [600, 1, 9])
parts_of_two_versions_are_never_mixed()
many_places_cost_little_whatever_the_damage()
a_ceiling_full_of_vents_costs_little()
terrain_of_many_solids_is_named_once()
