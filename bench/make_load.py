#!/usr/bin/env python3
# Writes the load that the tool is tuned on: a failed overnight run of 24 snapshots, 9.2 GB in all.
#
#     python3 bench/make_load.py DIR
#     time tmp/blowup DIR/case.json DIR/*.raw DIR/*.raw DIR/*.raw DIR/*.raw > DIR/report.txt
import json
import math
import os
import random
import sys

NX, NY, NZ = 400, 250, 160
CELLS = NX * NY * NZ
FIELDS = ["u", "v", "w", "p", "k", "epsilon"]
NONNEGATIVE = ["k", "epsilon"]
CENTER = (200, 125, 70)  # on the seam
SHELL_STEPS = 16

# Only a value's top byte is chosen. The other three are the same in every snapshot.
GOOD, NEGATIVE, EXTREME, NAN = 0x3F, 0xBF, 0x70, 0x7F

rng = random.Random(5)


# Returns a table for `translate`, which turns that share of random bytes into `bad`.
def speckle_table(bad, share):
    return bytes(bad if byte < share * 256 else GOOD for byte in range(256))


# Paints a ball of NaNs, in a shell whose speckle thins out from the ball to the outer radius.
def paint_outbreak(tops, bad, outer):
    inner = 0.7 * outer
    radii = [outer - (outer - inner) * step / SHELL_STEPS for step in range(SHELL_STEPS + 1)]
    tables = [speckle_table(bad, 0.13 * (step + 0.5) / SHELL_STEPS) for step in range(SHELL_STEPS)]
    tables.append(bytes([NAN]) * 256)
    for z in range(NZ):
        for y in range(NY):
            middle = (z * NY + y) * NX + CENTER[0]
            off_axis = math.hypot(y - CENTER[1], z - CENTER[2])
            for radius, table in zip(radii, tables):
                if radius <= off_axis:
                    break
                half = min(round(math.sqrt(radius**2 - off_axis**2)), NX // 2)
                tops[middle - half : middle + half] = rng.randbytes(2 * half).translate(table)


def top_bytes(snapshot, field):
    tops = bytearray([NAN if snapshot >= 22 else GOOD]) * CELLS
    if snapshot < 12 and field in NONNEGATIVE:
        for _ in range(18):
            tops[rng.randrange(CELLS)] = NEGATIVE
    if 12 <= snapshot < 22:
        paint_outbreak(tops, NEGATIVE if field in NONNEGATIVE else EXTREME, 17.5 * (snapshot - 11))
    return tops


folder = sys.argv[1]
os.makedirs(folder, exist_ok=True)
case = {
    "grid": [NX, NY, NZ],
    "precision": "f32",
    "fields": [{"name": name, "nonnegative": name in NONNEGATIVE} for name in FIELDS],
    "seams": [{"name": "block 1/2", "x": CENTER[0]}],
    "solids": [{"name": "building", "x": [90, 150], "y": [100, 150], "z": [0, 60]}],
}
with open(f"{folder}/case.json", "w") as file:
    json.dump(case, file)

values = bytearray(rng.randbytes(4 * CELLS))
values[2::4] = values[2::4].translate(bytes(byte | 0xC0 for byte in range(256)))
for snapshot in range(24):
    with open(f"{folder}/step_{snapshot:02}.raw", "wb") as file:
        for field in FIELDS:
            values[3::4] = top_bytes(snapshot, field)
            file.write(values)
