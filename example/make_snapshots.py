#!/usr/bin/env python3
# Writes five made-up snapshots of room.json into the folder that's named. The turbulent energy k
# turns negative where a seam meets the desk, and the damage grows from there. Later the velocity
# runs away at the extract. The desk is full of NaNs throughout, as a solver may leave it.
import math
import os
import struct
import sys


def cell_values(step, x, y, z):
    from_desk = math.dist((x, y, z), (31.5, 12, 6))
    from_extract = math.dist((x, y, z), (63, 15, 2))
    is_desk = 24 <= x < 40 and 8 <= y < 16 and z < 6
    if is_desk or from_desk < 4 * (step - 3):
        return math.nan, math.nan, math.nan
    u = 1e6 if from_extract < 2 * (step - 3) - 0.5 else math.sin(y / 5)
    k = -0.2 if from_desk < 4 * (step - 2) + 1 else 0.05
    return u, 101325.0, k


folder = sys.argv[1]
os.makedirs(folder, exist_ok=True)
for step in range(1, 6):
    cells = [cell_values(step, x, y, z) for z in range(24) for y in range(32) for x in range(64)]
    with open(os.path.join(folder, f"step_{step}.raw"), "wb") as file:
        for field in zip(*cells):
            file.write(struct.pack(f"<{len(field)}f", *field))
