# What the scripts in this folder share. It has no #! line, so it isn't run as a test.
import json
import os
import random
import subprocess


# Writes the case file, and returns the command line that runs the built program, $PROGRAM, on it.
def command_for(case, *arguments):
    with open("case.json", "w") as file:
        json.dump(case, file)
    return [os.environ["PROGRAM"], "case.json", *arguments]


def run(case, *arguments):
    return subprocess.run(command_for(case, *arguments), capture_output=True, text=True, timeout=300)


# Returns the report of a run that has to find bad cells, and give no message.
def report(case, *arguments):
    result = run(case, *arguments)
    assert (result.returncode, result.stderr) == (1, ""), (result.returncode, result.stderr)
    return result.stdout


# `contents` is bytes or an array.
def save(name, contents):
    with open(name, "wb") as file:
        file.write(contents)


# Returns f32 values, each of which is a NaN with the chance `share`, and otherwise 0. With one seed,
# a larger share only adds cells.
def speckle(cell_count, share, seed):
    is_nan = bytes(255 * (byte < 256 * share) for byte in range(256))
    values = bytearray(4 * cell_count)
    values[2::4] = values[3::4] = random.Random(seed).randbytes(cell_count).translate(is_nan)
    return values
