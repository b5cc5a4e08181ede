#!/usr/bin/env python3
# Tries the short report of the built program, $PROGRAM, on runs with very many outbreaks.
import collections
import itertools
import os
import re
import subprocess

from helpers import command_for, report, save, speckle

SIDE = 100
CELLS = SIDE**3
CASE = {"grid": [SIDE] * 3, "precision": "f32", "fields": [{"name": "p"}], "periodic": ["y"]}


def counted(count, noun):
    return f"{count:,} {noun}{'' if count == 1 else 's'}"


# Works out the short report from nothing but the full one's words.
class FullReport:
    def __init__(self, lines):
        self.names, self.kept, self.began, self.fresh_lines = [], [], {}, {}
        self.sizes = collections.defaultdict(collections.Counter)  # by outbreak, then snapshot
        takers = collections.defaultdict(list)
        for at, line in enumerate(itertools.takewhile(lambda line: "traces back" not in line, lines)):
            now = len(self.names) - 1
            if match := re.fullmatch(r"  (fresh|spreading from) outbreak (\d+)(.*): (([\d,]+) .*)", line):
                number = int(match[2])
                self.sizes[number][now] += int(match[5].replace(",", ""))
                for other in re.findall(r"\d+", match[3]):
                    takers[int(other), now].append(number)
                if match[1] == "fresh":
                    self.began[number] = f"began in {self.names[now]} as {match[4]}"
                    self.fresh_lines[number] = lines[at + 1 : at + 3]
            elif not line.startswith("    "):
                self.kept.append(line)
                self.names += re.findall(r"^(s\d+): ", line)

        self.heirs = {n: min(takers[n, max(sizes) + 1], default=None) for n, sizes in self.sizes.items()}
        self.taken = collections.defaultdict(list)
        for number, heir in self.heirs.items():
            while heir:
                self.taken[heir].append(number)
                heir = self.heirs[heir]

    def entry(self, number):
        sizes, taken, heir = self.sizes[number], self.taken[number], self.heirs[number]
        when, end = max(sizes, key=sizes.get), max(sizes) + 1
        peak = f"peak of {counted(sizes[when], 'cell')} in {self.names[when]}"
        yield f"  outbreak {number} ({peak}), which {self.began[number]}"
        yield from self.fresh_lines[number]
        yield "    sizes: " + " -> ".join([f"{n:,}" for n in sizes.values()][:6] + ["..."] * (len(sizes) > 6))
        if taken:
            oldest = f"The oldest, outbreak {min(taken)}, {self.began[min(taken)]}"
            yield f"    took in: {counted(len(taken), 'outbreak')}. {oldest}"
        if end == len(self.names):
            yield f"    fate: {counted(sizes[end - 1], 'cell')} now"
        else:
            yield f"    fate: {f'merged into outbreak {heir}' if heir else 'gone'} in {self.names[end]}"

    def shortened(self, top):
        ranked = sorted(self.sizes, key=lambda number: (-max(self.sizes[number].values()), number))
        listed, others = ranked[:top], ranked[top:]
        yield from self.kept
        yield f"The worst {len(listed):,} of {counted(len(ranked), 'outbreak')}:"
        for number in listed:
            yield from self.entry(number)
        if others:
            now = sum(self.sizes[number][len(self.names) - 1] for number in others)
            yield f"Not listed: {counted(len(others), 'outbreak')}, with {counted(now, 'cell')} now."


# The speckle thickens until it joins up, and then thins out and moves.
def the_short_report_agrees_with_the_full_one():
    steps = [(0.01, 1), (0.05, 2), (0.07, 2), (0.085, 2), (0.095, 2), (0.11, 2), (0.05, 3), (0.06, 3)]
    names = [f"s{index}" for index in range(len(steps))]
    for name, step in zip(names, steps):
        save(name, speckle(CELLS, *step))

    full = FullReport(report(CASE, *names).splitlines())
    assert max(map(len, full.taken.values())) > 1000
    for top in [1, 1500, 10**9]:
        short = report(CASE, "--top", str(top), *names).splitlines()
        for found, expected in itertools.zip_longest(short, full.shortened(top)):
            assert found == expected, (top, found, expected)


def usage(*arguments):
    child = subprocess.Popen(command_for(CASE, *arguments), stdout=subprocess.DEVNULL)
    _, status, used = os.wait4(child.pid, 0)
    assert os.waitstatus_to_exitcode(status) == 1, status
    return used


# The longer run has over 2 million more outbreaks, so 16 bytes for each would be noticed.
def ended_outbreaks_cost_no_memory_and_little_time():
    save("dust", speckle(CELLS, 0.05, seed=1))
    save("clean", bytes(4 * CELLS))
    few, many = [usage("--top", "5", *["dust", "clean"] * count) for count in (20, 120)]
    assert many.ru_maxrss < few.ru_maxrss + 30_000, f"{many.ru_maxrss} KB, up from {few.ru_maxrss} KB"
    full = usage(*["dust", "clean"] * 120)
    assert many.ru_utime < 0.5 + 1.5 * full.ru_utime, f"{many.ru_utime} s, up from {full.ru_utime} s"


# This comes first, since a child's peak memory is never less than this script's.
ended_outbreaks_cost_no_memory_and_little_time()
the_short_report_agrees_with_the_full_one()
