#!/usr/bin/env python3
"""Times builds of lenspack on a laboratory's batch of 90 lenses.

usage: bench/batch.py FOLDER ROUNDS PROGRAM...

Each lens is packed, unpacked to a file and cut. The raw files take 1 GB, and are made in FOLDER
if they aren't there. The programs take turns on each lens, and have to write the same bytes.
"""
import array
import collections
import itertools
import os
import pathlib
import subprocess
import sys
import time

DESIGNS = ["toric", "progressive", "bifocal"]
GRIDS = [(701, 601), (1401, 1201), (2801, 2401)]
UNITS = ["nm", "um"]
COPIES = 5
COMMANDS = ["pack", "unpack", "cut"]


def shape(grid):
    return ["--columns", str(grid[0]), "--rows", str(grid[1])]


def make_lenses(folder, program):
    for design, grid, unit in itertools.product(DESIGNS, GRIDS, UNITS):
        paths = [folder / f"{design}-{grid[0]}-{unit}-{copy}.raw" for copy in range(COPIES)]
        if not paths[-1].exists():
            raw = subprocess.check_output([program, "sample", design, "-", *shape(grid)])
            if unit == "um":
                raw = array.array("i", ((h + 500) // 1000 for h in array.array("i", raw))).tobytes()
            for path in paths:
                path.write_bytes(raw)
        for path in paths:
            yield path, grid


def seconds(*command):
    quiet = [(os.POSIX_SPAWN_OPEN, 1, os.devnull, os.O_WRONLY, 0)]
    start = time.perf_counter()
    _, status = os.waitpid(os.posix_spawn(command[0], command, {}, file_actions=quiet), 0)
    assert status == 0, command
    return time.perf_counter() - start


def main():
    folder, rounds, programs = pathlib.Path(sys.argv[1]), int(sys.argv[2]), sys.argv[3:]
    folder.mkdir(exist_ok=True)
    lenses = list(make_lenses(folder, programs[0]))
    os.sync()

    packed, restored = folder / "packed.lens", folder / "restored.raw"
    totals = collections.Counter()
    for number, (raw, grid) in itertools.product(range(rounds), lenses):
        outputs = set()
        for program in programs:
            totals[program, "pack", grid] += seconds(program, "pack", raw, packed, *shape(grid))
            totals[program, "unpack", grid] += seconds(program, "unpack", packed, restored)
            totals[program, "cut", grid] += seconds(program, "cut", packed)
            if number == 0:
                assert restored.read_bytes() == raw.read_bytes(), raw
                outputs.add(packed.read_bytes())
            packed.unlink()
            restored.unlink()
        assert len(outputs) <= 1, raw

    for program in programs:
        batch = sum(total for key, total in totals.items() if key[0] == program) / rounds
        print(f"{program}: {batch * 1000:.0f} ms a batch")
        for command in COMMANDS:
            by_grid = [totals[program, command, grid] * 1000 / rounds for grid in GRIDS]
            each = ", ".join(f"{ms * len(GRIDS) / len(lenses):.2f}" for ms in by_grid)
            print(f"  {command:6} {sum(by_grid):5.0f} ms ({each} a lens, by grid)")


main()
