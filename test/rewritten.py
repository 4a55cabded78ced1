#!/usr/bin/env python3
"""Rewrites a raw file through a memory map while the built program packs it.

Writing to a page that's already dirty changes neither the file's size nor its modification time.
"""
import mmap
import os
import subprocess
import time

PROGRAM = os.environ["PROGRAM"]
SHAPE = ["--columns", "2801", "--rows", "2401"]
ROW_SIZE = 2801 * 4


def output_of(*arguments):
    return subprocess.check_output([PROGRAM, *arguments])


def rows(raw):
    return (raw[at : at + ROW_SIZE] for at in range(0, len(raw), ROW_SIZE))


def was_held(row, old, new):
    """If the rewrite stalls halfway, the file really does hold some of each lens."""
    return row in (old, new) or all(byte in held for byte, *held in zip(row, old, new))


toric, bifocal = (output_of("sample", design, "-", *SHAPE) for design in ["toric", "bifocal"])
with open("in.raw", "w+b") as file:
    file.truncate(len(toric))
    mapped = mmap.mmap(file.fileno(), 0)

for delay_ms in range(12):
    mapped[:] = toric
    pack = subprocess.Popen([PROGRAM, "pack", "in.raw", "out.lens", *SHAPE], stderr=subprocess.PIPE)
    time.sleep(delay_ms / 1000)
    mapped[:] = bifocal
    _, message = pack.communicate()
    if pack.returncode == 0:
        restored = output_of("unpack", "out.lens", "-")
        assert len(restored) == len(toric)
        assert all(map(was_held, rows(restored), rows(toric), rows(bifocal))), "a garbled lens"
        os.remove("out.lens")
    else:
        assert pack.returncode == 2 and b"changed" in message, (pack.returncode, message)
        assert not os.path.exists("out.lens")
