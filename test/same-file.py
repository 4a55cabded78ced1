#!/usr/bin/env python3
"""However a command is given its input and its output, it never writes to the file it reads."""
import os
import socket
from itertools import product
from pathlib import Path

from helpers import make_linked, output_of, run, ways_to_print, ways_to_read, ways_to_write

SHAPE = "--columns 30 --rows 20"
REFUSAL = (2, b"lenspack: the output would replace the input\n")

raw = output_of(f"sample toric - {SHAPE}")
packed = output_of(f"pack - - {SHAPE}", raw)
job = b"SURFMT=1;R;B;2;1;1;1\nZZ=1;2\n"

for command, given, ways_out in [
    (f"pack {SHAPE}", raw, ways_to_write),
    ("pack-job", job, ways_to_write),
    ("unpack", packed, ways_to_write),
    ("info", packed, ways_to_print),
    ("cut", packed, ways_to_print),
]:
    for target, expected in [("given", REFUSAL), ("other", (0, b""))]:
        for way_in, way_out in product(ways_to_read("given"), ways_out(target)):
            make_linked("given", given)
            make_linked("other", b"")
            os.remove("other.hardlink")  # So one of the outputs is a new file.
            line = " ".join([command, *way_in, *way_out])
            ended = run(line)
            assert Path("given").read_bytes() == given, ("the input was changed", line)
            assert (ended.returncode, ended.stderr) == expected, ended

# A socket carries each direction apart, so it can be both.
ours, theirs = socket.socketpair()
ours.sendall(packed)
ours.shutdown(socket.SHUT_WR)
assert run("unpack - -", stdin=theirs, stdout=theirs).returncode == 0
theirs.close()
assert ours.makefile("rb").read() == raw
