#!/usr/bin/env python3
"""However a command is given its input and its output, it never writes to the file it reads."""
import os
import socket
import subprocess
from itertools import product
from pathlib import Path

PROGRAM = os.environ["PROGRAM"]
SHAPE = "--columns 30 --rows 20"

# The ways to reach a file: an operand, and what the shell redirects.
NAMES = [("{}", ""), ("{}.symlink", ""), ("{}.hardlink", "")]
INPUTS = NAMES + list(product(["-", "/dev/stdin"], ["< {}", "<> {}"]))
OUTPUTS = NAMES + list(product(["-", "/dev/stdout"], [">> {}", "1<> {}"]))
REPORTS = [("", ">> {}"), ("", "1<> {}")]


def run(line, **streams):
    return subprocess.run(f'"$PROGRAM" {line}', shell=True, stderr=subprocess.PIPE, **streams)


def make(name, contents):
    for old in Path().glob(f"{name}*"):
        old.unlink()
    Path(name).write_bytes(contents)
    os.symlink(name, f"{name}.symlink")


raw = run(f"sample toric - {SHAPE}", stdout=subprocess.PIPE, check=True).stdout
packed = run(f"pack - - {SHAPE}", input=raw, stdout=subprocess.PIPE, check=True).stdout
job = b"SURFMT=1;R;B;2;1;1;1\nZZ=1;2\n"

for command, given, outputs in [
    (f"pack {SHAPE}", raw, OUTPUTS),
    ("pack-job", job, OUTPUTS),
    ("unpack", packed, OUTPUTS),
    ("info", packed, REPORTS),
    ("cut", packed, REPORTS),
]:
    for way_in, way_out, target in product(INPUTS, outputs, ["given", "other"]):
        make("given", given)
        os.link("given", "given.hardlink")
        make("other", b"")
        line = f"{command} {' '.join(way_in).format('given')} {' '.join(way_out).format(target)}"
        ended = run(line)
        assert Path("given").read_bytes() == given, ("the input was changed", line)
        refusal = (2, b"lenspack: the output would replace the input\n")
        expected = refusal if target == "given" else (0, b"")
        assert (ended.returncode, ended.stderr) == expected, ended

# A socket carries each direction apart, so it can be both.
ours, theirs = socket.socketpair()
ours.sendall(packed)
ours.shutdown(socket.SHUT_WR)
run("unpack - -", stdin=theirs, stdout=theirs, check=True)
theirs.close()
assert ours.makefile("rb").read() == raw

# A refusal isn't added to the input either.
for line, given, code in [
    ("info given >> given 2>&1", packed, 2),
    ("pack-job given out.lens 2>> given", b"ZZ=1\n", 1),
]:
    make("given", given)
    assert (run(line).returncode, Path("given").read_bytes()) == (code, given), line
