#!/usr/bin/env python3
"""However a command ends, sending its standard error to its input loses only the messages.

The input is unchanged, and the exit code and the output are what they'd otherwise have been.
"""
import os
import pty
import socket
from itertools import product
from pathlib import Path

from helpers import make_linked, names_of, output_of, run, ways_to_read

SHAPE = "--columns 30 --rows 20"

# No machine unpacks one of these rows in a microsecond.
WIDE = "--columns 65535 --rows 20"

ERRORS = [f"2>> {name}" for name in names_of("given")] + ["2<> given", "3>> given 2>&3"]


def ending_of(line, given):
    """Returns the exit code, the output file and the messages."""
    make_linked("given", given)
    out = Path("out")
    out.unlink(missing_ok=True)
    ended = run(line)
    assert Path("given").read_bytes() == given, ("the input was changed", line)
    return ended.returncode, out.read_bytes() if out.exists() else None, ended.stderr


os.symlink("loop", "loop")
os.symlink("missing/out", "dangling")

raw = output_of(f"sample toric - {SHAPE}")
wide = output_of(f"pack - - {WIDE}", output_of(f"sample toric - {WIDE}"))
text = b"SURFMT=1;R;B;2;1;1;1\nZZ=1;2.5\n"
job = output_of("pack-job - -", text)

ENDINGS = [
    (f"pack {{}} out {SHAPE}", raw[1:], 1),
    ("pack-job {} out", text + b"ZZ=1", 1),
    ("unpack {} out", job[:-1], 1),
    ("unpack {} out --surface RB --unit 1", job, 1),
    ("unpack {} out --surface LB", job, 2),
    ("unpack {} out --surface RB --surface RB", job, 2),
    ("cut {} --row-time 1us --buffer-rows 1", wide, 3),
]
for command, given in [(f"pack {SHAPE}", raw), ("pack-job", text), ("unpack", job)]:
    ENDINGS.append((command + " {} out", given, 0))
    # A loop can't even be looked at, and the runtime has a message of its own for a dangling link.
    for output in ["given", "- >> given", "missing/out", "/dev/full", "loop", "dangling"]:
        ENDINGS.append((command + " {} " + output, given, 2))
for command in ["info {}", "cut {} --row-time 1s"]:
    ENDINGS += [(f"{command} > /dev/null", job, 0), (command, job[:-1], 1)]
    for mistake in [">> given", "> /dev/full", "--surface LB"]:
        ENDINGS.append((f"{command} {mistake}", job, 2))

for (command, given, code), (operand, redirection) in product(ENDINGS, ways_to_read("given")):
    line = f"{command.format(operand)} {redirection}"
    usual_code, usual_out, message = ending_of(line, given)
    assert (usual_code, message != b"") == (code, code != 0), line
    for errors in ERRORS:
        assert ending_of(f"{line} {errors}", given) == (code, usual_out, b""), (line, errors)

# The refusal of an output that's the input, and a fault in a job's first line.
lens = output_of(f"pack - - {SHAPE}", raw)
assert ending_of("info given >> given 2>&1", lens) == (2, None, b"")
assert ending_of("pack-job given out 2>> given", b"ZZ=1\n") == (1, None, b"")

# An operand that names standard error still means the file that it was redirected to.
for name, errors in product(["/dev/stderr", "/dev/fd/2"], ERRORS):
    for line, given, expected in [
        (f"unpack given {name}", job, (2, None)),
        (f"unpack {name} out", job, (0, text)),
        (f"unpack {name} out", job[:-1], (1, None)),
        (f"pack-job {name} out", text, (0, job)),
        (f"pack {name} dangling {SHAPE}", raw, (2, None)),
    ]:
        assert ending_of(f"{line} {errors}", given) == (*expected, b""), (line, errors)

# Any other file gets the message, and so does a socket or a terminal that's also the input.
refusal = b"lenspack: can't unpack the input: it isn't a packed lens"
assert ending_of("info given 2> out", b"x") == (1, refusal + b"\n", b"")

ours, theirs = socket.socketpair()
ours.shutdown(socket.SHUT_WR)
assert run("info -", stdin=theirs, stderr=theirs).returncode == 1
theirs.close()
assert ours.makefile("rb").read() == refusal + b"\n"

ours, theirs = pty.openpty()
os.write(ours, b"\x04")
assert run("info -", stdin=theirs, stderr=theirs).returncode == 1
os.close(theirs)
assert refusal in os.read(ours, 1000)
