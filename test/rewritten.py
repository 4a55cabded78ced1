#!/usr/bin/env python3
"""Rewrites a raw file, and a job file, through a memory map while the built program packs it.

Writing to a page that's already dirty changes neither the file's size nor its modification time.
"""
import mmap
import os
import subprocess
import time

from helpers import output_of

SHAPE = "--columns 2801 --rows 2401"


def pages(contents):
    return (contents[at : at + mmap.PAGESIZE] for at in range(0, len(contents), mmap.PAGESIZE))


def was_held(page, old, new):
    """If the rewrite stalls halfway, the file really does hold some of each version."""
    return page in (old, new) or all(byte in held for byte, *held in zip(page, old, new))


def refusals(command, old, new, delays_ms):
    """Packs once for each delay before the rewrite, and yields whether that was refused."""
    with open("in", "w+b") as file:
        file.truncate(len(old))
        mapped = mmap.mmap(file.fileno(), 0)

    # No shell starts it, since that would take up the shorter delays.
    arguments = [os.environ["PROGRAM"], *command.split(), "in", "out.lens"]
    for delay_ms in delays_ms:
        mapped[:] = old
        pack = subprocess.Popen(arguments, stderr=subprocess.PIPE)
        time.sleep(delay_ms / 1000)
        mapped[:] = new
        _, message = pack.communicate()
        if pack.returncode == 0:
            restored = output_of("unpack out.lens -")
            assert len(restored) == len(old), command
            assert all(map(was_held, pages(restored), pages(old), pages(new))), (command, "garbled")
            os.remove("out.lens")
        else:
            assert pack.returncode == 2 and b"changed" in message, (pack.returncode, message)
            assert not os.path.exists("out.lens")
        yield pack.returncode != 0


def job(height):
    return b"SURFMT=1;R;B;2000;2000;70;70\n" + (b"ZZ=" + b";".join([height] * 2000) + b"\n") * 2000


toric, bifocal = (output_of(f"sample {design} - {SHAPE}") for design in ["toric", "bifocal"])
list(refusals(f"pack {SHAPE}", toric, bifocal, range(12)))

# All the shorter delays are tried. The longer ones are for a machine that's slow to start the
# program, and are only tried until one is refused.
old, new = job(b"1.25"), job(b"7.50")
short, long = [1, 2, 4, 8, 16, 32, 64, 128], [256, 512, 1024, 2048, 4096]
noticed = sum(refusals("pack-job", old, new, short)) or any(refusals("pack-job", old, new, long))
assert noticed, "no rewrite was noticed"
