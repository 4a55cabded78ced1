#!/usr/bin/env python3
"""Rewrites a job file through a memory map while the built program packs it.

Writing to a page that's already dirty changes neither the file's size nor its modification time.
"""
import mmap
import os
import subprocess
import time

PROGRAM = os.environ["PROGRAM"]


def job(height):
    return b"SURFMT=1;R;B;2000;2000;70;70\n" + (b"ZZ=" + b";".join([height] * 2000) + b"\n") * 2000


old, new = job(b"1.25"), job(b"7.50")
with open("in.txt", "w+b") as file:
    file.truncate(len(old))
    mapped = mmap.mmap(file.fileno(), 0)

refusals = 0
for delay_ms in (2**n for n in range(13)):
    # The longer delays are for a machine that's slow to start the program.
    if refusals > 0 and delay_ms > 128:
        break
    mapped[:] = old
    pack = subprocess.Popen([PROGRAM, "pack-job", "in.txt", "out.lens"], stderr=subprocess.PIPE)
    time.sleep(delay_ms / 1000)
    mapped[:] = new
    _, message = pack.communicate()
    if pack.returncode == 0:
        restored = subprocess.check_output([PROGRAM, "unpack", "out.lens", "-"])

        # If the rewrite stalls halfway, the file really does hold some of each job.
        was_held = restored in (old, new) or all(b in held for b, *held in zip(restored, old, new))
        assert len(restored) == len(old) and was_held, "a garbled job"
        os.remove("out.lens")
    else:
        assert pack.returncode == 2 and b"changed" in message, (pack.returncode, message)
        assert not os.path.exists("out.lens")
        refusals += 1

assert refusals > 0, "no rewrite was noticed"
