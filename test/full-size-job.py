#!/usr/bin/env python3
"""Runs full-size job files through the built program, and checks their size and speed."""
import array
import resource
from pathlib import Path

from helpers import output_of, run


def run_quickly(line, limit=5):
    """Counts processor time, which a busy test machine doesn't stretch much."""
    before = resource.getrusage(resource.RUSAGE_CHILDREN)
    output_of(line)
    after = resource.getrusage(resource.RUSAGE_CHILDREN)
    seconds = after.ru_utime + after.ru_stime - before.ru_utime - before.ru_stime
    assert seconds < limit, (line, seconds)


def fixed(nanometers):
    return "%.6f" % (nanometers / 1e6)


def trimmed(nanometers):
    return fixed(nanometers).rstrip("0").rstrip(".")


def surface(name, design, columns, rows, spell):
    """Returns a sample's text, its raw grid, and that grid packed."""
    shape = f"--columns {columns} --rows {rows}"
    raw = output_of(f"sample {design} - {shape}")
    points = array.array("i", raw)
    lines = [f"SURFMT=1;{name[0]};{name[1]};{columns};{rows};70;60"]
    for at in range(0, len(points), columns):
        lines.append("ZZ=" + ";".join(map(spell, points[at : at + columns])))
    return "\r\n".join(lines + [""]).encode(), raw, output_of(f"pack - - {shape}", raw)


def ten_times(raw):
    return array.array("i", (10 * point for point in array.array("i", raw))).tobytes()


def check(*specifications):
    surfaces = {name: surface(name, *rest) for name, *rest in specifications}
    job = b"".join(text for text, _, _ in surfaces.values())
    Path("job.txt").write_bytes(job)
    run_quickly("pack-job job.txt job.lens")
    run_quickly("unpack job.lens restored.txt")
    assert Path("restored.txt").read_bytes() == job

    for name, (text, raw, packed) in surfaces.items():
        assert output_of(f"unpack job.lens - --surface {name}") == raw
        assert output_of(f"info job.lens --surface {name}") == output_of("info -", packed)
        assert len(output_of("pack-job - -", text)) <= len(packed) * 1.05 + 100

        run_quickly(f"unpack job.lens out --surface {name} --unit 0.0000001", limit=1)
        assert Path("out").read_bytes() == ten_times(raw)

        # The large buffer rides out the pauses of a busy test machine.
        output_of(f"cut job.lens --surface {name} --buffer-rows 1000")


check(("RB", "bifocal", 2801, 2401, fixed), ("LB", "progressive", 2801, 2401, trimmed))

# The most surfaces, with the longest sides that a job allows.
check(
    ("RF", "toric", 65535, 9, fixed),
    ("RB", "toric", 9, 65535, trimmed),
    ("LF", "toric", 65535, 1, trimmed),
    ("LB", "toric", 1, 65535, fixed),
)

# A misfit in the last row keeps back all the others, though they'd overflow any buffer.
row = "ZZ=" + ";".join(["0.07"] * 2801) + "\n"
job = "SURFMT=1;R;B;2801;2401;70;60\n" + row * 2400 + row.replace("0.07", "0.0705")
refused = run("unpack - - --surface RB --unit 0.001", output_of("pack-job - -", job.encode()))
assert (refused.returncode, refused.stdout) == (1, b"") and b"row 2401" in refused.stderr
