#!/usr/bin/env python3
"""Packs large, rough grids with the built program, with and without litter outside their ovals.

The other tests run vector code a lane at a time, and the samples are too smooth to overflow.
"""
import array
import math
import random

from helpers import output_of

# The grid's columns and rows, and the oval's width and height.
SHAPES = [
    (1401, 1201, 1401, 1201),
    (1000, 900, 613, 487),
    (900, 700, 1100, 820),
    (65535, 21, 65535, 21),
    (21, 65535, 21, 65535),
]

rng = random.Random(1)


def sections(packed):
    """Returns the outside, the rim and the core."""
    at, found = 13, []
    for _ in range(3):
        end = next(i for i in range(at, len(packed)) if packed[i] < 128) + 1
        at = end + sum((byte & 127) << 7 * i for i, byte in enumerate(packed[at:end]))
        found.append(packed[end:at])
    return found


def height(x, y):
    """A bowl that wraps around many times, with tiles of noise from 0 to 32 bits deep."""
    noise = rng.getrandbits((x // 53 + 7 * (y // 41)) % 33)
    return (99_991 * (x * x + y * y) + noise) % 2**32


for columns, rows, oval_width, oval_height in SHAPES:
    clean, littered = bytearray(), bytearray()
    for y in range(rows):
        room = oval_height**2 - (2 * y + 1 - rows) ** 2
        reach = math.isqrt(oval_width**2 * room // oval_height**2) if room >= 0 else -1
        inside = [x for x in range(columns) if abs(2 * x + 1 - columns) <= reach]
        heights = array.array("I", (height(x, y) for x in inside)).tobytes()
        left = 4 * min(inside, default=0)
        right = 4 * columns - left - len(heights)
        clean += bytes(left) + heights + bytes(right)
        littered += rng.randbytes(left) + heights + rng.randbytes(right)

    shape = f"--columns {columns} --rows {rows}"
    shape += f" --oval-width {oval_width} --oval-height {oval_height}"
    stored = []
    for raw in [clean, littered]:
        packed = output_of(f"pack - - {shape}", raw)
        assert output_of("unpack - -", packed) == raw, ("a height was lost", shape)
        stored.append(sections(packed))

    assert stored[0][0] != stored[1][0], ("there was no litter", shape)
    assert stored[0][1:] == stored[1][1:], ("the litter changed the rim or the core", shape)
