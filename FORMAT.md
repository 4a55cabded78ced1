# The packed format

Numbers are little-endian, and a varint is LEB128.

| Size | Contents |
|-|-|
| 5 bytes | `LENS`, and the version, which is 1 |
| 4 × 2 bytes | The grid's columns and rows, and the oval's width and height. None is 0 |
| varint, and that many bytes | The **outside** section |
| varint, and that many bytes | The **rim** section |
| varint, and that many bytes | The **core** section |
| 4 bytes | The CRC-32 of all that's before it |

Each point is in one section, and each section has its points row by row, from left to right.

## Which points go where
Counting from 0, the point (x, y) is inside the oval if it's in the grid and

    ((2x + 1 - columns) / width)² + ((2y + 1 - rows) / height)² ≤ 1

It's in the core if all 16 points from (x - 3, y - 3) to (x, y) are inside. The other points inside
are the rim.

A difference across is h(x, y) - h(x - 1, y), and one down is h(x, y) - h(x, y - 1). What's left of
a height after all its differences is its residual. Everything wraps to a signed 32-bit number.

## Outside
Runs of equal values, each a varint count and then 4 bytes. A run may span rows.

## Rim
A zigzag varint residual for each point. A point is differenced across once for each point inside
the oval to its left, up to three times.

## Core
A stream of bits, lowest first, which is padded with zeros to a whole byte at its end. It begins
with the tree for the whole grid. A tree is one of these:

| Bits | Meaning |
|-|-|
| `1`, `0`, tree, tree | The left and right pieces |
| `1`, `1`, tree, tree | The top and bottom pieces |
| `0`, header | One region |

A side of n points has ⌈n / 8⌉ cells. It can be split if it has two or more, and the first piece
gets half of them, rounded up. A header is:

| Bits | Meaning |
|-|-|
| 2 | How many times the region is differenced down |
| 2 | How many times across |
| 6 | The width of its codes, from 0 to 32 |
| 5 | The size of the base in bits, less 1 |
| that size | The base, in two's complement |

After the tree comes a code for each core point, of its own region's width. The point's residual is
the code plus that region's base. Differences read the real neighbors, even those in other regions.

# A packed job
A **part** is a varint size and then that many bytes.

| Size | Contents |
|-|-|
| 5 bytes | `LJOB`, and the version, which is 1 |
| 1 byte | How many surfaces there are, from 1 to 4. No two have the same name |
| | Each surface, in the text's order |
| part | The text after the last surface |
| 4 bytes | The CRC-32 of all that's before it |

A surface is:

| Size | Contents |
|-|-|
| 1 byte | Its unit, as a number of decimals from 0 to 9 |
| 1 byte | The fewest decimals that a point is printed with, which is no more than that |
| part | The text since the last surface, or since the start, up to the `S` of `SURFMT=` |
| part | Its `SURFMT=` line, without a byte order mark or the ending |
| part | Runs of line endings: that line's, and then each row's |
| part | Runs of spellings, one for each point inside the oval |
| part | Runs of spellings, one for each point outside it |
| part | Its grid as a packed lens, without that format's last 4 bytes, the checksum |

A run is a varint count, and then a part with the text that's repeated. It may span rows.

A row is `ZZ=` and its points' spellings, with semicolons between them. An empty spelling stands for
the grid's point, printed in millimeters: a minus if it's below 0, the whole millimeters, and the
unit's decimals, whose trailing zeros are dropped while more than the fewest are left. With no
decimals left there's no point.
