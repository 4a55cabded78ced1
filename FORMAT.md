# The packed format

Numbers are little-endian, and a varint is LEB128.

| Size | Contents |
|-|-|
| 5 bytes | `LENS`, and the version, which is 1 |
| 4 × 2 bytes | The grid's columns and rows, and the oval's width and height. None is 0 |
| varint, and that many bytes | The **outside** section |
| varint, and that many bytes | The **rim** section |
| varint, and that many bytes | The **core** section |
| 4 bytes | The CRC-32 of all that's before it |

Each point is in one section, and each section has its points row by row, from left to right.

## Which points go where
Counting from 0, the point (x, y) is inside the oval if it's in the grid and

    ((2x + 1 - columns) / width)² + ((2y + 1 - rows) / height)² ≤ 1

It's in the core if all 16 points from (x - 3, y - 3) to (x, y) are inside. The other points inside
are the rim.

A difference across is h(x, y) - h(x - 1, y), and one down is h(x, y) - h(x, y - 1). What's left of
a height after all its differences is its residual. Everything wraps to a signed 32-bit number.

## Outside
Runs of equal values, each a varint count and then 4 bytes. A run may span rows.

## Rim
A zigzag varint residual for each point. A point is differenced across once for each point inside
the oval to its left, up to three times.

## Core
A stream of bits, lowest first, which is padded with zeros to a whole byte at its end. It begins
with the tree for the whole grid. A tree is one of these:

| Bits | Meaning |
|-|-|
| `1`, `0`, tree, tree | The left and right pieces |
| `1`, `1`, tree, tree | The top and bottom pieces |
| `0`, header | One region |

A side of n points has ⌈n / 8⌉ cells. It can be split if it has two or more, and the first piece
gets half of them, rounded up. A header is:

| Bits | Meaning |
|-|-|
| 2 | How many times the region is differenced down |
| 2 | How many times across |
| 6 | The width of its codes, from 0 to 32 |
| 5 | The size of the base in bits, less 1 |
| that size | The base, in two's complement |

After the tree comes a code for each core point, of its own region's width. The point's residual is
the code plus that region's base. Differences read the real neighbors, even those in other regions.
