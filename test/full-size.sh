#!/bin/sh
# Runs dense lenses, with a point every 0.025 mm, through the built program.
set -eu

shape="--columns 2800 --rows 2200"
for design in toric progressive bifocal; do
  "$PROGRAM" sample $design in.raw $shape
  "$PROGRAM" pack in.raw packed.lens $shape
  "$PROGRAM" unpack packed.lens - | cmp - in.raw

  # The raw grid is 24,640,000 bytes.
  size=$(wc -c < packed.lens)
  [ "$size" -lt 1300000 ] || { echo "$design took $size bytes"; exit 1; }

  # The large buffer rides out the pauses of a busy test machine.
  "$PROGRAM" cut packed.lens --row-time 1ms --buffer-rows 1000
done

# Nothing keeps up with this cutter.
code=0
"$PROGRAM" cut packed.lens --row-time 1us --buffer-rows 1 > out || code=$?
[ "$code" = 3 ]
grep -q 'fell behind' out

# The longest sides that the format allows.
for shape in "--columns 65535 --rows 70" "--columns 70 --rows 65535"; do
  "$PROGRAM" sample bifocal in.raw $shape
  "$PROGRAM" pack in.raw - $shape | "$PROGRAM" unpack - - | cmp - in.raw
done
