#!/bin/sh
# Runs dense lenses, with a point every 0.025 mm, through the built program.
set -eu

shape="--columns 2800 --rows 2200"

# Each design comes with the cksum of what the packer wrote for it before it was tuned.
for case in toric:325677733 progressive:3456355372 bifocal:1055607999; do
  design=${case%:*}
  "$PROGRAM" sample $design in.raw $shape
  "$PROGRAM" pack in.raw packed.lens $shape
  "$PROGRAM" unpack packed.lens - | cmp - in.raw

  # The bytes are the same from a file or a pipe, and however many processors share the work.
  [ "$(cksum < packed.lens | cut -d ' ' -f 1)" = "${case#*:}" ]
  for processors in 1 7; do
    cat in.raw | STET_CORES=$processors "$PROGRAM" pack - - $shape | cmp - packed.lens
  done

  # The raw grid is 24,640,000 bytes.
  size=$(wc -c < packed.lens)
  [ "$size" -lt 1300000 ] || { echo "$design took $size bytes"; exit 1; }

  # The large buffer rides out the pauses of a busy test machine.
  "$PROGRAM" cut packed.lens --row-time 1ms --buffer-rows 1000
done

# Nothing keeps up with this cutter.
code=0
"$PROGRAM" cut packed.lens --row-time 1us --buffer-rows 1 > out || code=$?
[ "$code" = 3 ]
grep -q 'fell behind' out

# The longest sides that the format allows.
for shape in "--columns 65535 --rows 70" "--columns 70 --rows 65535"; do
  "$PROGRAM" sample bifocal in.raw $shape
  "$PROGRAM" pack in.raw - $shape | "$PROGRAM" unpack - - | cmp - in.raw
done
