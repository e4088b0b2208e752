#!/bin/sh
# Runs the built program, $PROGRAM, on the demo's sky, through real files and pipes.
set -eu

python3 "$(dirname "$0")/../demo/make_sky.py" 400 600 > sky.pgm

"$PROGRAM" pack sky.pgm sky.plate
test "$(wc -c < sky.plate)" -lt "$(($(wc -c < sky.pgm) / 8))"

# The sky has 96 stars, some of them too close to another to be fitted.
stars=$("$PROGRAM" stars sky.plate | tail -n +2 | wc -l)
test "$stars" -ge 80
test "$stars" -le 96

# The plate is the same on any number of cores.
for cores in 1 3; do
  STET_CORES=$cores "$PROGRAM" pack sky.pgm - | cmp - sky.plate
done

"$PROGRAM" pack --coarse 0 sky.pgm - | "$PROGRAM" restore - - | cmp - sky.pgm

# A plate isn't overwritten, even if it arrives as standard input.
cp sky.plate copy.plate
code=0
"$PROGRAM" restore - copy.plate < copy.plate || code=$?
test "$code" = 2
cmp copy.plate sky.plate
"$PROGRAM" verify sky.pgm - < copy.plate

# Nor is an input that the output is a link to.
cp sky.pgm copy.pgm
ln -s copy.pgm soft.pgm
ln copy.pgm hard.pgm
ln -s copy.plate soft.plate
ln copy.plate hard.plate
for link in soft hard; do
  for command in "pack copy.pgm $link.pgm" "restore copy.plate $link.plate" "map $link.plate copy.plate"; do
    code=0
    "$PROGRAM" $command || code=$?
    test "$code" = 2
  done
done
cmp copy.pgm sky.pgm
cmp copy.plate sky.plate

# Nor one that standard output leads to.
code=0
"$PROGRAM" pack copy.pgm - 1<> copy.pgm || code=$?
cmp copy.pgm sky.pgm
test "$code" = 2
