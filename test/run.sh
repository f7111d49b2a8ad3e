#!/bin/sh
# Runs the built program, $PROGRAM, on sample artwork, and checks what it writes with a second
# decoder. It runs in an empty folder.
set -eu
here=$(dirname "$0")

# The odd size leaves blocks hanging over two edges.
python3 "$here/helpers/artwork.py" 322 181
for space in 16000 30000 1000000; do
  "$PROGRAM" pack splash.bmp setup.bmp clouds.bmp --space $space --logo 0:133,63,56,56 --out rom
  for number in 0 1 2; do "$PROGRAM" draw rom $number --out drawn$number.bmp; done
  python3 "$here/helpers/reference.py" rom $space 133,63,56,56 splash.bmp setup.bmp clouds.bmp
done
cmp clouds.bmp drawn2.bmp

for space in 14000 30000 1000000; do
  "$PROGRAM" pack splash.bmp setup.bmp clouds.bmp --space $space --logo 0:133,63,56,56 --runs --out rom
  "$PROGRAM" info rom | grep ' runs$'
  for number in 0 1 2; do "$PROGRAM" draw rom $number --out drawn$number.bmp; done
  python3 "$here/helpers/reference.py" rom $space 133,63,56,56 splash.bmp setup.bmp clouds.bmp
done
cmp clouds.bmp drawn2.bmp

# The bytes don't depend on the number of cores.
for runs in "" --runs; do
  "$PROGRAM" pack splash.bmp setup.bmp clouds.bmp --space 24K $runs --out many
  STET_CORES=1 "$PROGRAM" pack splash.bmp setup.bmp clouds.bmp --space 24K $runs --out one
  cmp many one
done

code=0
"$PROGRAM" pack splash.bmp --space 1K --logo 0 --out small 2> err || code=$?
test $code = 1
test ! -e small
grep -q 'needs at least' err

# Output that can't be written has its own exit code, whichever command it's from.
for command in "info rom" "draw rom 0 --out /dev/stdout" "pack splash.bmp --space 24K --out /dev/stdout"; do
  code=0
  "$PROGRAM" $command > /dev/full || code=$?
  test $code = 3
done
