#!/bin/sh
# Packs small sample screens with runs and without, and checks each file with a second decoder.
set -eu
here=$(dirname "$0")

# The odd size leaves blocks hanging over two edges.
python3 "$here/helpers/artwork.py" 322 181
for space in 16000 30000 1000000; do
  "$PROGRAM" pack splash.bmp setup.bmp clouds.bmp --space $space --logo 0:133,63,56,56 --out rom
  for number in 0 1 2; do "$PROGRAM" draw rom $number --out drawn$number.bmp; done
  python3 "$here/helpers/reference.py" rom $space 133,63,56,56 splash.bmp setup.bmp clouds.bmp
done
cmp clouds.bmp drawn2.bmp

for space in 14000 30000 1000000; do
  "$PROGRAM" pack splash.bmp setup.bmp clouds.bmp --space $space --logo 0:133,63,56,56 --runs --out rom
  "$PROGRAM" info rom | grep ' runs$'
  for number in 0 1 2; do "$PROGRAM" draw rom $number --out drawn$number.bmp; done
  python3 "$here/helpers/reference.py" rom $space 133,63,56,56 splash.bmp setup.bmp clouds.bmp
done
cmp clouds.bmp drawn2.bmp
