#!/bin/sh
# Artwork that doesn't fit exits with 1, and output that can't be written with 3.
set -eu
python3 "$(dirname "$0")/helpers/artwork.py" 322 181

code=0
"$PROGRAM" pack splash.bmp --space 1K --logo 0 --out small 2> err || code=$?
test $code = 1
test ! -e small
grep -q 'needs at least' err

"$PROGRAM" pack splash.bmp --space 24K --runs --out rom
for command in "info rom" "draw rom 0 --out /dev/stdout" "pack splash.bmp --space 24K --out /dev/stdout"; do
  code=0
  "$PROGRAM" $command > /dev/full || code=$?
  test $code = 3
done
