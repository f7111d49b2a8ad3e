#!/bin/sh
# However --out leads to a picture, pack leaves it alone. Every other kind of output gets the file.
set -eu
python3 "$(dirname "$0")/helpers/artwork.py" 8 8
cp setup.bmp original
pack() { timeout 60 "$PROGRAM" pack "${input:-splash.bmp}" --space 1K --out "$1" 2> err; }

is_refused() {
  code=0
  pack "$1" || code=$?
  test $code = 2
  grep -q -e '--out' err
  cmp original "$2" >&2
}

mkdir folder
ln -s ../setup.bmp folder/link
ln -s folder/link chain
ln setup.bmp hard
for out in setup.bmp folder/../setup.bmp folder/link chain hard; do is_refused $out $out; done
is_refused /dev/stdout setup.bmp >> setup.bmp

# The picture may also be saved there while pack is at work.
mkfifo slow
(exec > slow; cp original late; cat splash.bmp) &
(input=slow; is_refused late late)
wait

pack rom
echo old > old
ln -s old link
pack link
cmp rom old
pack /dev/null
pack /dev/stdout | cmp rom -
echo old > log
pack /dev/stdout >> log
echo old | cat - rom | cmp - log
pack /dev/fd/3 3> third
cmp rom third
mkfifo pipe
timeout 60 cat pipe > piped &
pack pipe
wait
cmp rom piped

"$PROGRAM" draw rom 0 --out setup.bmp
cmp splash.bmp setup.bmp
