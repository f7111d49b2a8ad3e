#!/bin/sh
# Runs the built program at full size. First, three screens of 1920x1080 have to fit in 256K.
set -eu
here=$(dirname "$0")
logo=798,378,324,324

python3 "$here/helpers/artwork.py" 1920 1080
"$PROGRAM" pack splash.bmp setup.bmp clouds.bmp --space 256K --logo 0:$logo --out rom 2> summary
for number in 0 1 2; do "$PROGRAM" draw rom $number --out drawn$number.bmp; done
python3 "$here/helpers/reference.py" rom 262144 $logo splash.bmp setup.bmp clouds.bmp

# A poor codebook would keep every promise, so this checks that each picture is over 41 dB.
cat summary
test "$(awk '/ dB$/ && $4 > 41' summary | wc -l)" -eq 3

# This is README.md's first example, so the report that it shows has to be this one.
sed '/^## Runs/q' "$here/../README.md" | sed -n '/^    bytes: /,/^$/s/^    //p' | diff - summary

# With --pad it's the same file and report, and then the filler and the line that README.md shows.
"$PROGRAM" pack splash.bmp setup.bmp clouds.bmp --space 256K --logo 0:$logo --pad 4K --out padded 2> report
sed -n 's/^    padded to/padded to/p' "$here/../README.md" | cat summary - | diff - report
erased() { head -c "$1" /dev/zero | tr '\0' '\377'; }
erased $((-$(wc -c < rom) & 4095)) | cat rom - | cmp - padded

# The most pictures that a file can have.
mkdir tiny && cd tiny
python3 "$here/helpers/artwork.py" 1 1
mv setup.bmp p
"$PROGRAM" pack $(yes p | head -n 65535) --space 1M --logo 65534 --out rom 2> summary
"$PROGRAM" draw rom 65534 --out last.bmp
cmp p last.bmp

# The largest erase block.
"$PROGRAM" pack p --space 16M --out rom 2> summary
"$PROGRAM" pack p --space 16M --pad 16M --out padded 2> summary
erased $((16777216 - $(wc -c < rom))) | cat rom - | cmp - padded
test "$("$PROGRAM" info padded)" = "$("$PROGRAM" info rom)"
"$PROGRAM" draw padded 0 --out first.bmp
cmp p first.bmp

# info answers at once for the most and the largest pictures, with no bits a block or as one run each.
python3 - << 'END'
import struct, zlib
start = struct.pack("<4s4BIH48x", b"BSCB", 4, 0, 0, 1, 1, 65535)
size = struct.pack("<HH", 65535, 65535)
for name, picture in ("flat", size), ("runs", struct.pack("<II", 0, 8) + size + struct.pack("<Q", 1 << 28)):
    body = start + picture * 65535
    with open(name, "wb") as file:
        file.write(body + struct.pack("<I", zlib.crc32(body)))
END
test "$(timeout 60 "$PROGRAM" info flat | tail -n 1)" = "picture 65534: 65535x65535"
test "$(timeout 60 "$PROGRAM" info runs | tail -n 1)" = "picture 65534: 65535x65535, 1 run"
