#!/bin/sh
# Runs the program at the limits of its options and its format.
set -eu
here=$(dirname "$0")

# The most pictures that a file can have.
python3 "$here/helpers/artwork.py" 1 1
mv setup.bmp p
"$PROGRAM" pack $(yes p | head -n 65535) --space 1M --logo 65534 --out rom 2> summary
"$PROGRAM" draw rom 65534 --out last.bmp
cmp p last.bmp

# The largest erase block.
erased() { head -c "$1" /dev/zero | tr '\0' '\377'; }
"$PROGRAM" pack p --space 16M --out rom 2> summary
"$PROGRAM" pack p --space 16M --pad 16M --out padded 2> summary
erased $((16777216 - $(wc -c < rom))) | cat rom - | cmp - padded
test "$("$PROGRAM" info padded)" = "$("$PROGRAM" info rom)"
"$PROGRAM" draw padded 0 --out first.bmp
cmp p first.bmp

# info answers at once for the most and the largest pictures, with no bits a block or as one run each.
python3 - << 'END'
import struct, zlib
start = struct.pack("<4s4BIH48x", b"BSCB", 4, 0, 0, 1, 1, 65535)
size = struct.pack("<HH", 65535, 65535)
for name, picture in ("flat", size), ("runs", struct.pack("<II", 0, 8) + size + struct.pack("<Q", 1 << 28)):
    body = start + picture * 65535
    with open(name, "wb") as file:
        file.write(body + struct.pack("<I", zlib.crc32(body)))
END
test "$(timeout 60 "$PROGRAM" info flat | tail -n 1)" = "picture 65534: 65535x65535"
test "$(timeout 60 "$PROGRAM" info runs | tail -n 1)" = "picture 65534: 65535x65535, 1 run"
