#!/bin/sh
# Checks what --runs gains on the sample screens at full size.
set -eu
here=$(dirname "$0")
logo=798,378,324,324

python3 "$here/helpers/artwork.py" 1920 1080

# The splash and the setup screen each get 40 dB in 48K.
"$PROGRAM" pack splash.bmp setup.bmp --space 48K --runs --out rom 2> summary
cat summary
test "$(awk '/ dB$/ && $(NF - 1) >= 40' summary | wc -l)" -eq 2
test "$(wc -c < rom)" -le 49152

# The logo on black is exact in 40K.
python3 - << 'END'
with open("splash.bmp", "rb") as file:
    splash = file.read()
black = bytearray(splash[:54] + bytes(3 * 1920 * 1080))
for y in range(378, 378 + 324):
    start = 54 + 3 * (1920 * (1079 - y) + 798)
    black[start : start + 3 * 324] = splash[start : start + 3 * 324]
with open("black.bmp", "wb") as file:
    file.write(black)
END
"$PROGRAM" pack black.bmp --space 40K --logo 0:$logo --runs --out rom
"$PROGRAM" draw rom 0 --out drawn0.bmp
cmp black.bmp drawn0.bmp
test "$(wc -c < rom)" -le 40960
