#!/usr/bin/env python3
"""With --runs, a large logo takes at most ten times as long as without."""
import random
import re

from artwork import save
from timing import SCREENS, check_wait, pack, paint


def needed(report):
    return int(re.search(r"needs at least (\d+)", report)[1])


paint(1920, 1080)
for logo in "2:480,270,960,540", "2":
    check_wait(f"{SCREENS} --space 256K --logo {logo}", exit_code=1)

# These logos are smooth, sharp, grainy and mere noise, and the pictures have edges to hang over.
paint(962, 541)
rng = random.Random(1)
save("noise.bmp", 962, 541, lambda u, v: rng.randbytes(3))
for options in "0", "1", "2", "3", "0 --logo 1 --logo 2", "3 --block 4", "2 --block 8 --no-shifts":
    command = f"{SCREENS} noise.bmp --logo {options}"
    least = needed(check_wait(f"{command} --space 1K", exit_code=1))
    assert least <= needed(pack(f"{command} --space 1K")[1])

# However few files there was time to try, the space that's asked for is the least that's accepted.
assert needed(pack(f"{command} --space {least - 1} --runs")[1]) == least
assert pack(f"{command} --space {least} --runs")[0] == 0

# A logo that only just fits leaves little to do without --runs.
for logo, space in ("0", "640K"), ("2:240,135,480,270", "500K"):
    check_wait(f"{SCREENS} --space {space} --logo {logo}", exit_code=0)
