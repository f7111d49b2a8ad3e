#!/usr/bin/env python3
"""With --runs, a large logo takes at most ten times as long as without."""
import random
import re

from helpers.artwork import save, save_screens
from helpers.timing import build_optimized, check_wait, pack


def needed(report):
    return int(re.search(r"needs at least (\d+)", report)[1])


program = build_optimized()
screens = save_screens(1920, 1080)
for logo in "2:480,270,960,540", "2":
    check_wait(program, f"{screens} --space 256K --logo {logo}", exit_code=1)

# These logos are smooth, sharp, grainy and mere noise, and the pictures have edges to hang over.
screens = save_screens(962, 541)
rng = random.Random(1)
save("noise.bmp", 962, 541, lambda u, v: rng.randbytes(3))
for options in "0", "1", "2", "3", "0 --logo 1 --logo 2", "3 --block 4", "2 --block 8 --no-shifts":
    command = f"{screens} noise.bmp --logo {options}"
    least = needed(check_wait(program, f"{command} --space 1K", exit_code=1))
    assert least <= needed(pack(program, f"{command} --space 1K")[1])

# However few files there was time to try, the space that's asked for is the least that's accepted.
assert needed(pack(program, f"{command} --space {least - 1} --runs")[1]) == least
assert pack(program, f"{command} --space {least} --runs")[0] == 0

# A logo that only just fits leaves little to do without --runs.
for logo, space in ("0", "640K"), ("2:240,135,480,270", "500K"):
    check_wait(program, f"{screens} --space {space} --logo {logo}", exit_code=0)
