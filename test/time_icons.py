#!/usr/bin/env python3
"""With --runs, icons take at most ten times as long as without."""
from helpers.artwork import save_icons
from helpers.timing import build_optimized, check_wait

program = build_optimized()
check_wait(program, f"{save_icons(500, 30)} --space 256K", exit_code=0)

# Each of these sides leaves a different part of a block over, and the space is tight, then middling,
# and then enough to keep everything exact.
for side in 3, 9, 12, 15, 21, 34:
    count = min(100_000 // side**2, 1000)
    icons = save_icons(count, side)
    for bytes_a_pixel in 0.25, 1, 100:
        check_wait(program, f"{icons} --space {int(count * (8 + side**2 * bytes_a_pixel))}", exit_code=0)
