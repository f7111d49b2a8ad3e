#!/usr/bin/env python3
"""Grain around a flat color takes less than twice as long to pack as noise does."""
import os
import random

from helpers.artwork import save_rows
from helpers.timing import pack

WIDTH, HEIGHT = 1280, 720


def save_grain(name, levels):
    """Each value of each pixel is one of these levels, picked at random."""
    table = bytes(levels[i % len(levels)] for i in range(256))
    rows = random.Random(1).randbytes(3 * WIDTH * HEIGHT).translate(table)
    save_rows(name, WIDTH, HEIGHT, rows)


def seconds_to_pack(arguments):
    options = "--space 200K --block 8 --no-shifts"
    code, report, seconds = pack(os.environ["PROGRAM"], f"{arguments} {options}")
    assert code == 0, report
    return seconds


save_grain("noise.bmp", range(256))
save_grain("night.bmp", [0, 0, 0, 0, 1, 2, 4, 7])
save_grain("faint.bmp", [40, 40, 40, 40, 41])
save_grain("grain.bmp", range(32, 49))
save_grain("flat.bmp", [40])

noise = seconds_to_pack("noise.bmp")
for arguments in "night.bmp", "faint.bmp", "grain.bmp flat.bmp --logo 1":
    seconds = seconds_to_pack(arguments)
    print(f"{arguments} takes {seconds:.2f} s, and noise takes {noise:.2f} s", flush=True)
    assert seconds < 2 * noise
