#!/usr/bin/env python3
"""Grain around a flat color has to pack about as fast as noise does, which is the worst case.

The times are compared with each other, so the machine's speed doesn't matter.
"""
import os
import random
import struct
import subprocess

WIDTH, HEIGHT = 1280, 720


def save(name, levels):
    """Each value of each pixel is one of these levels, picked at random."""
    table = bytes(levels[i % len(levels)] for i in range(256))
    rows = random.Random(1).randbytes(3 * WIDTH * HEIGHT).translate(table)
    header = struct.pack("<2sIIIIiiHH24x", b"BM", 54 + len(rows), 0, 54, 40, WIDTH, HEIGHT, 1, 24)
    with open(name, "wb") as file:
        file.write(header + rows)


def seconds_to_pack(*arguments):
    before = os.times().children_user
    options = ["--space", "200K", "--block", "8", "--no-shifts", "--out", "rom"]
    subprocess.run([os.environ["PROGRAM"], "pack", *arguments, *options], check=True)
    return os.times().children_user - before


save("noise.bmp", range(256))
save("night.bmp", [0, 0, 0, 0, 1, 2, 4, 7])
save("faint.bmp", [40, 40, 40, 40, 41])
save("grain.bmp", range(32, 49))
save("flat.bmp", [40])

noise = seconds_to_pack("noise.bmp")
for arguments in (["night.bmp"], ["faint.bmp"], ["grain.bmp", "flat.bmp", "--logo", "1"]):
    seconds = seconds_to_pack(*arguments)
    print(f"{arguments[0]} takes {seconds:.2f} s, and noise takes {noise:.2f} s", flush=True)
    assert seconds < 2 * noise
