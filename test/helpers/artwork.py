"""Paints sample artwork: artwork.py WIDTH HEIGHT writes splash.bmp, setup.bmp and clouds.bmp."""
import math
import os
import random
import struct
import sys


def save_rows(name, width, height, rows):
    """Writes a 24-bit BMP. The rows go from the bottom up, and are already padded."""
    header = struct.pack("<2sIIIIiiHH24x", b"BM", 54 + len(rows), 0, 54, 40, width, height, 1, 24)
    with open(name, "wb") as file:
        file.write(header + rows)


def save(name, width, height, color_at):
    """color_at takes a point measured from the center, in units of the height."""
    padding = bytes(-3 * width % 4)
    xs = [(x + 0.5 - width / 2) / height for x in range(width)]
    rows = bytearray()
    for y in reversed(range(height)):
        v = (y + 0.5 - height / 2) / height
        for u in xs:
            red, green, blue = color_at(u, v)
            rows += bytes((int(blue), int(green), int(red)))
        rows += padding
    save_rows(name, width, height, rows)


def blend(under, over, amount):
    if amount <= 0:
        return under
    return over if amount >= 1 else [a + (b - a) * amount for a, b in zip(under, over)]


def splash(u, v, height):
    """A badge, which fills the middle 0.3 of the height, in front of a glow."""
    radius = math.hypot(u, v)
    glow = math.exp(-5 * radius * radius) * (0.85 + 0.15 * math.cos(12 * math.atan2(v, u)))
    color = (6 + 20 * glow, 8 + 60 * glow, 14 + 120 * glow)
    if radius < 0.16:
        color = blend(color, (16, 18, 26), (0.15 - radius) * height)
        color = blend(color, (240, 244, 250), (0.008 - abs(radius - 0.135)) * height)
        chevron = min(0.022 - abs(v + 0.05 - 1.2 * abs(u)), 0.08 - abs(u))
        color = blend(color, (255, 140, 20), chevron * height)
    return color


def setup(u, v, height):
    """Panels and a title bar over diagonal lines."""
    light = 0.6 - 0.5 * v
    color = (24 + 50 * light, 20 + 10 * light, 24 + 16 * light)
    line = abs((abs(u) + v) * 14 % 1 - 0.5)
    color = blend(color, (130, 30, 40), (0.03 - line) * height / 14 * light)
    color = blend(color, (190 - 90 * abs(u), 24, 36), (-0.42 - v) * height)
    inside = min(0.36 - abs(abs(u) - 0.42), 0.075 - abs((v + 0.36) % 0.2 - 0.1), 0.42 - abs(v - 0.04))
    color = blend(color, (150, 150, 160), inside * height)
    return blend(color, (44 - 20 * v, 46 - 20 * v, 54 - 20 * v), (inside - 0.003) * height)


def clouds(u, v, rng):
    """Stands in for a photograph, with grain that makes every block different."""
    depth = 0
    for scale in (3, 7, 17, 41):
        u, v = 0.8 * u - 0.6 * v, 0.6 * u + 0.8 * v
        depth += math.sin(scale * u + 2 * math.sin(scale * v * 0.7 + depth)) * scale**-0.7
    level = 0.5 + 0.45 * depth
    grain = 6 * rng.random()
    return 20 + 220 * level**2 + grain, 20 + 170 * level**1.5 + grain, 70 + 130 * level + 40 * u + grain


def save_screens(width, height):
    """Writes the three sample screens, and returns their names."""
    rng = random.Random(1)
    save("splash.bmp", width, height, lambda u, v: splash(u, v, height))
    save("setup.bmp", width, height, lambda u, v: setup(u, v, height))
    save("clouds.bmp", width, height, lambda u, v: clouds(u, v, rng))
    return "splash.bmp setup.bmp clouds.bmp"


def save_icons(count, side):
    """Writes icons/SIDE/0000.bmp and on, which all differ, and returns a pattern for their names."""
    os.makedirs(f"icons/{side}", exist_ok=True)
    for n in range(count):
        save(f"icons/{side}/{n:04}.bmp", side, side, lambda u, v: [
            50 + n * k % 150 + 40 * math.sin((3 + n % 17) * u + (3 + n % 23) * v + k) for k in (7, 11, 13)])
    return f"icons/{side}/*.bmp"


if __name__ == "__main__":
    save_screens(*map(int, sys.argv[1:]))
