"""A second decoder, written from the description in src/format.stet, which checks a packed file.

reference.py FILE SPACE LEFT,TOP,WIDTH,HEIGHT ORIGINAL...

The rectangle is the logo in the first picture. What the program drew is in drawn0.bmp and so on.
"""
import io
import random
import struct
import sys
import zlib


def read_bmp(name):
    """Returns the rows of a 24-bit picture from the top, as red, green and blue."""
    with open(name, "rb") as file:
        data = file.read()
    width, height = struct.unpack_from("<ii", data, 18)
    starts = [54 + y * (3 * width + -3 * width % 4) for y in reversed(range(height))]
    rows = [bytearray(data[start : start + 3 * width]) for start in starts]
    for row in rows:
        row[0::3], row[2::3] = row[2::3], row[0::3]
    return rows


def variant(entry, flip, shift):
    """Returns the rows that a code draws, or None if its shift would clip."""
    if min(entry) + shift < 0 or max(entry) + shift > 255:
        return None
    pixels = [bytes(value + shift for value in entry[at : at + 3]) for at in range(0, len(entry), 3)]
    rows = [pixels[y * side : (y + 1) * side] for y in range(side)]
    return [b"".join(row[:: -1 if flip & 1 else 1]) for row in rows[:: -1 if flip & 2 else 1]]


def part(rows, left, top, width, height):
    return [row[3 * left : 3 * (left + width)] for row in rows[top : top + height]]


def error(wanted, drawn):
    return sum((a - b) ** 2 for row, other in zip(wanted, drawn) for a, b in zip(row, other))


def touches_logo(left, top):
    x, y, width, height = (int(field) for field in logo.split(","))
    return x < left + side and left < x + width and y < top + side and top < y + height


def read_codes(stored, has_runs, block_count):
    """Returns each block's code, from all the bytes of a picture's codes or runs."""
    stream = io.StringIO("".join(f"{byte:08b}"[::-1] for byte in stored))

    def take(width):
        digits = stream.read(width)
        assert len(digits) == width
        return int("0" + digits[::-1], 2)

    codes = []
    while len(codes) < block_count:
        code, zeros = take(bits), 0
        if has_runs:
            assert codes[-1:] != [code]
            while take(1) == 0:
                zeros += 1
        codes += [code] * ((1 << zeros) + take(zeros))
    padding = stream.read()
    assert len(codes) == block_count and len(padding) < 8 and "1" not in padding
    return codes


name, space, logo, *originals = sys.argv[1:]
with open(name, "rb") as file:
    data = file.read()
assert len(data) <= int(space)
assert zlib.crc32(data[:-4]) == int.from_bytes(data[-4:], "little")

magic, side, flip_bits, shift_bits, step, count, pictures = struct.unpack_from("<4sBBBBIH", data)
assert magic == b"BSCB" and pictures == len(originals)
size = 3 * side * side
entries = [data[14 + i * size : 14 + (i + 1) * size] for i in range(count)]
shifts = [(field - (1 << shift_bits) // 2) * step for field in range(1 << shift_bits)]
index_bits = (count - 1).bit_length()
bits = index_bits + flip_bits + shift_bits

at, used, inexact = 14 + count * size, set(), []
for number, original_name in enumerate(originals):
    original, drawn = read_bmp(original_name), read_bmp(f"drawn{number}.bmp")
    mark, runs_size = struct.unpack_from("<II", data, at)
    has_runs = mark == 0
    at += 8 * has_runs
    width, height = struct.unpack_from("<HH", data, at)
    assert (3 * width, height) == (len(drawn[0]), len(drawn)) == (len(original[0]), len(original))
    places = [(left, top) for top in range(0, height, side) for left in range(0, width, side)]
    at += 4
    plain_size = (len(places) * bits + 7) // 8
    assert not has_runs or 8 + runs_size < plain_size
    end = at + (runs_size if has_runs else plain_size)
    for (left, top), code in zip(places, read_codes(data[at:end], has_runs, len(places))):
        code, index = divmod(code, 1 << index_bits)
        field, flip = divmod(code, 1 << flip_bits)
        used.add(index)
        block, wanted = part(drawn, left, top, side, side), part(original, left, top, side, side)
        assert error(block, variant(entries[index], flip, shifts[field])) == 0
        if block != wanted:
            assert not (number == 0 and touches_logo(left, top))
            inexact.append((wanted, block))
    at = end

assert at + 4 == len(data)
assert len(used) == count

# Trying everything is slow, so only some of the blocks are checked for a closer choice.
chosen = random.Random(1).sample(inexact, min(len(inexact), 12))
least = [error(wanted, block) for wanted, block in chosen]
for entry in entries if chosen else []:
    for flip in range(1 << flip_bits):
        for rows in filter(None, (variant(entry, flip, shift) for shift in shifts)):
            assert all(error(wanted, rows) >= best for (wanted, _), best in zip(chosen, least))
