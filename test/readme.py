#!/usr/bin/env python3
"""Runs README.md's examples as they're shown, and checks their reports and their files."""
import os
import re
import subprocess
import sys
import textwrap
from pathlib import Path

HERE = Path(__file__).resolve().parent
ROM = Path("tmp/art.rom")


def example(heading):
    """Returns the commands that a section shows, and the report that it shows after them."""
    section = (HERE.parent / "README.md").read_text().split(f"## {heading}\n")[1].split("\n#")[0]
    commands, report = re.findall(r"(?:^    .*\n)+", section, re.MULTILINE)
    return textwrap.dedent(commands), textwrap.dedent(report)


def report_of(commands, folder="tmp"):
    done = subprocess.run(["sh", "-ec", commands], cwd=folder, stderr=subprocess.PIPE, text=True)
    print(done.stderr, flush=True)
    assert done.returncode == 0
    return done.stderr


def worst_quality(report):
    """A poor codebook would keep every promise, so the pictures' quality is checked too."""
    figures = re.findall(r"([\d.]+) dB$", report, re.MULTILINE)
    assert len(figures) == 3
    return min(map(float, figures))


def check_with_second_decoder(space):
    for number in range(3):
        report_of(f"./bootpack draw art.rom {number} --out drawn{number}.bmp")
    arguments = ["art.rom", str(space), "798,378,324,324", "splash.bmp", "setup.bmp", "clouds.bmp"]
    subprocess.run([sys.executable, HERE / "helpers/reference.py", *arguments], cwd="tmp", check=True)


# This empty folder stands in for the project's, just after the build.
os.symlink(HERE, "test")
os.mkdir("tmp")
os.symlink(os.environ["PROGRAM"], "tmp/bootpack")

commands, plain_report = example("Use")
assert report_of(commands, folder=".") == plain_report
assert worst_quality(plain_report) > 41
check_with_second_decoder(256 * 1024)

# With --pad it's the same file and report, and then the filler and one more line.
unpadded = ROM.read_bytes()
commands, last_line = example("Padding")
assert report_of(commands) == plain_report + last_line
assert ROM.read_bytes() == unpadded + b"\xff" * (-len(unpadded) % 4096)

# With runs, a development build may add a note of the toolchain's own, which isn't the report's.
commands, report = example("Runs")
assert re.sub(r"(?m)^note: Testing a `require`.*\n", "", report_of(commands)) == report
assert worst_quality(report) >= 37
check_with_second_decoder(128 * 1024)
