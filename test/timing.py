"""Compares how long pack takes with --runs and without, so that the machine's speed doesn't matter."""
import os
import resource
import subprocess
import sys

SCREENS = "splash.bmp setup.bmp clouds.bmp"
HERE = os.path.dirname(__file__)

# $PROGRAM may be a development build, which slows the search far more than it slows the rest.
subprocess.run(["stet", "build", os.path.join(HERE, "../src/main.stet"), "-o", "bootpack"], check=True)


def paint(*arguments):
    script = os.path.join(HERE, "artwork.py")
    subprocess.run([sys.executable, script, *map(str, arguments)], check=True)


def pack(arguments):
    """Returns the exit code, what was reported, and the seconds of processor time that it took."""
    before = resource.getrusage(resource.RUSAGE_CHILDREN)
    command = f"./bootpack pack {arguments} --out rom"
    done = subprocess.run(command, shell=True, stderr=subprocess.PIPE, text=True)
    after = resource.getrusage(resource.RUSAGE_CHILDREN)
    return done.returncode, done.stderr, sum(after[:2]) - sum(before[:2])


def check_wait(arguments, exit_code):
    """With --runs, the command has to take at most ten times as long. Returns what it reported."""
    plain_code, _, plain = pack(arguments)
    code, report, seconds = pack(arguments + " --runs")
    print(f"{arguments}: {plain:.2f} s, or {seconds:.2f} s with --runs", flush=True)
    assert plain_code == code == exit_code, report
    assert seconds <= 10 * plain
    return report
