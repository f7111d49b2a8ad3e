"""Times pack. Times are only compared with each other, so the machine's speed doesn't matter."""
import os
import resource
import shlex
import subprocess


def build_optimized():
    """Builds the program in the working folder, and returns its path.

    $PROGRAM may be a development build, which slows the search far more than it slows the rest.
    """
    source = os.path.join(os.path.dirname(__file__), "../../src/main.stet")
    subprocess.run(["stet", "build", source, "-o", "bootpack"], check=True)
    return "./bootpack"


def pack(program, arguments):
    """Returns the exit code, what was reported, and the seconds of processor time that it took."""
    before = resource.getrusage(resource.RUSAGE_CHILDREN)
    command = f"{shlex.quote(program)} pack {arguments} --out rom"
    done = subprocess.run(command, shell=True, stderr=subprocess.PIPE, text=True)
    after = resource.getrusage(resource.RUSAGE_CHILDREN)
    return done.returncode, done.stderr, sum(after[:2]) - sum(before[:2])


def check_wait(program, arguments, exit_code):
    """With --runs, the command has to take at most ten times as long. Returns what it reported."""
    plain_code, _, plain = pack(program, arguments)
    code, report, seconds = pack(program, arguments + " --runs")
    print(f"{arguments}: {plain:.2f} s, or {seconds:.2f} s with --runs", flush=True)
    assert plain_code == code == exit_code, report
    assert seconds <= 10 * plain
    return report
