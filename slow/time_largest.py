#!/usr/bin/env python3
"""The largest commands that have been slow with --runs. They take minutes, so the gate leaves them.

Run this in an empty folder.
"""
import os
import sys

sys.path.insert(0, os.path.join(os.path.dirname(__file__), "../test"))
from helpers.artwork import save_icons, save_screens
from helpers.timing import build_optimized, check_wait

program = build_optimized()
screens = save_screens(1920, 1080)
check_wait(program, f"{screens} {save_icons(500, 30)} --space 2M", exit_code=0)
check_wait(program, f"{save_icons(1000, 30)} --space 512K", exit_code=0)
check_wait(program, f"{save_icons(2000, 30)} --space 1M", exit_code=0)

screens = save_screens(3840, 2160)
check_wait(program, f"{screens} --space 4M --logo 2", exit_code=1)
