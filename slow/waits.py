#!/usr/bin/env python3
"""The largest commands that have been slow with --runs. They take minutes, so the gate leaves them.

Run this in an empty folder.
"""
import os
import sys

sys.path.insert(0, os.path.join(os.path.dirname(__file__), "../test"))
from artwork import save_icons
from timing import SCREENS, check_wait, paint

paint(1920, 1080)
check_wait(f"{SCREENS} {save_icons(500, 30)} --space 2M", exit_code=0)
check_wait(f"{save_icons(1000, 30)} --space 512K", exit_code=0)
check_wait(f"{save_icons(2000, 30)} --space 1M", exit_code=0)

paint(3840, 2160)
check_wait(f"{SCREENS} --space 4M --logo 2", exit_code=1)
