#!/usr/bin/env python3
"""With --runs, a large logo takes at most ten times as long as without."""
from timing import SCREENS, check_wait, paint

paint(1920, 1080)
for logo in "2:480,270,960,540", "2":
    check_wait(f"{SCREENS} --space 256K --logo {logo}", exit_code=1)
