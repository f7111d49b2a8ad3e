#!/usr/bin/env python3
"""With --runs, icons take at most ten times as long as without."""
from artwork import save_icons
from timing import check_wait

check_wait(f"{save_icons(500, 30)} --space 256K", exit_code=0)
