#!/usr/bin/env python3
"""The program won't start with a bad setting, and says which it is."""
import os
import subprocess

from center import environment

for name, value in [("DIRECTOR_TOKEN", "x" * 15), ("TIME_ZONE", None), ("TIME_ZONE", "Mars/Base")]:
    ended = subprocess.run(
        [os.environ["PROGRAM"]], env=environment(**{name: value}), capture_output=True, text=True, timeout=60)
    assert ended.returncode == 2 and name in ended.stderr, (name, value, ended)
