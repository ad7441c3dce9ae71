#!/usr/bin/env python3
"""The requester's streams and terminal can't feed the tool, or cut it short unnoticed."""
import os
import pty
import shutil
from harness import *


def start_with(**options):
    return subprocess.Popen([PROGRAM, "run", "policy"], **options)


# A pager takes no commands from the requester.
if shutil.which("less"):
    write_policy("seq 500 | less", time_limit_seconds=5)
    keyboard, terminal = pty.openpty()
    os.write(keyboard, b"\n!touch ran\n\nq")
    wrapper = start_with(stdin=terminal, stdout=terminal, stderr=terminal, start_new_session=True)
    expect((wrapper.wait(20), Path("ran").exists()), (0, False))
