#!/usr/bin/env python3
"""The requester's streams and terminal can't feed the tool, or cut it short unnoticed."""
import os
import pty
import shutil
import socket
import sys
from harness import *


def start_with(**options):
    return subprocess.Popen([PROGRAM, "run", "policy"], **options)


# A pager takes no commands from the requester.
if shutil.which("less"):
    write_policy("seq 500 | less", time_limit_seconds=5)
    keyboard, terminal = pty.openpty()
    os.write(keyboard, b"\n!touch ran\n\nq")
    wrapper = start_with(stdin=terminal, stdout=terminal, stderr=terminal, start_new_session=True)
    expect((wrapper.wait(20), Path("ran").exists()), (0, False))

# Whatever the requester's streams are, the tool's are other ones: pipes that it can only write.
DESCRIBE_STREAMS = """
import fcntl, json, os
found = [[os.readlink(f"/proc/self/fd/{n}"), fcntl.fcntl(n, fcntl.F_GETFL)] for n in (1, 2)]
json.dump(found, open("found", "w"))
"""
write_policy("", command=[sys.executable, "-c", DESCRIBE_STREAMS])
os.mkfifo("fifo")
sockets = socket.socketpair()
named = [os.open(name, os.O_RDWR | os.O_CREAT) for name in ["file", "fifo"]]
for stream in [*pty.openpty(), sockets[0].fileno(), *named, *os.pipe()]:
    for which in [["stdout"], ["stderr"], ["stdout", "stderr"]]:
        expect(start_with(**dict.fromkeys(which, stream)).wait(20), 0)
        for name, flags in json.loads(Path("found").read_text()):
            expect((name[:5], flags), ("pipe:", os.O_WRONLY))
            assert name != os.readlink(f"/proc/self/fd/{stream}")
