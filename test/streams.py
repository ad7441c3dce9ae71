#!/usr/bin/env python3
"""The requester's streams and terminal can't feed the tool, or cut it short unnoticed."""
import fcntl
import os
import pty
import shutil
import signal
import socket
import sys
import termios
from subprocess import DEVNULL, PIPE, STDOUT
from harness import *


def fresh_run(**options):
    """Empties the log first, so that `ending` finds this run's."""
    LOG.write_text("")
    return start("run", "policy", **options)


def ending():
    wait_until(lambda: LOG.read_text().count("\n") == 2)
    return records()[1]["ending"]


# A pager takes no commands from the requester.
if shutil.which("less"):
    write_policy("seq 500 | less", time_limit_seconds=5)
    keyboard, terminal = pty.openpty()
    os.write(keyboard, b"\n!touch ran\n\nq")
    wrapper = fresh_run(stdin=terminal, stdout=terminal, stderr=terminal, start_new_session=True)
    expect((wrapper.wait(20), Path("ran").exists()), (0, False))

# Whatever the requester's streams are, the tool's are other ones: pipes that it can only write.
DESCRIBE_STREAMS = """
import fcntl, json, os
found = [[os.readlink(f"/proc/self/fd/{n}"), fcntl.fcntl(n, fcntl.F_GETFL)] for n in (1, 2)]
json.dump(found, open("found", "w"))
"""
write_policy([sys.executable, "-c", DESCRIBE_STREAMS])
os.mkfifo("fifo")
sockets = socket.socketpair()
named = [os.open(name, os.O_RDWR | os.O_CREAT) for name in ["file", "fifo"]]
for stream in [*pty.openpty(), sockets[0].fileno(), *named, *os.pipe()]:
    for which in [["stdout"], ["stderr"], ["stdout", "stderr"]]:
        expect(fresh_run(**dict.fromkeys(which, stream)).wait(20), 0)
        for name, flags in json.loads(Path("found").read_text()):
            expect((name[:5], flags), ("pipe:", os.O_WRONLY))
            assert name != os.readlink(f"/proc/self/fd/{stream}")

# What's printed arrives as it comes, even part of a line, and even after a signal to the wrapper.
write_policy("trap 'printf c; exit' TERM; sleep 50 & printf a; printf b >&2; wait")
wrapper = fresh_run(stdout=PIPE, stderr=PIPE)
expect((wrapper.stdout.read(1), wrapper.stderr.read(1)), (b"a", b"b"))
wrapper.terminate()
expect((wrapper.stdout.read(), wrapper.wait(20)), (b"c", -signal.SIGTERM))

# Any bytes arrive unchanged, on both streams at once, even if those are set not to block.
data = os.urandom(20_000_000)
Path("data").write_bytes(data)
write_policy("cat data & tail -c +2 data >&2; wait")
for blocks in [True, False]:
    set_mode = lambda: [os.set_blocking(n, blocks) for n in (1, 2)]
    wrapper = fresh_run(stdout=PIPE, stderr=PIPE, preexec_fn=set_mode)
    assert wrapper.communicate(timeout=60) == (data, data[1:])
    expect(wrapper.returncode, 0)

# Streams that go to one place stay in order.
write_policy("for n in $(seq 500); do echo a; echo b >&2; done")
expect(fresh_run(stdout=PIPE, stderr=STDOUT).communicate(timeout=20)[0], b"a\nb\n" * 500)

# A file is written from the requester's position, which moves on.
write_policy("printf b")
with open("file", "wb", buffering=0) as file:
    file.write(b"a")
    expect(fresh_run(stdout=file).wait(20), 0)
    file.write(b"c")
expect(Path("file").read_text(), "abc")

# A requester who doesn't read delays neither the time limit nor the record, and can still give up.
write_policy("yes & yes >&2", time_limit_seconds=1)
for stream in [os.pipe()[1], sockets[0], *pty.openpty()]:
    wrapper = fresh_run(stdout=stream, stderr=stream)
    try:
        expect(ending(), "timed_out")
    finally:
        wrapper.kill()

write_policy("yes", time_limit_seconds=1)
wrapper = fresh_run(stdout=PIPE, stderr=DEVNULL)
expect(ending(), "timed_out")
wrapper.terminate()
expect(wrapper.wait(20), -signal.SIGTERM)

for number, name, other in [(1, "stdout", "stderr"), (2, "stderr", "stdout")]:
    # What's unread at the ending still arrives.
    write_policy(f"head -c 100000 data >&{number}")
    wrapper = fresh_run(**{name: PIPE})
    expect(ending(), {"exited": 0})
    assert getattr(wrapper, name).read() == data[:100_000]
    expect(wrapper.wait(20), 0)

    # A stream that can't be written stops neither the tool nor the other stream.
    write_policy(f"cat data >&{number} && echo done >&{3 - number} && exit 3")
    reader, abandoned = os.pipe()
    os.close(reader)
    closed = {"preexec_fn": lambda: os.close(number)}
    for broken in [{name: abandoned}, {name: open("/dev/full", "w")}, {name: open("file")}, closed]:
        wrapper = fresh_run(**broken, **{other: PIPE})
        expect(getattr(wrapper, other).readline(), b"done\n")
        expect((wrapper.wait(20), ending()), (125, {"exited": 3}))
    expect(fresh_run(**closed, **{other: DEVNULL}).wait(20), 125)


def run_on_terminal(shell_line):
    """Runs a shell that has a controlling terminal, and returns its exit code."""
    _, terminal = pty.openpty()
    control = lambda: fcntl.ioctl(0, termios.TIOCSCTTY, 0)
    streams = dict.fromkeys(["stdin", "stdout", "stderr"], terminal)
    shell = ["/bin/sh", "-c", shell_line]
    return subprocess.call(shell, **streams, start_new_session=True, preexec_fn=control, timeout=20)


# The time limit holds even if the terminal suspends a background job whenever it prints.
write_policy("echo a; sleep 50", time_limit_seconds=1)
job = 'stty tostop; set -m; "$PROGRAM" run policy 2>/dev/null &'
expect(run_on_terminal(job + "until grep -q timed_out log; do sleep 0.1; done"), 0)

# The requester can open /dev/tty, and the tool can't.
OPEN_TERMINAL = "(true </dev/tty) || (true >/dev/tty) || exit 7"
write_policy(OPEN_TERMINAL)
expect((run_on_terminal(OPEN_TERMINAL), run_on_terminal('"$PROGRAM" run policy')), (0, 7))
