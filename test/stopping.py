#!/usr/bin/env python3
"""A run that's told to stop goes the same way, whichever of its other processes are told too."""
import fcntl
import itertools
import signal
from contextlib import suppress
from subprocess import PIPE
from harness import *


def descendants_of(pid):
    return [each for child in children_of(pid) for each in [child, *descendants_of(child)]]


def send(number, pids):
    for pid in pids:
        with suppress(ProcessLookupError):
            os.kill(pid, number)


# A tool can still print and clean up if the helpers get SIGTERM along with the wrapper.
write_policy(
    'trap "sleep .3; echo cleaning; rm partial; exit" TERM; echo data > partial; sleep 9 & wait'
)
wrapper = start("run", "policy", stdout=PIPE, stderr=PIPE)
wait_until(Path("partial").exists)
time.sleep(0.3)
send(signal.SIGTERM, [wrapper.pid, *children_of(wrapper.pid)])
expect((wrapper.communicate(timeout=20)[0], Path("partial").exists()), (b"cleaning\n", False))
expect((wrapper.returncode, records()[-1]["ending"]), (-signal.SIGTERM, "interrupted"))


def stop(number, reach, is_suspended=False):
    """Signals a run and all its helpers, and sends SIGTERM to the tool's processes within `reach`."""
    wrapper = start("run", "policy", stdout=PIPE, stderr=PIPE)
    try:
        wait_until(Path("partial").exists)
        helpers = children_of(wrapper.pid)
        tool = [pid for helper in helpers for pid in reach(helper)]
        if is_suspended:  # The tool then acts on its signal before the wrapper can.
            wrapper.send_signal(signal.SIGSTOP)
        send(number, [wrapper.pid, *helpers])
        send(signal.SIGTERM, tool)
        output, errors = wrapper.communicate(timeout=20)
    finally:
        wrapper.kill()
    expect((wrapper.returncode, records()[-1]["ending"]), (-number, "interrupted"))
    assert all(map(has_exited, helpers + tool))
    return output, errors


# Whatever cleans up gets its time and both streams, even below a script that exits at once.
CLEAN_UP = "trap '' TERM; sleep 0.3; echo cleaning; echo warning >&2; rm partial; exit"
EXPORT = f'trap "{CLEAN_UP}" TERM; sleep 50 & : > partial; wait'
tools = [EXPORT, f"({EXPORT}); true", f"trap exit TERM; ({EXPORT}) & wait"]
reaches = [lambda _: [], children_of, descendants_of]
cases = [(EXPORT, reaches[0], False)] * 4 + list(itertools.product(tools, reaches, [False, True]))
for number, (tool, reach, is_suspended) in zip(itertools.cycle(STOP_SIGNALS), cases):
    write_policy(tool)
    output, errors = stop(number, reach, is_suspended)
    case = (number, tool, reach, is_suspended)
    expect((case, output, b"warning\n" in errors), (case, b"cleaning\n", True))
    assert not Path("partial").exists()

# A tool that ends at once was interrupted too, and neither succeeded nor was killed by a stranger.
for tool in ["", "trap 'exit 0' TERM;"]:
    write_policy(tool + "sleep 50 & : > partial; wait")
    for reach, is_suspended in itertools.product(reaches, [False, True]):
        stop(signal.SIGTERM, reach, is_suspended)
        Path("partial").unlink()

# One that keeps printing has all of its 2 seconds, and is then killed.
STUBBORN = "trap '' TERM; : > partial; while echo busy; do sleep 0.1; done"
for tool in [STUBBORN, f"({STUBBORN}); true", f"trap exit TERM; ({STUBBORN}) & wait"]:
    write_policy(tool)
    began = time.monotonic()
    stop(signal.SIGTERM, children_of, is_suspended=True)
    assert time.monotonic() - began >= 2
    Path("partial").unlink()

# With no tool running, a signal ends the wrapper and its helper without a wait or a complaint.
with open(LOG) as log:
    fcntl.flock(log, fcntl.LOCK_EX)
    for words in [["log", LOG], ["run", "policy", "--refused"]]:
        wrapper = start(*words, stdout=PIPE, stderr=PIPE)
        wait_until(lambda: children_of(wrapper.pid))
        time.sleep(0.3)
        helpers = children_of(wrapper.pid)
        send(signal.SIGTERM, [wrapper.pid, *helpers])
        expect((wrapper.communicate(timeout=20), wrapper.returncode), ((b"", b""), -signal.SIGTERM))
        wait_until(lambda: all(map(has_exited, helpers)))
