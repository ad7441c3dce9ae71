#!/usr/bin/env python3
"""A run that's told to stop goes the same way, whichever of its other processes are told too."""
import signal
from subprocess import PIPE
from harness import *

STOP_SIGNALS = [signal.SIGTERM, signal.SIGINT, signal.SIGHUP, signal.SIGQUIT]


def start_stoppable(*words, **options):
    """A script's background jobs ignore some signals, so this script may have inherited that."""
    restore = lambda: [signal.signal(number, signal.SIG_DFL) for number in STOP_SIGNALS]
    return subprocess.Popen([PROGRAM, *words], stdout=PIPE, stderr=PIPE, preexec_fn=restore, **options)


def children_of(pid):
    lists = Path(f"/proc/{pid}/task").glob("*/children")
    return [int(child) for children in lists for child in children.read_text().split()]


# The owner's example.
write_policy(
    'trap "sleep .3; echo cleaning; rm partial; exit" TERM; echo data > partial; sleep 9 & wait'
)
wrapper = start_stoppable("run", "policy")
wait_until(Path("partial").exists)
time.sleep(0.3)
for pid in [wrapper.pid, *children_of(wrapper.pid)]:
    os.kill(pid, signal.SIGTERM)
expect((wrapper.communicate(timeout=20)[0], Path("partial").exists()), (b"cleaning\n", False))
expect((wrapper.returncode, records()[-1]["ending"]), (-signal.SIGTERM, "interrupted"))
