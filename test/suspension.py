#!/usr/bin/env python3
"""Suspends the wrapper in each way, and checks that the time limit holds and other runs go on."""
import fcntl
import os
import signal
from contextlib import contextmanager
from harness import *


def parent_of(pid):
    return int(Path(f"/proc/{pid}/stat").read_text().rpartition(")")[2].split()[1])


def waker_of(wrapper):
    for process in Path("/proc").glob("[0-9]*"):
        try:
            is_waker = (process / "cmdline").read_bytes().endswith(b"\0wake\0")
            if is_waker and parent_of(process.name) == wrapper.pid:
                return int(process.name)
        except OSError:
            pass  # It ended while we were looking.


@contextmanager
def running(script):
    """Runs a tool with a limit of 2 seconds, in a process group like a shell's job."""
    write_policy(f"echo $$ > pid; {script}", time_limit_seconds=2)
    wrapper = start("run", "policy", preexec_fn=os.setpgrp)
    try:
        tool = take_pid()
        waker = waker_of(wrapper)
        yield wrapper, tool, waker
    finally:
        wrapper.kill()
    wait_until(lambda: has_exited(waker))


# Nothing here resumes the wrapper.
for number in [signal.SIGTSTP, signal.SIGTTIN, signal.SIGTTOU, signal.SIGSTOP]:
    with running("exec sleep 50") as (wrapper, tool, _):
        os.killpg(wrapper.pid, number)
        expect((number, wrapper.wait(20)), (number, 124))
        expect(records()[-1]["ending"], "timed_out")
        assert is_gone(tool)

# Ctrl-Z is ignored, and so needs no waker.
with running("exec sleep 50") as (wrapper, _, waker):
    os.kill(waker, signal.SIGKILL)
    wait_until(lambda: has_exited(waker))
    wrapper.send_signal(signal.SIGTSTP)
    expect(wrapper.wait(20), 124)

# The waker doesn't outlive a wrapper that's killed.
with running("exec sleep 50") as (_, _, waker):
    assert not has_exited(waker)

# Without its waker, a tool that overran still doesn't pass for a success.
for last_step, ending in [("exit 0", {"exited_late": 0}), ("kill -USR1 $$", {"killed_late": 10})]:
    with running(f"sleep 3; {last_step}") as (wrapper, tool, waker):
        keeper = parent_of(tool)  # The runtime's helper, which exits after the tool.
        os.kill(waker, signal.SIGKILL)
        wait_until(lambda: has_exited(waker))
        wrapper.send_signal(signal.SIGSTOP)
        wait_until(lambda: has_exited(keeper))
        wrapper.send_signal(signal.SIGCONT)
        expect(wrapper.wait(20), 124)
        expect(records()[-1]["ending"], ending)


def is_locked(log):
    try:
        fcntl.flock(log, fcntl.LOCK_EX | fcntl.LOCK_NB)
    except BlockingIOError:
        return True
    fcntl.flock(log, fcntl.LOCK_UN)
    return False


def suspend_during_its_turn(process, number):
    with open(LOG) as log:
        while process.poll() is None and not is_locked(log):
            time.sleep(0.0002)
    process.send_signal(number)


# Whoever is suspended with the log locked doesn't hold up other runs. A long refusal, or many
# unfinished launches, keep it locked for long enough to be caught at it.
write_policy("exit 0")
launch = records()[0]
unfinished = "".join(json.dumps(launch | {"id": f"{n:015x}"}) + "\n" for n in range(20_000))
for words in [["run", "policy", *["x" * 100_000] * 15], ["log", LOG]]:
    for number in [signal.SIGTSTP, signal.SIGSTOP]:
        LOG.write_text(unfinished)
        holder = start(*words, stdout=subprocess.DEVNULL, preexec_fn=os.setpgrp)
        try:
            suspend_during_its_turn(holder, number)
            expect(start("run", "policy").wait(20), 0)
        finally:
            holder.kill()
            holder.wait()
