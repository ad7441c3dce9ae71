#!/usr/bin/env python3
"""What a real tool is given, and each way that it can end."""
import os
import resource
import signal
import sys
from harness import *

# The tool gets nothing from its caller.
hostile = os.environ | {"BASH_ENV": "x", "TZ": "x", "STET_TREAT_AS_PRIVATE": "10.0.0.0/8"}
write_policy(["/usr/bin/env"], environment={"MODE": "a b"}, working_folder="/")
expect(approved("run", "policy", env=hostile).stdout, "MODE=a b\n")
expect(LOG.stat().st_mode & 0o777, 0o600)

write_policy(["/usr/bin/env"], environment={"PATH": "/ours", "TZ": "UTC"})
expect(approved("run", "policy", env=hostile).stdout, "PATH=/ours\nTZ=UTC\n")

write_policy("pwd; umask; cat; ls /proc/$$/fd", working_folder="/usr", umask="027")
with open("policy") as extra:
    result = approved("run", "policy", input="smuggled", umask=0, pass_fds=[extra.fileno()])
expect(result.stdout.split(), ["/usr", "0027", "0", "1", "2"])

write_policy("echo out; echo error >&2")
result = approved("run", "policy")
expect((result.stdout, result.stderr), ("out\n", "error\n"))

# If the caller closes the standard streams, the log doesn't take their place.
write_policy("echo forged; echo forged >&2")
start("run", "policy", preexec_fn=lambda: os.closerange(0, 3)).wait(20)
expect([record["event"] for record in records()], ["launch", "ending"] * 5)


def expect_ending(exit_code, ending):
    expect(approved("run", "policy").returncode, exit_code)
    launch, end = records()[-2:]
    expect((end["id"], end["ending"]), (launch["id"], ending))


write_policy("exit 7")
expect_ending(7, {"exited": 7})
write_policy("kill -USR1 $$")
expect_ending(138, {"killed": 10})
write_policy(["/no/such/tool"])
expect_ending(127, {"start_failed": "no such file or folder"})

# A descendant can't get away by ignoring SIGTERM in a session of its own.
ESCAPE = "trap '' TERM; setsid sleep 50 & echo $! > pid"
write_policy(ESCAPE + "; wait", time_limit_seconds=2)
expect_ending(124, "timed_out")
assert is_gone(take_pid())
write_policy(ESCAPE)
expect_ending(125, {"left_processes": 0})
assert is_gone(take_pid())

# Nor by having children of its own, or by moving to a new process again and again.
HOP = "import os, time\nend = time.time() + 20\nwhile time.time() < end: os.fork() and os._exit(0)"
for leftover in ["sh -c '(sleep 50; true); true'", f"{sys.executable} -c '{HOP}'"]:
    write_policy(f"exec 9> lock; flock 9; setsid {leftover} & sleep 0.5")
    expect_ending(125, {"left_processes": 0})
    expect(subprocess.call(["flock", "-n", "lock", "true"]), 0)

# A child that the wrapper was started with, as for `> >(tee file)`, isn't the tool's.
write_policy("exit 0")
line = '(sleep 1; touch spared) & exec "$PROGRAM" run policy'
expect(subprocess.call(line, shell=True, timeout=20), 0)
wait_until(Path("spared").exists)

# SIGTERM comes first, and leaves the tool and its descendants time to clean up.
CLEAN_UP = "trap 'sleep 0.2; echo cleaned up; exit' TERM; sleep 50 & wait"
write_policy(f"({CLEAN_UP}) & {CLEAN_UP}", time_limit_seconds=2)
result = approved("run", "policy")
expect((result.returncode, result.stdout), (124, "cleaned up\n" * 2))

# The requester gets all that the tool printed, and is told of a timeout or of leftovers.
TIDY = "trap 'echo cleaning; exit 0' TERM; echo started; /bin/sleep 8 & wait"
write_policy(TIDY, time_limit_seconds=2)
expect_answer("run", 124, "started\ncleaning\n", "the tool timed out")
write_policy("/bin/sleep 8 & echo done; exit 3")
expect_answer("run", 125, "done\n", "the tool exited with 3, and left processes that were killed")

# A signal to the wrapper stops the tool, and that's logged.
SLEEP = "echo $$ > pid; exec sleep 50"
write_policy(SLEEP)
for number in STOP_SIGNALS:
    wrapper = start("run", "policy")
    tool = take_pid()
    wrapper.send_signal(number)
    expect(wrapper.wait(20), -number)
    expect(records()[-1]["ending"], "interrupted")
    assert is_gone(tool)

# The tool doesn't outlive a wrapper that's killed.
wrapper = start("run", "policy")
tool = take_pid()
assert " is running: " in approved("log", LOG).stdout.splitlines()[-1]
wrapper.kill()
wrapper.wait()
wait_until(lambda: is_gone(tool))
assert " is UNFINISHED: " in approved("log", LOG).stdout.splitlines()[-1]

# Nor do its descendants.
write_policy(ESCAPE + "; wait")
wrapper = start("run", "policy")
descendant = take_pid()
wrapper.kill()
wait_until(lambda: is_gone(descendant))

# A new log can be opened again by the wrapper's user, whatever the caller's umask or the policy's.
for words in [[], ["--refused"]]:
    LOG.unlink()
    write_policy("")
    approved("run", "policy", *words, umask=0o777)
    expect(LOG.stat().st_mode & 0o777, 0o600)

write_policy("mv log rotated", umask="277")
approved("run", "policy")
expect(LOG.stat().st_mode & 0o777, 0o600)


def allow_core_dumps():
    _, most = resource.getrlimit(resource.RLIMIT_CORE)
    resource.setrlimit(resource.RLIMIT_CORE, (most, most))


# The caller can't have the tool's memory written to a file.
write_policy("ulimit -Sc; ulimit -Hc")
expect(approved("run", "policy", preexec_fn=allow_core_dumps).stdout.split(), ["0", "0"])
