#!/usr/bin/env python3
"""The requester's resource limits and ignored signals don't reach the tool."""
import os
import resource
import signal
import sys
from export_policy import write_export_policy
from harness import *

UNLIMITED = resource.RLIM_INFINITY


def run_after(prepare, *words):
    """Runs a request from a process that has first called `prepare`."""
    LOG.write_text("")
    return approved("run", "policy", *words, preexec_fn=prepare)


def limiting(kind, soft, hard=UNLIMITED):
    return lambda: resource.setrlimit(kind, (soft, hard))


# The tool starts with the standard limits, and its streams and exit code reach the requester.
write_export_policy(["/bin/sh", "-c", "ulimit -n; ulimit -s; ulimit -f; echo warning >&2; exit 3"])
expect_answer("run", 3, "1024\n8192\nunlimited\n", "warning")

# A limit on file size cuts short neither the export nor the log.
write_policy("head -c 100000 /dev/zero > export; exit 0")
for size in [8192, 100, 0]:
    limit = limiting(resource.RLIMIT_FSIZE, size)
    expect(run_after(limit).returncode, 0)
    expect((Path("export").stat().st_size, records()[1]["ending"]), (100_000, {"exited": 0}))
    expect((run_after(limit, "--refused").returncode, records()[0]["event"]), (126, "refusal"))


def expect_nothing_ran(result, cause):
    expect((cause, result.returncode, result.stdout, records()), (cause, 125, "", []))
    assert cause in result.stderr, result.stderr


def can_raise_hard_limits():
    line = "ulimit -f 8; ulimit -f unlimited"
    return subprocess.call(line, shell=True, stderr=subprocess.DEVNULL) == 0


# Whichever limit the requester sets, the tool gets the standard one, or else doesn't run.
for kind, name, standard, lower, higher in [
    (resource.RLIMIT_FSIZE, "file size", UNLIMITED, 1 << 20, None),
    (resource.RLIMIT_CPU, "CPU time", UNLIMITED, 100, None),
    (resource.RLIMIT_DATA, "data", UNLIMITED, 1 << 60, None),
    (resource.RLIMIT_NOFILE, "open files", 1024, 1023, 2000),
    (resource.RLIMIT_STACK, "stack", 8 << 20, 1 << 20, 16 << 20),
]:
    show = f"import resource; print(resource.getrlimit({kind})[0])"
    write_policy([sys.executable, "-c", show])
    most = higher or UNLIMITED
    for soft, hard in [(lower, most), (lower, standard), (most, most), (lower, lower)]:
        result = run_after(limiting(kind, soft, hard))
        if hard == lower and not can_raise_hard_limits():
            expect_nothing_ran(result, name)
        else:
            expect((name, result.returncode, result.stdout), (name, 0, f"{standard}\n"))
        expect(run_after(limiting(kind, soft, hard), "--refused").returncode, 126)


def ignoring(number):
    def prepare():
        signal.signal(number, signal.SIG_IGN)
        signal.pthread_sigmask(signal.SIG_BLOCK, [number])

    return prepare


# Whichever signal the requester ignores and blocks, the tool does neither, or else doesn't run.
# It does run with those that nohup, shells and interpreters ignore.
USUAL = "HUP INT QUIT PIPE CHLD TSTP TTIN TTOU XFSZ".split()
ALL_BITS = sum(1 << (number - 1) for number in signal.valid_signals())
write_policy(["/bin/grep", "-E", "^Sig(Ign|Blk)", "/proc/self/status"])
for number in signal.valid_signals() - {signal.SIGKILL, signal.SIGSTOP}:
    name = f"RT{number - signal.SIGRTMIN}" if number >= signal.SIGRTMIN else number.name[3:]
    result = run_after(ignoring(number))
    if name in USUAL:
        masks = [int(mask, 16) & ALL_BITS for mask in result.stdout.split()[1::2]]
        expect((name, result.returncode, masks), (name, 0, [0, 0]))
    else:
        expect_nothing_ran(result, f"SIG{name} ")

# nohup and a background job work, even from system(3), which ignores the C library's own signals.
write_policy("exit 7")
expect(os.system('nohup "$PROGRAM" run policy >/dev/null 2>&1 & wait $!') >> 8, 7)
