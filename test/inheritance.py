#!/usr/bin/env python3
"""The requester's resource limits and ignored signals don't reach the tool."""
import resource
from harness import *

UNLIMITED = resource.RLIM_INFINITY


def run_after(prepare, *words):
    """Runs a request from a process that has first called `prepare`."""
    LOG.write_text("")
    return approved("run", "policy", *words, preexec_fn=prepare)


def limiting(kind, soft, hard=UNLIMITED):
    return lambda: resource.setrlimit(kind, (soft, hard))


# A limit on file size cuts short neither the export nor the log.
write_policy("head -c 100000 /dev/zero > export; exit 0")
for size in [8192, 100, 0]:
    limit = limiting(resource.RLIMIT_FSIZE, size)
    expect(run_after(limit).returncode, 0)
    expect((Path("export").stat().st_size, records()[1]["ending"]), (100_000, {"exited": 0}))
    expect((run_after(limit, "--refused").returncode, records()[0]["event"]), (126, "refusal"))
