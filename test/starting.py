#!/usr/bin/env python3
"""A tool that the system refuses to start is logged as that, and uses no allowance."""
import shutil
from harness import *

TOOL = shutil.copy("/bin/echo", HERE / "tool")
allowance = {"id": "8", "rule": "allowance", "within_hours": 24, "max_runs": 1}
write_policy("", command=[str(TOOL), "exported"], clauses=[allowance])

# The owner's example, in which the tool's file is open for writing.
with open(TOOL, "a"):
    expect([approved("run", "policy").returncode for _ in range(3)], [127] * 3)
expect(approved("run", "policy").stdout, "exported\n")
expect(approved("run", "policy").returncode, 126)
shown = approved("log", LOG)
expect((shown.returncode, shown.stdout.count("failed to start")), (0, 3))
