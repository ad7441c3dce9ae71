#!/usr/bin/env python3
"""A request near the kernel's limit on arguments, many runs at once, and a long log."""
from harness import *

day = {"name": "DAY", "kind": "date", "repeats": True}
ranges = [{"first": "2026-01-01", "last": "2026-12-31"}]
clause = {"id": "1", "rule": "dates", "from": "DAY", "to": "DAY", "ranges": ranges}
write_policy(ECHO, options=[day], clauses=[clause])
days = [f"2026-03-{10 + n % 20}" for n in range(90_000)]
expect(executed(*days), ["--", *days])
shown = approved("log", LOG)
expect((shown.returncode, shown.stdout.split()[-len(days):]), (0, days))

LOG.unlink()
write_policy("exit 0")
for wrapper in [start("run", "policy") for _ in range(50)]:
    expect(wrapper.wait(60), 0)
shown = approved("log", LOG)
expect((shown.returncode, shown.stdout.count(" exited with 0 ")), (0, 50))

launch, ending = records()[0], records()[-1]
with open(LOG, "w") as log:
    for n in range(100_000):
        for record in [launch, ending] if n % 2 else [launch]:
            print(json.dumps(record | {"id": f"{n:015x}"}), file=log)
shown = approved("log", LOG)
expect((shown.returncode, shown.stdout.count("\n")), (1, 100_000))
expect(shown.stdout.count("UNFINISHED"), 50_000)
