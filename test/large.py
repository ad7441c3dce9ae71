#!/usr/bin/env python3
"""A request near the kernel's limit on arguments, many runs at once, and a long log."""
import itertools
import resource
from harness import *


def quick_check(words):
    """Fails if it takes over 3 seconds of CPU time. A tenth of a second is usual."""
    limit = lambda: resource.setrlimit(resource.RLIMIT_CPU, (3, 3))
    result = approved("check", "policy", *words, preexec_fn=limit)
    assert result.returncode >= 0, f"too slow: {words[-2:]} under {Path('policy').read_text()}"
    return result


day = {"name": "DAY", "kind": "date", "repeats": True}
ranges = [{"first": "2026-01-01", "last": "2026-12-31"}]
clause = {"id": "1", "rule": "dates", "from": "DAY", "to": "DAY", "ranges": ranges}
write_policy(ECHO, options=[day], clauses=[clause])
days = [f"2026-03-{10 + n % 20}" for n in range(90_000)]
expect(executed(*days), ["--", *days])
shown = approved("log", LOG)
expect((shown.returncode, shown.stdout.split()[-len(days):]), (0, days))

# A clause whose condition isn't met doesn't make a long request slow.
everything = {"name": "--all", "kind": "flag"}
account = {"name": "ACCOUNT", "kind": "number", "repeats": True}
numbers = {"id": "2", "rule": "numbers", "option": "ACCOUNT", "min": 1, "max": 1_000_000}
more_numbers = numbers | {"id": "1", "when": {"option": "--all"}, "max": 10_000_000}
write_policy(["/bin/echo"], options=[everything, account], clauses=[more_numbers, numbers])
accounts = [str(n) for n in range(1, 100_001)]
expect(quick_check(accounts).stdout.split(), ["/bin/echo", "--", *accounts])

# No rule makes a long request slow, whether its condition is met by the last argument or by none.
period = {"from": "-x", "to": "-x"}
rules = [
    ("flag", "", {"rule": "allowed", "options": ["-x"]}),
    ("text", "a", {"rule": "one_of", "option": "-x", "values": ["a"]}),
    ("number", "7", {"rule": "numbers", "option": "-x", "min": 1, "max": 9}),
    ("date", "20260301", {"rule": "dates", "ranges": ranges} | period),
    ("path", "/dev/x", {"rule": "folders", "option": "-x", "folders": ["/dev"], "shared": True}),
]
for (kind, value, rule), is_met in itertools.product(rules, [False, True]):
    options = [{"name": "-x", "kind": kind, "repeats": True}, {"name": "-m", "kind": "text"}]
    conditional = [
        rule,
        {"rule": "required", "options": ["-x", "-m"]},
        {"rule": "allowance", "within_hours": 1, "max_runs": 1}
        | ({"max_days": 1} | period if kind == "date" else {}),
    ]
    clauses = [each | {"when": {"option": "-m", "equals": "on"}} for each in conditional]
    clauses.append({"rule": "one_of", "option": "-m", "values": ["on", "off"]})
    clauses.append({"when": {"option": "-m", "equals": "off"}, "rule": "forbidden", "options": []})
    clauses.append(rule | {"when": {"option": "-m"}})
    clauses = [each | {"id": str(n)} for n, each in enumerate(clauses)]
    write_policy("", options=options, clauses=clauses)
    words = [f"-x{value}"] * 90_000 + ["-mon" if is_met else "-moff"]
    expect(quick_check(words).returncode, 0)
    if kind == "flag":
        expect(quick_check(["-" + "x" * 100_000] * 5 + words[-1:]).returncode, 0)

# Nor does a long value in the policy that's full of slashes.
write_policy("/a" * 60_000, environment={"DATA": "/a" * 60_000})
expect(quick_check([]).returncode, 0)

LOG.unlink()
write_policy("exit 0")
for wrapper in [start("run", "policy") for _ in range(50)]:
    expect(wrapper.wait(60), 0)
shown = approved("log", LOG)
expect((shown.returncode, shown.stdout.count(" exited with 0 ")), (0, 50))

launch, ending = records()[0], records()[-1]
with open(LOG, "w") as log:
    for n in range(100_000):
        for record in [launch, ending] if n % 2 else [launch]:
            print(json.dumps(record | {"id": f"{n:015x}"}), file=log)
shown = approved("log", LOG)
expect((shown.returncode, shown.stdout.count("\n")), (1, 100_000))
expect(shown.stdout.count("UNFINISHED"), 50_000)
