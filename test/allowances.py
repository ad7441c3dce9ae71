#!/usr/bin/env python3
"""No run goes over an allowance, even if it's split up, races, is killed or has low limits."""
import datetime
import resource
from harness import *

options = [
    {"name": "--from", "aliases": ["-f", "--since"], "kind": "date"},
    {"name": "--to", "aliases": ["-t"], "kind": "date"},
    {"name": "--customer-names", "aliases": ["-c"], "kind": "flag"},
]
period = {"from": "--from", "to": "--to"}
year = [{"first": "2026-01-01", "last": "2026-12-31"}]
dates = {"id": "1", "rule": "dates", "max_days": 92, "ranges": year} | period
allowed = {"id": "5", "rule": "allowed", "options": ["--customer-names"]}
daily = {"rule": "allowance", "within_hours": 24}
names = {"id": "8", "when": {"option": "--customer-names"}, "max_days": 100} | daily | period
runs = {"id": "9", "max_runs": 3} | daily

# Runs and days add up, a day counts once, and the other clauses are judged first.
write_policy(["/bin/echo"], options=options, clauses=[names, dates, allowed, runs])
printed = "--from=2026-{} --to=2026-{} --customer-names\n".format
refused = "refused by clause {} within 24 hours".format
expect_answer("run -c -f 2026-01-01 -t 2026-03-31", 0, printed("01-01", "03-31"))
expect_answer("run -c -f 2026-04-01 -t 2026-06-30", 126, error=refused("8: 181 of 100 days"))
expect_answer("run --cust -t2026-04-10 --sin 20260301", 0, printed("03-01", "04-10"))
expect_answer("check -c -f 2026-04-11 -t 2026-04-11", 126, error=refused("8: 101 of 100 days"))
expect_answer("run -f 2026-07-01 -t 2026-09-30", 0, "--from=2026-07-01 --to=2026-09-30\n")
expect_answer("run -c -f 2026-01-01 -t 2026-01-31", 126, error=refused("9: 4 of 3 runs"))
expect_answer("run -c -f 2026-01-01 -t 2026-12-31", 126, error="refused by clause 1:")

# Those launches still count after the clause is edited.
team = names | {"max_days": 120, "max_runs": 5, "per": "everyone"}
write_policy(["/bin/echo"], options=options, clauses=[dates, allowed, team])
expect_answer("usage", 0, "8 everyone: 2 of 5 runs, 100 of 120 days\n")

# Rotating the log clears the allowances. Of many runs at once, just as many start as fit, and the
# others are refused while those are still running.
LOG.rename("rotated")
write_policy("echo >> started; while [ ! -e go ]; do sleep 0.05; done", clauses=[runs])
wrappers = [start("run", "policy") for _ in range(30)]
try:
    wait_until(lambda: [wrapper.poll() for wrapper in wrappers].count(126) == 27)
finally:
    Path("go").touch()
expect(sorted(wrapper.wait(20) for wrapper in wrappers), [0] * 3 + [126] * 27)
expect(Path("started").read_text(), "\n" * 3)

# Whenever a wrapper is killed, a tool that started has been counted.
LOG.unlink()
Path("started").write_text("")
write_policy("echo >> started", clauses=[runs | {"max_runs": 20}])
for n in range(60):
    wrapper = start("run", "policy")
    time.sleep(n % 30 / 2000)
    wrapper.kill()
    wrapper.wait()
while (exit_code := approved("run", "policy").returncode) == 0:
    pass
expect(exit_code, 126)
assert len(Path("started").read_text()) <= 20
expect_answer("usage", 0, f"9 user {os.environ.get('SUDO_UID', os.getuid())}: 20 of 20 runs\n")


def lower_limits():
    for limit, soft in [(resource.RLIMIT_FSIZE, 1), (resource.RLIMIT_DATA, 100 << 20)]:
        resource.setrlimit(limit, (soft, resource.getrlimit(limit)[1]))


# A million launches that all count, even for a requester with low soft limits.
LOG.unlink()
plenty = [dates, allowed, names | {"max_days": 301}, runs | {"max_runs": 1_000_001}]
write_policy(["/bin/true"], options=options, clauses=plenty)
request = "policy -c -f 2026-12-31 -t 2026-12-31".split()
expect(approved("run", *request).returncode, 0)
launch = records()[0]
line = json.dumps(launch).replace("%", "%%").replace(launch["id"], "%015x") + "\n"
days = [datetime.date(2026, 1, 1) + datetime.timedelta(n) for n in range(300)]
lines = [line.replace("2026-12-31", str(day)) for day in days]
with open(LOG, "w") as log:
    log.writelines(lines[n * 7 % 300] % n for n in range(1_000_000))

expect(approved("run", *request, preexec_fn=lower_limits).returncode, 0)
result = approved("run", *request, preexec_fn=lower_limits)
expect(result.stderr, f"approved: {refused('9: 1000002 of 1000001 runs')}\n")
expect(approved("check", *request).stderr, result.stderr)
shown = [line.partition(": ")[2] for line in approved("usage", "policy").stdout.splitlines()]
expect(shown, ["301 of 301 days", "1000001 of 1000001 runs"])
LOG.unlink()
