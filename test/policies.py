#!/usr/bin/env python3
"""A policy is invalid if a fixed word or a null could get something past its clauses."""
from export_policy import *
from harness import *

# A fixed word can't spell a described option, even as an abbreviated alias.
write_export_policy(["/bin/echo", "--format=json"])
expect_answer("check -e", 125, error="--format=json")
write_export_policy(["/bin/echo", "--sea", "monthly"])
expect_answer("check", 125, error="--sea")

# One that only resembles an option is passed on.
write_export_policy(["/bin/echo", "--formatter=plain", "format"])
expect_answer(
    "run -eo /usr/share/no-such-export.csv",
    0,
    "--formatter=plain format --output=/usr/share/no-such-export.csv --encrypt\n",
)

# A null doesn't turn a limit off, which would let these 364 days through.
period = [{"name": "--from", "kind": "date"}, {"name": "--to", "kind": "date"}]
year = [{"first": "2026-01-01", "last": "2026-12-31"}]
dates = {"id": "1", "rule": "dates", "from": "--from", "to": "--to", "ranges": year}
write_export_policy(options=OPTIONS + period, clauses=[*CLAUSES, dates | {"max_days": None}])
expect_answer("run --from=2026-01-01 --to=2026-12-30", 125, error="max_days")

# Nor does it widen a condition, which would approve -e with JSON.
condition = {"when": {"option": "--format", "equals": None}}
write_export_policy(options=OPTIONS + period, clauses=[FOLDERS, FORMATS, ENCRYPTION | condition])
expect_answer("check --format=json -e", 125, error="equals")
