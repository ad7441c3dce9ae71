#!/usr/bin/env python3
"""The owner's examples of limits, fixed words, folders, refusals and nulls, under one policy."""
from harness import *

options = [
    {"name": "--output", "aliases": ["-o"], "kind": "path"},
    {"name": "--format", "kind": "text"},
    {"name": "--encrypt", "aliases": ["-e", "--seal"], "kind": "flag"},
]
folders = {"id": "2b", "rule": "folders", "option": "--output", "folders": ["/usr/share"]}
other_clauses = [
    {"id": "3", "rule": "one_of", "option": "--format", "values": ["csv", "json"]},
    {"id": "5", "rule": "allowed", "options": ["--encrypt"]},
]


def case(line, exit_code, output="", error="", command=("/bin/echo",), **fields):
    write_policy(command, options=options, clauses=[folders | fields, *other_clauses])
    expect_answer(line, exit_code, output, error)


script = "ulimit -n; ulimit -s; ulimit -f; echo warning >&2; exit 3"
case("run", 3, "1024\n8192\nunlimited\n", "warning", command=["/bin/sh", "-c", script])

case("check -e", 125, error="--format=json", command=["/bin/echo", "--format=json"])
case("check", 125, error="--sea", command=["/bin/echo", "--sea", "monthly"])
case(
    "run -eo /usr/share/no-such-export.csv",
    0,
    "--formatter=plain format --output=/usr/share/no-such-export.csv --encrypt\n",
    command=["/bin/echo", "--formatter=plain", "format"],
)

case("check -o /usr/share", 126, error="2b", shared=True)
case("check -o /usr/share/", 0, "/bin/echo --output=/usr/share\n", allow_folders=True)
case("check -o /usr/share/no-such-export/", 126, error="bad-path", allow_folders=True)

refusal = "refused by clause 2b: --output isn't an approved path"
case("run -o /usr/share/../no-such-export.csv", 126, error=refusal)

# A null makes a policy invalid, so that neither 364 days nor -e with JSON gets through.
options += [{"name": "--from", "kind": "date"}, {"name": "--to", "kind": "date"}]
year = [{"first": "2026-01-01", "last": "2026-12-31"}]
dates = {"id": "1", "rule": "dates", "from": "--from", "to": "--to", "ranges": year}
other_clauses.append(dates | {"max_days": None})
case("run --from=2026-01-01 --to=2026-12-30", 125, error="max_days")

other_clauses.pop()
other_clauses[1]["when"] = {"option": "--format", "equals": None}
case("check --format=json -e", 125, error="equals")
