#!/usr/bin/env python3
"""An option that's left out gets its default, which is judged as if it had been typed."""
from harness import *

options = {
    "--from": {"aliases": ["-f"], "kind": "date"},
    "--to": {"aliases": ["-t"], "kind": "date", "default": "20261231"},
    "--format": {"kind": "text", "default": "csv"},
    "--limit": {"aliases": ["-n"], "kind": "number", "default": "1000"},
    "--region": {"aliases": ["-r"], "kind": "text", "repeats": True, "default": "eu"},
    "--encrypt": {"aliases": ["-e"], "kind": "flag"},
}
year = [{"first": "2026-01-01", "last": "2026-12-31"}]
clauses = [
    {"id": "1", "rule": "dates", "from": "--from", "to": "--to", "ranges": year},
    {"id": "2", "rule": "one_of", "option": "--format", "values": ["csv", "json"]},
    {"id": "3", "rule": "numbers", "option": "--limit", "min": 1, "max": 100000},
    {"id": "4", "rule": "required", "options": ["--limit"]},
    {"id": "5", "rule": "allowed", "options": ["--region", "--encrypt"]},
]


def write_changed(changed_options, more_clauses=()):
    described = [{"name": name} | fields for name, fields in (options | changed_options).items()]
    write_policy(["/bin/echo"], options=described, clauses=[*clauses, *more_clauses])


# A default fills a gap, and never replaces or joins a typed value, even one that's refused.
write_changed({})
usual = "--from=2026-10-01 --to=2026-12-31 --format=csv --limit=1000"
expect_answer("run -e -f 2026-10-01", 0, f"{usual} --region=eu --encrypt\n")
expect_answer(
    "run -n5 --form json -t 2026-10-31 -f 2026-10-01",
    0,
    "--from=2026-10-01 --to=2026-10-31 --format=json --limit=5 --region=eu\n",
)
expect_answer(
    "check -r us -f 2026-10-01 --reg=uk", 0, f"/bin/echo {usual} --region=us --region=uk\n"
)
expect_answer("run -f 2026-10-01 --format=", 126, error="refused by clause bad-value")
expect_answer("run -f 2026-10-01 -n 0", 126, error="refused by clause 3")

# A policy is invalid if a default is a flag's, can't be read or is a relative path.
write_changed({"--encrypt": options["--encrypt"] | {"default": "true"}})
expect_answer("check -f 2026-10-01", 125, error="--encrypt")

write_changed({"--to": options["--to"] | {"default": "2026-02-30"}})
expect_answer("run -f 2026-01-01 -t 2026-01-31", 125, error="--to")

folders = {"id": "6", "rule": "folders", "option": "--output", "folders": ["/usr/share"]}
write_changed({"--output": {"kind": "path", "default": "exports/latest.csv"}}, [folders])
expect_answer("check -f 2026-10-01", 125, error="--output")

# A default path is judged by where it leads at the time of each request.
latest = HERE / "latest"
write_changed({"--output": {"kind": "path", "default": str(latest)}}, [folders])
latest.symlink_to("/usr/share/no-such-export.csv")
expect_answer(
    "run -f 2026-10-01", 0, f"{usual} --region=eu --output=/usr/share/no-such-export.csv\n"
)
latest.unlink()
latest.symlink_to("/etc/passwd")
expect_answer("run -f 2026-10-01", 126, error="refused by clause 6: --output isn't an approved path\n")

# This is near the kernel's limit on arguments.
write_changed({})
expect_answer("run -f 2026-10-01" + " -rus" * 80_000, 0, usual + " --region=us" * 80_000 + "\n")
