{
  "command": ["/opt/bank/export"],
  "environment": {"PATH": "/usr/bin:/bin", "TZ": "UTC"},
  "time_limit_seconds": 600,
  "log": "/var/log/approved/export.jsonl",
  "options": [
    {"name": "--from", "aliases": ["-f", "--since"], "kind": "date"},
    {"name": "--to", "aliases": ["-t"], "kind": "date"},
    {"name": "--output", "aliases": ["-o"], "kind": "path"},
    {"name": "--format", "kind": "text"},
    {"name": "--limit", "aliases": ["-n"], "kind": "number"},
    {"name": "--customer-names", "aliases": ["-c"], "kind": "flag"},
    {"name": "--encrypt", "aliases": ["-e"], "kind": "flag"},
    {"name": "--run-hook", "kind": "text"}
  ],
  "clauses": [
    {"id": "1", "rule": "dates", "from": "--from", "to": "--to", "max_days": 92,
     "ranges": [{"first": "2026-01-01", "last": "2026-12-31"}]},
    {"id": "2a", "rule": "required", "options": ["--output"]},
    {"id": "2b", "rule": "folders", "option": "--output", "folders": ["/srv/exports"]},
    {"id": "3", "rule": "one_of", "option": "--format", "values": ["csv", "json"]},
    {"id": "4", "rule": "numbers", "option": "--limit", "min": 1, "max": 100000},
    {"id": "5", "rule": "allowed", "options": ["--customer-names", "--encrypt"]},
    {"id": "6", "when": {"option": "--customer-names"},
     "rule": "required", "options": ["--encrypt"]},
    {"id": "7", "when": {"option": "--format", "equals": "json"},
     "rule": "forbidden", "options": ["--customer-names"]},
    {"id": "8", "when": {"option": "--customer-names"}, "rule": "allowance",
     "within_hours": 24, "max_runs": 3, "max_days": 100, "from": "--from", "to": "--to"}
  ]
}
