"""A policy for exports to /usr/share, which several scripts vary."""
from harness import write_policy

OPTIONS = [
    {"name": "--output", "aliases": ["-o"], "kind": "path"},
    {"name": "--format", "kind": "text"},
    {"name": "--encrypt", "aliases": ["-e", "--seal"], "kind": "flag"},
]
FOLDERS = {"id": "2b", "rule": "folders", "option": "--output", "folders": ["/usr/share"]}
FORMATS = {"id": "3", "rule": "one_of", "option": "--format", "values": ["csv", "json"]}
ENCRYPTION = {"id": "5", "rule": "allowed", "options": ["--encrypt"]}
CLAUSES = [FOLDERS, FORMATS, ENCRYPTION]


def write_export_policy(command=("/bin/echo",), options=OPTIONS, clauses=CLAUSES):
    write_policy(command, options=options, clauses=clauses)
