#!/usr/bin/env python3
"""An export can't steer a later run, since a policy can't approve a folder that runs depend on."""
import shutil
from harness import *

OUT = HERE / "out"
OUT.mkdir()
output = {"name": "--output", "aliases": ["-o"], "kind": "path"}
clause = {"id": "2b", "rule": "folders", "option": "--output", "shared": True}


def write_approving(folder, **fields):
    clauses = [clause | {"folders": [str(folder)]}]
    write_policy("", **{"command": ["/bin/echo"]} | fields, options=[output], clauses=clauses)


def expect_invalid(result, name):
    expect((result.returncode, result.stdout, LOG.exists()), (125, "", False))
    assert "invalid policy: clause 2b " in result.stderr and name in result.stderr, result.stderr


# The owner's examples.
EXPORT = "/usr/share/no-such-export.csv"
for name, value in [
    ("HOME", "/usr/share"),
    ("PATH", "/usr/bin:/proc/self/root/usr/share/no-such-tools:/bin"),
]:
    write_approving("/usr/share", environment={"TZ": "UTC", name: value})
    for words in [["run", "policy", "-o", EXPORT], ["check", "policy"], ["usage", "policy"]]:
        expect_invalid(approved(*words), name)

harmless = {"TZ": "UTC", "HOME": "/usr", "PATH": "/usr/bin:/usr/shared:/no/such/folder", "EMPTY": ""}
write_approving("/usr/share", environment=harmless, working_folder="/usr/share")
result = approved("run", "policy", "-o", EXPORT)
expect((result.returncode, result.stdout), (0, f"--output={EXPORT}\n"))
LOG.unlink()

# The wrapper's own file counts, by whatever name it was started.
wrapper = shutil.copy(PROGRAM, OUT / "approved")
os.symlink(wrapper, "shortcut")
write_approving(OUT)
for name in [wrapper, "./shortcut"]:
    line = ["innocent", "run", "policy"]
    result = subprocess.run(line, executable=name, capture_output=True, text=True, timeout=60)
    expect_invalid(result, str(wrapper))
expect(approved("check", "policy").returncode, 0)
