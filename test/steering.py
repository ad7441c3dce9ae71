#!/usr/bin/env python3
"""An export can't steer a later run, since a policy can't approve a folder that runs depend on."""
import itertools
import shutil
from harness import *

OUT = HERE / "out"
OUT.mkdir()
output = {"name": "--output", "aliases": ["-o"], "kind": "path"}
clause = {"id": "2b", "rule": "folders", "option": "--output", "shared": True}


def write_approving(folder, command=("/bin/echo",), **fields):
    clauses = [clause | {"folders": [str(folder)]}]
    write_policy(command, options=[output], clauses=clauses, **fields)


def expect_invalid(result, name):
    expect((result.returncode, result.stdout, LOG.exists()), (125, "", False))
    assert "invalid policy: clause 2b " in result.stderr and name in result.stderr, result.stderr


# No variable may lead into an approved folder, whichever command reads the policy.
EXPORT = "/usr/share/no-such-export.csv"
for name, value in [
    ("HOME", "/usr/share"),
    ("PATH", "/usr/bin:/proc/self/root/usr/share/no-such-tools:/bin"),
]:
    write_approving("/usr/share", environment={"TZ": "UTC", name: value})
    for words in [["run", "policy", "-o", EXPORT], ["check", "policy"], ["usage", "policy"]]:
        expect_invalid(approved(*words), name)

# One that's above or beside it is fine, and so is working in it.
harmless = {"TZ": "UTC", "HOME": "/usr", "PATH": "/usr/bin:/usr/shared:/no/such/folder", "EMPTY": ""}
write_approving("/usr/share", environment=harmless, working_folder="/usr/share")
result = approved("run", "policy", "-o", EXPORT)
expect((result.returncode, result.stdout), (0, f"--output={EXPORT}\n"))
LOG.unlink()

# A path counts as inside even if it comes out again by "..".
write_approving("/usr/share", environment={"PATH": "/usr/share/../bin"})
reason = "clause 2b approves a folder that the variable PATH leads into"
expect_answer(f"check -o {EXPORT}", 125, error=reason)

# A file's name may follow any letter of a fixed cluster, and starts from the working folder.
write_approving("/usr/share", ["/bin/echo", "-vkshare/no-such.conf"], working_folder="/usr")
reason = "clause 2b approves the folder of /usr/share/no-such.conf"
expect_answer(f"run -o {EXPORT}", 125, error=reason)

# The wrapper's own file counts, by whatever name it was started.
wrapper = shutil.copy(PROGRAM, OUT / "approved")
os.symlink(wrapper, "shortcut")
write_approving(OUT)
for name in [wrapper, "./shortcut"]:
    line = ["innocent", "run", "policy"]
    result = subprocess.run(line, executable=name, capture_output=True, text=True, timeout=60)
    expect_invalid(result, str(wrapper))
expect(approved("check", "policy").returncode, 0)

# Wherever a policy gives a path, it's invalid just if the system's way there enters the folder.
for folder in ["out/deep", "outside"]:
    os.mkdir(folder)
links = {
    "in": "out/deep",
    "bait": f"{OUT}/new/newer",
    "out/up": "../outside",
    "detour": "out/up",
    "away": "outside/",
    "loop": "loop",
    os.fsdecode(b"\xff"): "out",
    "odd": os.fsdecode(b"\xff"),
}
for link, target in links.items():
    os.symlink(target, link)


def enters_approved_folder(path):
    for step in itertools.accumulate(path.split("/"), lambda way, name: f"{way}/{name}"):
        folder, name = os.path.split(step)
        if Path(os.path.realpath(folder), name) == HERE / "detour":
            return True  # It comes out again, so realpath doesn't show it.
        if Path(os.path.realpath(step or "/")).is_relative_to(OUT):
            return True
    return False


def places_for(path):
    """Each place in a policy for a path, with what a message about it has to name."""
    yield {"environment": {"TMPDIR": path}}, "TMPDIR"
    yield {"environment": {"A": "out", "ANY": f"/bin::out:{path}:"}}, "ANY"
    yield {"command": ["/bin/echo", f"--config={path}"]}, path
    yield {"log": path}, path


starts = [str(HERE), f"//proc/self/root/..{HERE}/.", f"{HERE}/new/..", f"{HERE}/away/.."]
names = ["out", "outside", "in", "bait", "out/up", "detour", "away", "odd", "policy", "new", ".."]
paths = ["/".join(parts) for parts in itertools.product(starts, names, ["", "..", "new/newer/x"])]
missed = []
oddities = [f"{HERE}/loop/x", f"{HERE}/{'x' * 300}/x", "/dev/stdout", "/dev/null/x"]
for path in paths + oddities:
    for fields, name in places_for(path):
        write_approving(OUT, **fields)
        result = approved("check", "policy")
        if not enters_approved_folder(path):
            expect((fields, result.returncode), (fields, 0))
        elif result.returncode == 0:
            missed.append(fields)
        else:
            expect_invalid(result, name)
assert not missed, f"{len(missed)} policies were accepted, such as {missed[-1]}"

# For the tool, /proc/self/cwd is the policy's working folder, wherever the requester is.
for fields, name in places_for("/proc/self/cwd/new"):
    if "log" not in fields:
        write_approving(OUT, **fields, working_folder=str(OUT))
        expect_invalid(approved("check", "policy"), name)
