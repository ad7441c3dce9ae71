"""What the scripts here share. Each runs the built program in an empty folder of its own."""
import json
import os
import shlex
import signal
import subprocess
import time
from pathlib import Path

PROGRAM = os.environ["PROGRAM"]
HERE = Path.cwd().resolve()
LOG = HERE / "log"
STOP_SIGNALS = [signal.SIGTERM, signal.SIGINT, signal.SIGHUP, signal.SIGQUIT]

# A background job ignores some of these, and the wrappers that we start would inherit that.
for _number in STOP_SIGNALS:
    if signal.getsignal(_number) == signal.SIG_IGN:
        signal.signal(_number, signal.SIG_DFL)


def write_policy(tool, **fields):
    """Writes a policy for a tool, which is a shell script or the list of a command's words."""
    policy = {
        "command": ["/bin/sh", "-c", tool, "tool"] if isinstance(tool, str) else tool,
        "working_folder": str(HERE),
        "environment": {"PATH": "/usr/bin:/bin"},
        "time_limit_seconds": 60,
        "log": str(LOG),
        "options": [],
        "clauses": [],
    }
    Path("policy").write_text(json.dumps(policy | fields))


def approved(*words, **options):
    return subprocess.run([PROGRAM, *words], capture_output=True, text=True, timeout=60, **options)


def start(*words, stderr=subprocess.DEVNULL, **options):
    """Starts the program, with Popen's options. By default its errors are dropped."""
    return subprocess.Popen([PROGRAM, *words], stderr=stderr, **options)


def records():
    return [json.loads(line) for line in LOG.read_bytes().splitlines()]


def expect(actual, expected):
    assert actual == expected, f"expected {expected!r:.500}, but got {actual!r:.500}"


def expect_answer(line, exit_code, output="", error=""):
    """Tries a line such as "run -n5" under the policy. `error` is a part of what it should say."""
    action, *words = shlex.split(line)
    result = approved(action, "policy", *words)
    expect((result.returncode, result.stdout, line), (exit_code, output, line))
    assert error in result.stderr, result.stderr


def wait_until(condition):
    deadline = time.monotonic() + 20
    while not condition():
        assert time.monotonic() < deadline, "waited too long"
        time.sleep(0.01)


def take_pid():
    """Waits for the tool to write a process id to the file pid."""
    file = Path("pid")
    wait_until(lambda: file.exists() and file.read_text().endswith("\n"))
    pid = int(file.read_text())
    file.unlink()
    return pid


def children_of(pid):
    lists = Path(f"/proc/{pid}/task").glob("*/children")
    return [int(child) for children in lists for child in children.read_text().split()]


def is_gone(pid):
    return not Path(f"/proc/{pid}").exists()


def has_exited(pid):
    """Whether its parent can see that. Its cmdline is empty a little sooner."""
    try:
        return Path(f"/proc/{pid}/stat").read_text().rpartition(")")[2].split()[0] in "ZX"
    except OSError:
        return True


# A tool that prints the arguments that it was given.
ECHO = r'for word; do printf "%s\0" "$word"; done'


def executed(*words):
    """Returns the arguments that ECHO got for a request, or None if it was refused."""
    LOG.unlink(missing_ok=True)
    result = approved("run", "policy", *words)
    if result.returncode == 126:
        expect((result.stdout, [record["event"] for record in records()]), ("", ["refusal"]))
        return None

    expect(result.returncode, 0)
    arguments = result.stdout.split("\0")[:-1]
    expect(records()[0]["command"], ["/bin/sh", "-c", ECHO, "tool"] + arguments)
    return arguments
