#!/usr/bin/env python3
"""A tool that the system refuses to start is logged as that, and uses no allowance."""
import shutil
import signal
from harness import *

TOOL = shutil.copy("/bin/echo", HERE / "tool")
allowance = {"id": "8", "rule": "allowance", "within_hours": 24, "max_runs": 1}
write_policy([str(TOOL), "exported"], clauses=[allowance])

# A tool whose file is open for writing fails to start, which leaves the allowance's one run.
with open(TOOL, "a"):
    expect([approved("run", "policy").returncode for _ in range(3)], [127] * 3)
expect(approved("run", "policy").stdout, "exported\n")
expect(approved("run", "policy").returncode, 126)
shown = approved("log", LOG)
expect((shown.returncode, shown.stdout.count("failed to start")), (0, 3))

if not shutil.which("strace"):
    Path(os.environ["SKIP_FILE"]).write_text("the rest needs strace to make system calls fail")
    raise SystemExit


def start_traced(*options):
    LOG.write_text("")
    line = ["strace", "--follow-forks", "--output=trace", *options, PROGRAM, "run", "policy"]
    return subprocess.Popen(line, stdout=subprocess.PIPE, stderr=subprocess.DEVNULL)


def outcome(run):
    """What a run printed, its exit code, how many records it left, and whether it counts."""
    output, _ = run.communicate(timeout=60)

    # As a shell shows it. A traced wrapper that raises a signal may exit with that code instead.
    exit_code = 128 - run.returncode if run.returncode < 0 else run.returncode
    return output, exit_code, len(records()), approved("usage", "policy").stdout != ""


def failing_exec(how):
    return start_traced(f"--trace-path={TOOL}", f"--inject=execve:{how}")


REFUSED = (b"", 127, 2, False)

# These are the errors of execve(2) that valid arguments can get, and that of a stale NFS file.
errors = "E2BIG EACCES EAGAIN EINVAL EIO EISDIR ELIBBAD ELOOP EMFILE ENAMETOOLONG ENFILE ENOENT"
errors += " ENOEXEC ENOMEM ENOTDIR EPERM ESTALE ETXTBSY"
counted = [error for error in errors.split() if outcome(failing_exec(f"error={error}")) != REFUSED]
expect(counted, [])

# Whichever new process is refused, nothing counts. If it's a helper, nothing is logged either.
for error in ["EAGAIN", "ENOMEM"]:
    refusing = lambda n: outcome(start_traced(f"--inject=vfork:error={error}:when={n}+"))
    outcomes = {refusing(n) for n in range(1, 9)}
    expect(outcomes, {(b"", 125, 0, False), REFUSED, (b"exported\n", 0, 2, True)})


def wait_for_start(run):
    """Returns the wrapper and its helper that's starting the tool, once the tool has a process."""
    wait_until(lambda: LOG.read_text().endswith("\n"))
    [wrapper] = children_of(run.pid)
    wait_until(lambda: any(map(children_of, children_of(wrapper))))
    return wrapper, next(filter(children_of, children_of(wrapper)))


# A signal that comes during the start doesn't hide the system's answer.
run = failing_exec("error=ETXTBSY:delay_enter=2s")
wrapper, _ = wait_for_start(run)
os.kill(wrapper, signal.SIGTERM)
expect(outcome(run), (b"", 143, 2, False))

# If the process that starts the tool is killed meanwhile, nobody knows whether the tool ran.
run = failing_exec("delay_enter=2s")
_, starter = wait_for_start(run)
os.kill(starter, signal.SIGKILL)
expect(outcome(run)[1:], (125, 1, True))
