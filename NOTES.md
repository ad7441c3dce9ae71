# Notes

README.md lists the [known faults and limits](README.md#known-faults-and-limits), which are the exceptions
to these rules.

## Rules that must always hold
1. Nothing runs unless the reviewers approved every argument, and no clause is broken. An allowance
   never permits what the policy would refuse without it.
2. However I spell a request, I get the same decision and the same command.
3. An unknown option or an ambiguous abbreviation is refused, and never guessed at.
4. A path that leads outside the approved folders is refused, and a refused `run` never tells me where a
   path leads.
5. What runs is exactly what was written to the log beforehand. If it can't be logged, it doesn't run.
6. The log shows every launch with its own ending, or else marks it unfinished.
7. The tool gets the policy's environment and not mine, and is stopped at the time limit.
8. My streams, my ignored signals and my limits on file size, CPU time, data, address space, open files
   and stack can't feed the tool, or cut it short unnoticed.
9. Signaling the helpers along with the wrapper never shortens the tool's 2 seconds to clean up. It's a
   known fault that a second Ctrl-C does.
10. A policy runs nothing if it has a `null`, if a fixed word spells a described option, or if its
    environment has an absolute path into an approved folder.
11. No launch takes anyone over an allowance, however requests are spelled, split up, run at the same
    time or killed.
12. I'm never refused for launches that don't count against me, such as one whose tool the system refused
    to start.
13. A value that I type is never replaced by a default, or joined by one.
14. I'm never told that an option with a default is required.

## Other rules
These are the rules that neither SPEC.md nor README.md gives.

### Requests
- A refusal that no written clause causes names a standing one: `unknown-option`, `ambiguous-option`,
  `extra-operand`, `bad-value`, `bad-path`, `conflicting-values` or `not-approved`.
- A mistake in reading a request is reported first, then the first broken clause, then `not-approved`,
  and then the first broken allowance. An allowance reports a missing date before a total, and runs
  before days.
- The tool gets `--name=value` or `-xvalue` for each option, in the order of the description, and then
  `--` and the operands, if there are any. An option either always takes a value or never does.
- An option that `repeats` keeps its values in order. Any other counts once if it's repeated with the
  same value, and is refused if the values differ. Two spellings of one path are the same value.
- A date is 2026-03-31 or 20260331, and a number is a whole one in decimal. A value is refused if it's
  empty or isn't UTF-8, and so is `-` for a path.
- Ranges include their ends. All the dates that one `dates` clause judges have to be in the same range.
- A refusal doesn't say that a value was a default.

### Paths and fixed words
- A relative path starts from the requester's folder. Only its last name may be missing. A link to
  nothing is judged by its target, and a file with a second hard link is refused.
- If a path's default can't be resolved, the request is refused as `bad-path`, and the policy is still valid.
- If a path is a folder, what's inside it isn't examined.
- An approved folder's own path is refused unless there's a folder there, even with `allow_folders`.
- Any operand or option's value in `command` counts as a file's name, starting from `working_folder`. So
  a command with a relative one can't work in an approved folder. Paths within a script aren't seen.
- A path in a policy leads into an approved folder even if its way there comes out again, by a link or
  `..`. So `/srv/exports/../bin` counts as inside /srv/exports. For the tool's paths, `/proc/self/cwd` is
  tried as `working_folder` and as the requester's folder.
- A fixed word that could abbreviate several described options makes a policy invalid too.

### Starting
- A requester may be ignoring SIGHUP, SIGINT, SIGQUIT, SIGPIPE, SIGCHLD, SIGTSTP, SIGTTIN, SIGTTOU, SIGXFSZ,
  or signals 32 and 33. Any other ignored signal stops a permitted request, as a hard limit that can't be
  raised does, and nothing is logged. A refusal, even by an allowance, is still logged, if it fits.
- With less than about 70 MB of data or address space, the wrapper itself can't start, and exits with 102.
- If a helper can't start, nothing is run, logged, counted or listed, and the exit code is 125.

### Streams
- The tool's output and error stay in order if the requester sends both to one place. It's a known fault
  that `>>file 2>>file` can lose their order.
- If the requester stops reading, the tool waits once the pipes are full, and may be logged as timed out.
- Once the ending is logged, `run` waits for the requester to read the rest, even after a timeout. After
  a signal to stop, it waits only a second for each stream. It's a known fault that it takes 8 seconds if
  the reader of its errors has paused.

### Stopping
- The helpers ignore SIGINT, SIGTERM, SIGHUP and SIGQUIT, and none outlives the wrapper.
- A tool that ends just as the wrapper gets such a signal is logged as interrupted, since it may have been
  signaled too, and what it started still has the 2 seconds. If it was, it gets SIGTERM twice.
- A run that's told to stop after its launch is logged, but before it tries to start the tool, is logged
  as interrupted, and counts toward its allowances.
- If a signal from elsewhere kills the tool, what it started gets SIGTERM, and SIGKILL 2 seconds later.
  The tool is seen to end only after that, so it's logged as timed out if the limit comes first.
- While a tool runs, or the log is being read or written, Ctrl-Z is ignored, and a wrapper that's suspended
  in another way is resumed within a tenth of a second. If it's held up anyway, a tool that it only sees to
  have ended after the limit is logged as `exited_late` or `killed_late`, and the wrapper exits with 124.
- If the tool exits in time but leaves processes running, that's logged, and the wrapper exits with 125. A
  child that the wrapper was started with is spared, but an orphan of that child's is taken for the tool's.

### The log
- A launch with no ending is shown as running while its wrapper lives, and as unfinished afterward. It's a
  known fault that a live one is shown as unfinished if the log was rotated while it waited for the lock.
- A line of the log may end with spaces, up to 4 KB of them if its writer failed or was killed. A record
  that the wrapper reported it couldn't save may still be there, and such a launch shows as unfinished.
- A new log has mode 600, whatever the umask. A `check`, or a run with an invalid policy, isn't logged.
- A launch or a refusal records the policy's hash as SHA-256, and SUDO_UID beside the user's id.
- A run with an allowance in force may note a checksum in the log's extended attribute `user.stet.log`.

### Allowances
- A launch's time is read once it has its turn at the log.
- A launch whose time is in the future counts. Whether its tool failed to start goes by the ending that
  `log` shows with it.
- Earlier draws are judged by the limits, window and `per` of the policy at hand. Someone who is already
  above a maximum, as after it's lowered, is refused even for days that they've had.
- With no allowance in force, `run` and `check` don't read the log's records.
- `usage` lists an allowance whatever its `when`, and shows a control character in its id as U+FFFD.
