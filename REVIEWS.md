# Reviews
Each says what was found at the time. Bugs 1 and 5 have since been fixed, and a policy is now invalid if
it has a `null`, or if its environment or the wrapper's file is in an approved folder.

## 2027-01-08, at e7591fe
I found four bugs. None lets an unapproved argument run, or takes anyone over an allowance.

I tried these on the built program:
- Odd spellings, text, numbers, dates and links, each rule for defaults, and damaged policies.
- The edges of `max_days` and `max_runs`, and 100 runs at once on one allowance.
- Requests of 6 MB or 500,000 words, and a log of a million runs. Each took under 2 seconds.
- A log that's cut short, locked, rotated or reached through a link.
- Signals, `nohup`, tools that resist stopping, and closed, full, slow and non-blocking streams.

I didn't try sudo, a second user, disk faults, or killing the wrapper just as its tool exits.

Below, the policy is examples/export.json with another `command`, and REQUEST is
`-f20260101 -t20260130 -oexports/x -ce`.

### Bugs, worst first
**1. A tool that can't start because its file is being written uses up the allowance.**
- Input: the command is `tool`, a copy of /bin/echo. Hold it open to write, as `cp` does during an
  upgrade: `exec 9>>tool`. Run REQUEST three times, close the file, and run it again.
- Right: the first three exit with 127, are logged as failing to start and don't count, so the fourth
  runs. README.md says "127 if the tool couldn't start", and that a launch counts "unless its tool
  failed to start".
- Seen: each of the three exits with 125, says "the tool wasn't seen to end", and stays `UNFINISHED` in
  the log, though nothing ran. The fourth gets `refused by clause 8: 4 of 3 runs within 24 hours`.

**2. A second Ctrl-C kills the tool during its 2 seconds' grace, and no ending is logged.**
- Input: the tool is the script `trap "sleep 1; rm partial; exit" TERM; echo data > partial; sleep 9 & wait`.
  Run REQUEST on a terminal, and press Ctrl-C twice, 0.4 seconds apart.
- Right: the tool removes its partial export and is logged as interrupted, as it is after one Ctrl-C.
  NOTES.md says that after SIGINT "the tool gets SIGTERM, and SIGKILL 2 seconds later".
- Seen: the wrapper and the tool die at the second Ctrl-C, with no message. `partial` is left behind,
  and the launch stays `UNFINISHED`.

**3. Output and errors that are appended to one file lose their order.**
- Input: the tool is `for i in 1 2 3; do echo out$i; echo err$i >&2; done`, in a policy with no options or
  clauses. Run `(echo header; approved run policy.json) >>file 2>>file`, as a scheduled script might.
- Right: `header out1 err1 out2 err2 out3 err3`. NOTES.md says that they "stay in order if the requester
  sends both to one place".
- Seen: all the errors and then all the output, or the reverse, in 20 of 20 runs. Without the
  `echo header`, all 20 were in order.

**4. A live run is shown as unfinished if the log was rotated while it waited for the log's lock.**
- Input: the tool is `sleep 1`. Hold an exclusive flock on the log, and run REQUEST without `-ce`. Rename
  the log and release the lock. While the tool runs, give `approved log` the new log.
- Right: `is running`, and exit code 0. NOTES.md says that a launch "is shown as running while its wrapper
  lives".
- Seen: `is UNFINISHED`, and exit code 1, until the tool ends.

### For the owner to decide
I saw each of these too. They may be deliberate, but could hurt.
- **An approved folder may hold files that steer the tool.** A policy is valid if `HOME` or `PATH` in its
  `environment` is an approved folder, and `-o exports/.exportrc` is then permitted. It's valid with a fixed
  `@FILE` or `--define=conf=FILE` there too. If `approved` itself is there, a request may write over it.
- **A fixed cluster escapes the clauses.** With `-vc` in `command`, every run passes `-c` to the tool, with
  no need for `--encrypt` and no allowance. A last fixed `--label` is accepted too, and would swallow `--from`.
- **One requester can write over another's export,** by naming the same file.
- **`"max_days": null` in a `dates` clause turns its limit off,** so 364 days were permitted.
- **Rotating the log during a run splits that run for good.** The old file shows `UNFINISHED`, the new one
  shows `NO LAUNCH`, and `log` exits with 1 on both.
- **An allowance is given back** if the log is rotated, or a launch's line is damaged. Without sudo, setting
  SUDO_UID gives a fresh one.
- **A run that's signaled just before its tool starts still counts.** With a tool that doesn't exist, 22 of
  200 runs that got an early SIGTERM were logged as interrupted, and drew a run and 30 days.
- **The log doesn't show lost output.** With `>/dev/full`, `run` exits with 125 and the log says "exited
  with 0". A reader that pauses can also get a quick tool stopped as timed out.
- **A refusal can confirm where a private link leads.** `-o private/current -o private/GUESS` names clause 2b
  for a right guess, and `conflicting-values` for a wrong one. A link to a name that isn't UTF-8 gets
  `bad-value`.
- **With `allow_folders`, the tool can write outside the approved folder,** through a link inside it.
- **The requester's limit on processes and priority reach the tool,** as with `ulimit -u 50; nice -n 19`.
- **A process that isn't the tool's can be killed as a leftover.** With `sleep .6` as the tool,
  `(sleep .2; sleep 3 &) & exec approved run …` says that the tool "left processes that were killed".
- **A refusal doesn't say that a default caused it.** If `--format` has the default `json`, REQUEST gets
  "--customer-names is forbidden". A default that isn't a string is reported as `options[4].default`,
  without the option's name.

## 2027-01-08, a second review, at 5668cfe
I found two more bugs, both in stopping a run, and numbered them after those above. Neither lets an
unapproved argument run, or takes anyone over an allowance.

I tried these on the built program:
- One failing system call at a time, injected by strace: disk errors, a full disk, and no memory, processes
  or descriptors. No tool ran unlogged, and none that ran was logged as failing to start.
- 1,200 runs interrupted or killed at a random moment, and 500 while the log was being rotated.
- Pipelines as tools, tools that signal their group or leave 1,500 processes, and `approved` as its own tool.
- Every Unicode character in a request, 30,000 paths, a list of 100,000 values, and paths through /proc.
- Requests that resemble the wrapper's own options, repeated and misplaced names in a policy, odd
  environments and time limits, over 1,000 inherited descriptors, and log times in the years 1 and 9999.

I didn't try sudo, a second user, a real service manager or a power cut.

### Bugs, worst first
**5. If the wrapper's helpers get SIGTERM too, a tool that prints is killed during its grace.**
- Input: the tool is the script
  `trap "sleep .3; echo cleaning; rm partial; exit" TERM; echo data > partial; sleep 9 & wait`. While it runs,
  send SIGTERM to the wrapper and its four helpers, which are the processes that `pidof` lists for the
  program's file.
- Right: `cleaning` is printed and `partial` is removed, as when only the wrapper is signaled. NOTES.md says
  that "the tool gets SIGTERM, and SIGKILL 2 seconds later", and README.md that it "runs on" if a stream
  can't be written.
- Seen: in 10 of 10 runs, nothing is printed and the partial export is left behind. The log and the message
  say only "interrupted", just as they do after a clean stop.

**6. A run that's told to stop takes 8 seconds if its errors go to a reader that has paused.**
- Input: the tool is `yes`. Send output and errors to one pipe that isn't being read, as in
  `approved run policy.json 2>&1 | less`. Send the wrapper SIGTERM, SIGINT or SIGHUP.
- Right: it exits in about a second, as it does with `2>/dev/null`. NOTES.md says that "after a signal to
  stop, it waits only a second for each stream".
- Seen: it exits after 8.0 seconds, for each of those signals. The ending is logged correctly.

**Bug 1 has a second input.** If the fork for the tool fails with EAGAIN, as it would at a limit on processes,
nothing runs. But `run` exits with 125, and the launch stays `UNFINISHED` and counts. I injected that error.

### For the owner to decide
- **The tool's processes can outlive the time limit.** With a limit of 1 second and the tool
  `(sleep 3; echo data > late); echo done`, send SIGKILL to the wrapper and its helpers, newest first. `late` is
  still written. The gap that README.md names, a kill just after the tool's exit, has the same result.
- **A script's last writer is killed as a leftover.** The bash script `seq 200000 > >(gzip > out.gz)` left a
  broken archive, and exit code 125, in 50 of 50 runs. `exec > >(tee copy); seq 100000` got 125 in 40 of 100.
- **An append-only log stops every permitted run.** After `chattr +a`, refusals are still logged, but a
  permitted request exits with 125 and "access is denied".
- **Rotating the log just as a record is written fails that run.** With a rename every 10 ms, 21 of 500
  requests were logged as launches but never ran. Another 15 said that their ending "wasn't logged", though it
  was. All of those exited with 125.
- **A requester can fill the log's disk, which would stop everyone's runs.** Nothing limits refusals, and one of
  15 words, each 130,000 control characters, added 12 MB.
- **A `one_of` refusal shows the requester every approved value,** which may be a list of accounts.
- **Ctrl-Z in `approved run … | less` leaves the terminal with no prompt,** since only the pager stops.
  Ctrl-C brings the prompt back, but interrupts the export.
- **SIGUSR1 or SIGALRM kills the wrapper and the tool at once,** with no grace and no ending.
- **A policy may name itself as its `log`.** Its first run then makes it invalid.
- **`log`, `check` and `usage` exit with 101 under `>/dev/full`.** README.md gives 125 for a failure.
