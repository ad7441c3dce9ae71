# Notes

## Open questions
- **Do signals 32 and 33 count as ignored signals?** We assume not, so the tool may inherit them ignored.
  The C library keeps them for itself, and ignores them in whatever `system` or `posix_spawn` starts. The
  wrapper can't restore them, so the alternative is to run nothing for such callers.
- **May a requester who stops reading hold up the tool itself?** Once the pipes are full, the tool waits,
  and may be logged as timed out. The alternative is to keep any amount of its output in memory or on
  disk.
- **May a decision confirm a guess about a private path?** Two spellings of one path count once, by rule
  2, and two different paths are `conflicting-values`. So `-o secret/cur -o secret/guess` shows whether
  both lead to one place. The alternative is to refuse any second spelling of a path.
- **Is the killing of leftover processes still sure enough?** To take /dev/tty away, the wrapper has to
  do that itself. So they survive if it's killed between the tool's exit and that step, which needs the
  rights of the wrapper's user. The alternative is to leave the tool its /dev/tty.

## Rules that must always hold
1. Nothing runs unless the reviewers approved every argument, and no clause is broken.
2. However I spell a request, I get the same decision and the same command.
3. An unknown option or an ambiguous abbreviation is refused, and never guessed at.
4. A path that leads outside the approved folders is refused.
5. What runs is exactly what was written to the log beforehand. If it can't be logged, it doesn't run.
6. The log shows every launch with its own ending, or else marks it unfinished.
7. The tool gets the policy's environment and not mine, and is stopped at the time limit.
8. My streams, my ignored signals and my limits on file size, CPU time, data, address space, open files
   and stack can't feed the tool, or cut it short unnoticed.
9. No fixed word spells a described option.
10. A refused `run` never tells me where a path leads.

## Other rules
- A refusal that no written clause causes names a standing one: `unknown-option`, `ambiguous-option`,
  `extra-operand`, `bad-value`, `bad-path`, `conflicting-values` or `not-approved`.
- A mistake in reading a request is reported first, then the first broken clause, then `not-approved`.
- The tool gets `--name=value` or `-xvalue` for each option, in the order of the description, and then
  `--` and the operands, if there are any. An option either always takes a value or never does.
- An option that `repeats` keeps its values in order. Any other counts once if it's repeated with the
  same value, and is refused if the values differ.
- A date is 2026-03-31 or 20260331, and a number is a whole one in decimal. Ranges include their ends.
- All the dates that one `dates` clause judges have to be in the same range.
- A value is refused if it's empty or isn't UTF-8, and so is `-` for a path.
- A relative path starts from the requester's folder. Only its last name may be missing. A link to
  nothing is judged by its target, and a file with a second hard link is refused.
- If a path is a folder, what's inside it isn't examined.
- An approved folder's own path is refused unless there's a folder there, even with `allow_folders`.
- A policy is invalid if an approved folder holds the policy, the log or a file named in `command`.
  Any operand or option's value there counts as a file's name, starting from `working_folder`. So a
  command with a relative one can't work in an approved folder. Paths within a script aren't seen.
- A fixed word that could abbreviate several described options makes a policy invalid too.
- The tool's input is empty, and core dumps are always off.
- A requester may be ignoring SIGHUP, SIGINT, SIGQUIT, SIGPIPE, SIGCHLD, SIGTSTP, SIGTTIN, SIGTTOU or
  SIGXFSZ. Any other ignored signal stops a permitted request, as a hard limit that can't be raised
  does, and nothing is logged. A refusal is still logged, if it fits.
- With less than about 70 MB of data or address space, the wrapper itself can't start, and exits with 102.
- The tool's output and error stay in order if the requester sends both to one place.
- Once the ending is logged, `run` waits for the requester to read the rest, even after a timeout. After
  a signal to stop, it waits only a second for each stream.
- If a relay can't start, nothing is run or logged, and the exit code is 125.
- At the time limit, or if the wrapper gets SIGINT, SIGTERM, SIGHUP or SIGQUIT, the tool gets SIGTERM,
  and SIGKILL 2 seconds later.
- While a tool runs, or the log is being read or written, Ctrl-Z is ignored. A wrapper that's suspended
  in another way is resumed within a tenth of a second, by a second process, `approved wake`. If that
  can't start, nothing is run, logged or listed, and the exit code is 125.
- If the wrapper is held up anyway, a tool that it only sees to have ended after the limit is logged
  as `exited_late` or `killed_late`, and the wrapper exits with 124.
- What the tool leaves running is killed. If the tool exited in time, that's logged, and the wrapper
  exits with 125. A child that the wrapper was started with is spared, but an orphan of that child's
  is taken for the tool's.
- A launch with no ending is shown as running while its wrapper lives, and as unfinished afterward.
- A line of the log may end with spaces, up to 4 KB of them if its writer failed or was killed. A record
  that the wrapper reported it couldn't save may still be there, and such a launch shows as unfinished.
- A new log has mode 600, whatever the umask. A `check`, or a run with an invalid policy, isn't logged.
- A launch or a refusal records the words as typed, the policy's path and SHA-256, the user's id and
  SUDO_UID. The last can be trusted only if sudo started the wrapper.
