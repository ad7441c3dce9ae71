# Notes

## Open questions
- **What stops a requester from running the tool directly, or with a policy of their own?** SPEC.md
  doesn't say. We leave it to the system: the wrapper runs as a service account, through a sudo rule
  that fixes the policy's path.
- **How does the tool read its options?** We assume that it follows `getopt_long`, and that the
  order of different options means nothing to it.

## Rules that must always hold
1. Nothing runs unless the reviewers approved every argument, and no clause is broken.
2. However I spell a request, I get the same decision and the same command.
3. An unknown option or an ambiguous abbreviation is refused, and never guessed at.
4. A path that leads outside the approved folders is refused.
5. What runs is exactly what was written to the log beforehand. If it can't be logged, it doesn't run.
6. The log shows every launch with its own ending, or else marks it unfinished.
7. The tool gets the policy's environment and not mine, and is stopped at the time limit.
