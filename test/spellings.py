#!/usr/bin/env python3
"""Compares how command lines are read with the C library's getopt_long, through getopt(1)."""
import random
import shlex
import subprocess
from harness import *

LONG_NAMES = {"-a": "--all", "-f": "--form", "-o": "--format"}
KINDS = {"--all": "flag", "--allow": "flag", "--form": "text", "--format": "text", "-x": "text"}
options = [
    {
        "name": name,
        "aliases": [short for short, long in LONG_NAMES.items() if long == name],
        "kind": kind,
        "repeats": True,
    }
    for name, kind in (KINDS | {"WORD": "text"}).items()
]
allow_all = {"id": "1", "rule": "allowed", "options": [*KINDS, "WORD"]}
write_policy(ECHO, options=options, clauses=[allow_all])


def meaning(words):
    """Returns each option's values and the operands, or None if getopt rejects the words."""
    getopt = ["getopt", "-o", "af:o:x:", "-l", "all,allow,form:,format:", "--", *words]
    result = subprocess.run(getopt, capture_output=True, text=True)
    if result.returncode != 0:
        return None

    values = {}
    rest = iter(shlex.split(result.stdout))
    while (word := next(rest)) != "--":
        name = LONG_NAMES.get(word, word)
        values.setdefault(name, []).append(next(rest) if KINDS[name] == "text" else True)
    return values, list(rest)


WORDS = """-a -aa -af -afo -o -x -x=1 -ax-a -q - -- --all --al --allo --all=1 --for --form --form==
    --forma --format=-a --nope a é $(id)""".split() + ["b c\n"]
rng = random.Random(1)
permitted = 0
for _ in range(400):
    words = rng.choices(WORDS, k=rng.randint(0, 5))
    arguments = executed(*words)
    if arguments is None:
        expect((words, meaning(words)), (words, None))
    else:
        permitted += 1
        assert meaning(words) is not None, words
        expect((words, meaning(arguments)), (words, meaning(words)))

assert 100 < permitted < 300, permitted

# A request is rewritten into one form, unless it's ambiguous or gives an option two values.
options = [
    {"name": "--format", "kind": "text"},
    {"name": "--force", "aliases": ["-f"], "kind": "flag"},
    {"name": "-n", "kind": "number"},
    {"name": "ACCOUNT", "kind": "text", "repeats": True},
]
names = [option["name"] for option in options]
write_policy(["/bin/echo"], options=options, clauses=[allow_all | {"options": names}])
expect_answer(
    "check 'a b' -fn+007 --form csv -n7 -- --force",
    0,
    '/bin/echo --format=csv --force -n7 -- "a b" --force\n',
)
ambiguous = "refused by clause ambiguous-option: --for could be --format or --force"
expect_answer("run --for=csv", 126, error=ambiguous)
conflicting = "refused by clause conflicting-values: -n has two different values"
expect_answer("run -n7 -fn8", 126, error=conflicting)
