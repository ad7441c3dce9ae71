#!/usr/bin/env python3
"""`log` pairs each launch with its ending, and points out whatever doesn't pair."""
from harness import *


def at(second):
    return f"2026-04-01T09:00:0{second}.000001Z"


def request(*words):
    policy = {"policy": "/etc/approved/export.json", "policy_sha256": "0" * 64}
    return {"user": 900, "sudo_user": 1001, "words": words} | policy


def line(event, second, **fields):
    return json.dumps({"event": event, "time": at(second)} | fields)


A, B, C = (letter.zfill(15) for letter in "abc")
TOOL = "/opt/bank/export"
REASON = "the tool has no option --all"
lines = [
    line("launch", 0, id=A, request=request("-n5"), command=[TOOL, "-n5"]),
    line("launch", 1, id=B, request=request("a b"), command=[TOOL, "--", "a b"]),
    line("refusal", 2, request=request("--all"), clause="unknown-option", reason=REASON),
    '{"event":"lau',
    line("ending", 3, id=A, ending={"exited": 3}),
    line("ending", 4, id=C, ending="timed_out"),
]
LOG.write_text("\n".join(lines) + "\n")

WHO = "user 900 (sudo from 1001)"
listing = f"""\
{at(0)} {WHO} run {A} exited with 3 at {at(3)}: {TOOL} -n5
{at(1)} {WHO} run {B} is UNFINISHED: {TOOL} -- "a b"
{at(2)} {WHO} refused by clause unknown-option: --all
DAMAGED record on line 4
NO LAUNCH for run {C}, which timed out at {at(4)}
"""
shown = approved("log", LOG)
expect((shown.returncode, shown.stdout), (1, listing))
