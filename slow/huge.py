#!/usr/bin/env python3
"""Fills a channel up to the limit on a replay, has it replayed, and then takes it over the limit.

Nearly every thread has its own topic, which is the hardest kind to group. It takes about seven
minutes. Set PROGRAM and PORT as for largest.sh.
"""
import os, sys

sys.path.append(os.path.join(os.path.dirname(os.path.abspath(__file__)), "../test"))
from client import add_absent, call, join, new_channel, new_thread, propose, review, running_server, timed

SUBSCRIBERS = 1999
MESSAGES = 40_000_000 // (SUBSCRIBERS + 20)


def add_two_audiences(channel):
    for topic, reader in [("tax", ann), ("fraud", bo)] * 5:
        call(reader, "POST", f"/threads/{new_thread(boss, channel, [topic])}/open")


with running_server() as boss:
    ann, bo = join(boss, "ann"), join(boss, "bo")
    absent = add_absent(boss, SUBSCRIBERS - 2)
    huge, billing = new_channel(boss, "all", ["ann", "bo"] + absent), new_channel(boss, "billing", ["ann", "bo"])
    add_two_audiences(huge)
    add_two_audiences(billing)
    timed("posting", lambda: [new_thread(boss, huge, [f"{number:032}"]) for number in range(MESSAGES - 10)])

    split = {"kind": "split", "channel": huge, "parts": [{"name": name, "topics": [name]} for name in "ab"]}
    merger = {"kind": "merge", "channels": [huge, billing], "name": "both"}
    assert review(boss, "review at the limit")["skipped"] == []
    for plan, messages in [(split, MESSAGES), (merger, MESSAGES + 10)]:
        assert propose(boss, "plan at the limit", plan)["counts"]["messages"] == messages

    new_thread(boss, huge, ["last"])
    found = review(boss, "review over the limit")
    assert found["skipped"] == [{"id": huge, "name": "all"}]
    assert [proposal["sources"][0]["id"] for proposal in found["proposals"]] == [billing]
    for plan in [split, merger]:
        assert propose(boss, "plan over the limit", plan, status=422)["error"] == "too_large"
