#!/usr/bin/env python3
"""Fills a channel up to the limit on a replay, has it replayed, and then takes it over the limit.

Nearly every thread has its own topic, which is the hardest kind to group. It takes about seven
minutes. Set PROGRAM and PORT as for largest.sh.
"""
import os, sys, tempfile, time

sys.path.append(os.path.join(os.path.dirname(os.path.abspath(__file__)), "../test"))
from client import call, join, log_in, start, timed

SUBSCRIBERS = 1999
MESSAGES = 40_000_000 // (SUBSCRIBERS + 20)


def new_channel(name, members):
    return call(boss, "POST", "/channels", {"name": name, "is_private": False, "members": members})["id"]


def post(channel, topic):
    return call(boss, "POST", f"/channels/{channel}/threads", {"title": "t", "topics": [topic], "text": "t"})["id"]


def add_two_audiences(channel):
    for topic, reader in [("tax", ann), ("fraud", bo)] * 5:
        call(reader, "POST", f"/threads/{post(channel, topic)}/open")


def measure(label, path, body, status):
    time.sleep(0.01)  # A period ends before the current millisecond.
    return timed(label, lambda: call(boss, "POST", path, body, expect=[status]))


folder = tempfile.TemporaryDirectory()
os.chdir(folder.name)
server = start()
try:
    boss = log_in("boss")
    ann, bo = join(boss, "ann"), join(boss, "bo")
    absent = [f"absent-{number}" for number in range(SUBSCRIBERS - 2)]
    for name in absent:
        call(boss, "POST", "/people", {"name": name})
    huge, billing = new_channel("all", ["ann", "bo"] + absent), new_channel("billing", ["ann", "bo"])
    add_two_audiences(huge)
    add_two_audiences(billing)
    timed("posting", lambda: [post(huge, f"{number:032}") for number in range(MESSAGES - 10)])

    split = {"plan": {"kind": "split", "channel": huge, "parts": [{"name": name, "topics": [name]} for name in "ab"]}}
    merger = {"plan": {"kind": "merge", "channels": [huge, billing], "name": "both"}}
    assert measure("review at the limit", "/reviews", {}, 200)["skipped"] == []
    for plan, messages in [(split, MESSAGES), (merger, MESSAGES + 10)]:
        assert measure("plan at the limit", "/proposals", plan, 201)["counts"]["messages"] == messages

    post(huge, "last")
    review = measure("review over the limit", "/reviews", {}, 200)
    assert review["skipped"] == [{"id": huge, "name": "all"}]
    assert [proposal["sources"][0]["id"] for proposal in review["proposals"]] == [billing]
    for plan in [split, merger]:
        assert measure("plan over the limit", "/proposals", plan, 422)["error"] == "too_large"
finally:
    server.kill()
    server.wait()
    folder.cleanup()
