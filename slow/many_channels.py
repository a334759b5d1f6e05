#!/usr/bin/env python3
"""Reviews many channels that one team reads, of which no two should merge.

In one run, watchers would add too much to each merger. In the other, a review would split each
merged channel again. The argument is the number of channels. It takes about ten minutes. Set
PROGRAM and PORT as for largest.sh.
"""
import os, random, sys, time

sys.path.append(os.path.join(os.path.dirname(os.path.abspath(__file__)), "../test"))
from client import call, in_parallel, invite, join, new_channel, new_thread, reply, review, running_server, timed

[CHANNELS] = map(int, sys.argv[1:] or [200])
MAX_SECONDS = 30


def add_thread(channel, topic, messages, readers):
    id = new_thread(boss, channel, [topic])
    for _ in range(messages - 1):
        reply(boss, id)
    for reader in readers:
        call(reader, "POST", f"/threads/{id}/open?limit=200")


def watched_channel(number):
    channel = new_channel(boss, f"team-{number}", team)
    for watcher in random.Random(number).sample(others, 20):
        call(watcher, "PUT", f"/channels/{channel}/watches/invoices")
    for _ in range(5):
        add_thread(channel, "invoices", 200, readers)


def divisible_channel(number):
    """Nobody opens the alerts. Each kind has too few to start a group, until two channels merge."""
    channel = new_channel(boss, f"team-{number}", team)
    for _ in range(3):
        add_thread(channel, "invoices", 200, readers)
    for kind in range(100):
        add_thread(channel, f"alerts-{kind}", 4, [])


for fill in [watched_channel, divisible_channel]:
    with running_server() as boss:
        billing_readers = {"tax": join(boss, "ann"), "fraud": join(boss, "bo")}
        billing = new_channel(boss, "billing", ["ann", "bo"])
        for topic, reader in list(billing_readers.items()) * 5:
            add_thread(billing, topic, 1, [reader])

        team = [f"clerk-{number}" for number in range(100)]
        readers = [join(boss, name) for name in team[:5]]
        for name in team[5:]:
            invite(boss, name)
        others = [join(boss, f"other-{number}") for number in range(1000)]
        timed("posting", lambda: in_parallel(fill, range(CHANNELS)))

        began = time.monotonic()
        found = review(boss, f"review with {fill.__name__}")
        assert time.monotonic() - began < MAX_SECONDS
        assert [proposal["sources"] for proposal in found["proposals"]] == [[{"id": billing, "name": "billing"}]]
        assert found["skipped"] == []
