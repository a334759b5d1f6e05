#!/usr/bin/env python3
"""Merges twelve channels in which everyone has 20 watches, and splits the result twelve ways.

That leaves 2,000 people with 240 watches in each part. It takes about three minutes. Set PROGRAM
and PORT as for largest.sh.
"""
import os, sys

sys.path.append(os.path.join(os.path.dirname(os.path.abspath(__file__)), "../test"))
from client import call, carry_out, join, new_channel, restart, running_server, timed


def labels_of(name, channel):
    return [f"{name}-{channel}-{number}".ljust(32, "x") for number in range(20)]


def watched_channel(number):
    id = new_channel(boss, f"old-{number}", list(tokens))
    for name, token in tokens.items():
        for label in labels_of(name, number):
            call(token, "PUT", f"/channels/{id}/watches/{label}")
    return id


with running_server() as boss:
    tokens = {"boss": boss, **{f"clerk-{number}": join(boss, f"clerk-{number}") for number in range(1999)}}
    channels = timed("watching", lambda: [watched_channel(number) for number in range(12)])
    [merged] = carry_out(boss, "merger", {"kind": "merge", "channels": channels, "name": "all"})
    parts = [{"name": f"new-{number}", "topics": []} for number in range(12)]
    last = carry_out(boss, "split", {"kind": "split", "channel": merged, "parts": parts})[-1]

    restart()
    for name, token in tokens.items():
        expected = sorted(label for number in range(12) for label in labels_of(name, number))
        assert call(token, "GET", f"/channels/{last}")["watching"] == expected
