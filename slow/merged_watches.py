#!/usr/bin/env python3
"""Merges twelve channels in which everyone has 20 watches, and splits the result twelve ways.

That leaves 2,000 people with 240 watches in each part. It takes about three minutes. Set PROGRAM
and PORT as for largest.sh.
"""
import os, sys, tempfile

sys.path.append(os.path.join(os.path.dirname(os.path.abspath(__file__)), "../test"))
from client import call, join, log_in, start, timed


def labels_of(name, channel):
    return [f"{name}-{channel}-{number}".ljust(32, "x") for number in range(20)]


def watched_channel(number):
    id = call(boss, "POST", "/channels", {"name": f"old-{number}", "is_private": False, "members": list(tokens)})["id"]
    for name, token in tokens.items():
        for label in labels_of(name, number):
            call(token, "PUT", f"/channels/{id}/watches/{label}")
    return id


def carry_out(label, plan):
    id = call(boss, "POST", "/proposals", {"plan": plan})["id"]
    return [part["channel"] for part in timed(label, lambda: call(boss, "POST", f"/proposals/{id}/accept"))["parts"]]


folder = tempfile.TemporaryDirectory()
os.chdir(folder.name)
server = start()
try:
    boss = log_in("boss")
    tokens = {"boss": boss, **{f"clerk-{number}": join(boss, f"clerk-{number}") for number in range(1999)}}
    channels = timed("watching", lambda: [watched_channel(number) for number in range(12)])
    [merged] = carry_out("merger", {"kind": "merge", "channels": channels, "name": "all"})
    parts = [{"name": f"new-{number}", "topics": []} for number in range(12)]
    last = carry_out("split", {"kind": "split", "channel": merged, "parts": parts})[-1]

    server.kill()
    server.wait()
    server = timed("restart", start)
    for name, token in tokens.items():
        expected = sorted(label for number in range(12) for label in labels_of(name, number))
        assert call(token, "GET", f"/channels/{last}")["watching"] == expected
finally:
    server.kill()
    server.wait()
    folder.cleanup()
