#!/usr/bin/env python3
"""Posts replies to a thread that 1,999 people receive, and checks that they don't slow down.

The argument is the number of replies. A short run goes by the server's CPU time alone, since other
scripts share the disk with it.
"""
import os, sys, time
from client import call, join, log_in, start

[REPLIES] = map(int, sys.argv[1:] or [1400])


def new_thread():
    return call(boss, "POST", f"/channels/{channel}/threads", {"title": "t", "topics": ["t"], "text": "t"})["id"]


def reply(thread):
    call(boss, "POST", f"/threads/{thread}/replies", {"text": "Noted"}, expect=[201])


def inbox():
    return [(thread["id"], thread["unread"]) for thread in call(ann, "GET", "/inbox")["threads"]]


def cpu_time():
    with open(f"/proc/{server.pid}/stat") as stat:
        return sum(map(int, stat.read().rsplit(")")[-1].split()[11:13])) / os.sysconf("SC_CLK_TCK")


def time_200(step):
    """Returns the server's CPU time, and the time that passed."""
    cpu, began = cpu_time(), time.monotonic()
    for _ in range(200):
        step()
    return cpu_time() - cpu, time.monotonic() - began


server = start()
try:
    boss = log_in("boss")
    ann = join(boss, "ann")
    absent = [f"absent-{number}" for number in range(1998)]
    for name in absent:
        call(boss, "POST", "/people", {"name": name})
    channel = call(boss, "POST", "/channels", {"name": "all", "is_private": False, "members": ["ann"] + absent})["id"]

    busy = new_thread()
    cpu, passed = zip(*[time_200(lambda: reply(busy)) for _ in range(REPLIES // 200)])
    print("ms for each reply:", *(round(seconds * 5) for seconds in passed), flush=True)
    assert cpu[-1] <= 2 * cpu[0], cpu
    assert REPLIES < 3000 or passed[-1] <= 2 * passed[0]

    assert inbox() == [(busy, REPLIES + 1)]
    newer = new_thread()
    assert inbox() == [(newer, 1), (busy, REPLIES + 1)]
    reply(busy)
    assert inbox() == [(busy, REPLIES + 2), (newer, 1)]
finally:
    server.kill()
