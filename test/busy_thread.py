#!/usr/bin/env python3
"""Posts replies that 1,999 people receive, and checks that they don't slow down.

The arguments are the number of replies and a seed. With seed 0 there's one thread, and nobody has
any other unread mark. Other seeds draw how many threads take turns, who has an older mark, and
whether somebody opens them. A short run goes by the server's CPU time alone, since other scripts
share the disk with it.
"""
import random, sys, time
from client import add_absent, call, cpu_time, join, new_channel, new_thread, reply, running_server

REPLIES, SEED = map(int, sys.argv[1:] or [1400, 0])
rng = random.Random(SEED)
THREADS = rng.choice([1, 1, 2, 30]) if SEED else 1
OLDER_SHARE = rng.choice([0, 0.01, 0.5]) if SEED else 0
IS_OPENED = rng.choice([False, True]) if SEED else False


def open_all(reader, thread):
    cursor = ""
    while cursor is not None:
        cursor = call(reader, "POST", f"/threads/{thread}/open?limit=200&from={cursor}")["next"]


def take_turn():
    thread = rng.choice(list(unread))
    reply(boss, thread)
    unread[thread] = unread.pop(thread) + 1


def inbox():
    return [(thread["id"], thread["unread"]) for thread in call(ann, "GET", "/inbox")["threads"]]


def time_200_turns():
    """Returns the server's CPU time, and the time that passed."""
    if IS_OPENED:
        open_all(bo, rng.choice(list(unread)))
    cpu, began = cpu_time(), time.monotonic()
    for _ in range(200):
        take_turn()
    return cpu_time() - cpu, time.monotonic() - began


with running_server() as boss:
    ann, bo = join(boss, "ann"), join(boss, "bo")
    absent = add_absent(boss, 1997)
    older = new_channel(boss, "older", [name for name in absent if rng.random() < OLDER_SHARE])
    new_thread(boss, older, ["t"])
    channel = new_channel(boss, "all", ["ann", "bo"] + absent)

    # Ann's count for each thread, with the latest delivery last.
    unread = {new_thread(boss, channel, ["t"]): 1 for _ in range(THREADS)}
    cpu, passed = zip(*[time_200_turns() for _ in range(REPLIES // 200)])
    print(f"threads {THREADS}, older marks {OLDER_SHARE}, opened {IS_OPENED}")
    print("ms for each reply:", *(round(seconds * 5) for seconds in passed), flush=True)
    assert cpu[-1] <= 2 * cpu[0], cpu
    assert REPLIES < 3000 or passed[-1] <= 2 * passed[0]

    (busy, count), *others = reversed(unread.items())
    assert inbox() == [(busy, count)] + others
    newer = new_thread(boss, channel, ["t"])
    assert inbox() == [(newer, 1), (busy, count)] + others
    reply(boss, busy)
    assert inbox() == [(busy, count + 1), (newer, 1)] + others
