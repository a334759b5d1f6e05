#!/usr/bin/env python3
"""Has everyone fill their watches in a channel, and takes them through its widest splits.

The arguments are the number of threads and of people. Labels are as long as they can be, and all
but one of each person's are theirs alone.
"""
import sys
from client import (
    call, carry_out, cpu_time, in_parallel, join, new_channel, new_thread, reply, restart, review, running_server,
    timed,
)

THREADS, PEOPLE = map(int, sys.argv[1:] or [600, 60])
SHARED = "s" * 32
FAVORITES = [f"favorite-{number:023}" for number in range(10)]
PARTS = [FAVORITES] + [[f"topic-{number}"] for number in range(11)]


def labels_of(name):
    return sorted([SHARED] + [f"{name}-{number}".ljust(32, "x") for number in range(19)])


def start_watches(name):
    for label in labels_of(name):
        call(tokens[name], "PUT", f"/channels/{channel}/watches/{label}")


def time_replies(label, thread):
    """Returns the server's CPU time for a reply, in ms."""
    began = cpu_time()
    for _ in range(400):
        reply(boss, thread)
    each = (cpu_time() - began) * 1000 / 400
    print(f"a reply to {label}: {each:.2f} ms", flush=True)
    assert call(tokens[staff[-1]], "GET", f"/threads/{thread}")["unread"] == 401
    return each


def compare_replies(label, watched, subscribers):
    topics = [letter * 32 for letter in "abcd"] + [watched]
    subscribed = time_replies(f"{label} subscribing", new_thread(boss, new_channel(boss, label, subscribers), topics))
    assert time_replies(f"{label} watching", new_thread(boss, channel, topics)) <= 2 * subscribed + 2


def split(label, channel):
    parts = [{"name": topics[0], "topics": topics} for topics in PARTS]
    return carry_out(boss, label, {"kind": "split", "channel": channel, "parts": parts})


def check_watches(channel, suggested=[]):
    def check(name):
        expected = labels_of(name) + (suggested if name in staff else [])
        assert call(tokens[name], "GET", f"/channels/{channel}")["watching"] == sorted(expected)

    in_parallel(check, tokens)


with running_server() as boss:
    staff = [f"clerk-{number}" for number in range(PEOPLE - 1)]
    tokens = {"boss": boss, **timed("joining", lambda: {name: join(boss, name) for name in staff})}
    channel = new_channel(boss, "billing", [])
    later_topics = FAVORITES + sum(PARTS[1:], []) * 5
    topics = [PARTS[number % 12][:1] for number in range(THREADS - len(later_topics) - 2)]
    timed("posting", lambda: in_parallel(lambda labels: new_thread(boss, channel, labels), topics))
    timed("watching", lambda: in_parallel(start_watches, tokens))
    compare_replies("everyone", SHARED, staff)
    compare_replies("one", labels_of(staff[-1])[0], staff[-1:])

    in_parallel(lambda name: call(tokens[name], "PUT", f"/channels/{channel}/subscription"), staff)
    later = [new_thread(boss, channel, [topic]) for topic in later_topics]
    parts = split("twelve-way split", channel)
    for part in parts:
        check_watches(part)

    # Once they've opened their favorites, all the staff are dropped from every other part.
    [merged] = carry_out(boss, "merger", {"kind": "merge", "channels": parts, "name": "billing"})
    in_parallel(lambda name: [call(tokens[name], "POST", f"/threads/{id}/open") for id in later[:10]], staff)
    parts = split("split with suggestions", merged)
    restart()
    check_watches(parts[0])
    check_watches(parts[-1], FAVORITES)
    assert review(boss)["skipped"] == []
    timed("shutting out", lambda: call(boss, "DELETE", f"/people/{staff[0]}"))
