#!/usr/bin/env python3
"""Has everyone fill their watches in a channel, and takes them through its widest splits.

The arguments are the number of threads and of people. Labels are as long as they can be, and all
but one of each person's are theirs alone.
"""
import concurrent.futures, sys, time
from client import call, cpu_time, join, log_in, start, timed

THREADS, PEOPLE = map(int, sys.argv[1:] or [600, 60])
SHARED = "s" * 32
FAVORITES = [f"favorite-{number:023}" for number in range(10)]
PARTS = [FAVORITES] + [[f"topic-{number}"] for number in range(11)]


def for_each(items, work):
    with concurrent.futures.ThreadPoolExecutor(8) as pool:
        return list(pool.map(work, items))


def new_channel(name, members):
    return call(boss, "POST", "/channels", {"name": name, "is_private": False, "members": members})["id"]


def post(channel, topics):
    return call(boss, "POST", f"/channels/{channel}/threads", {"title": "t", "topics": topics, "text": "t"})["id"]


def labels_of(name):
    return sorted([SHARED] + [f"{name}-{number}".ljust(32, "x") for number in range(19)])


def start_watches(name):
    for label in labels_of(name):
        call(tokens[name], "PUT", f"/channels/{channel}/watches/{label}")


def time_replies(label, thread):
    """Returns the server's CPU time for a reply, in ms."""
    began = cpu_time()
    for _ in range(400):
        call(boss, "POST", f"/threads/{thread}/replies", {"text": "Noted"})
    each = (cpu_time() - began) * 1000 / 400
    print(f"a reply to {label}: {each:.2f} ms", flush=True)
    assert call(tokens[staff[-1]], "GET", f"/threads/{thread}")["unread"] == 401
    return each


def compare_replies(label, watched, subscribers):
    topics = [letter * 32 for letter in "abcd"] + [watched]
    subscribed = time_replies(f"{label} subscribing", post(new_channel(label, subscribers), topics))
    assert time_replies(f"{label} watching", post(channel, topics)) <= 2 * subscribed + 2


def carry_out(label, plan):
    time.sleep(0.01)  # A period ends before the current millisecond.
    id = timed(f"measuring {label}", lambda: call(boss, "POST", "/proposals", {"plan": plan}))["id"]
    return [part["channel"] for part in timed(label, lambda: call(boss, "POST", f"/proposals/{id}/accept"))["parts"]]


def split(label, channel):
    parts = [{"name": topics[0], "topics": topics} for topics in PARTS]
    return carry_out(label, {"kind": "split", "channel": channel, "parts": parts})


def check_watches(channel, suggested=[]):
    def check(name):
        expected = labels_of(name) + (suggested if name in staff else [])
        assert call(tokens[name], "GET", f"/channels/{channel}")["watching"] == sorted(expected)

    for_each(tokens, check)


server = start()
try:
    boss = log_in("boss")
    staff = [f"clerk-{number}" for number in range(PEOPLE - 1)]
    tokens = {"boss": boss, **timed("joining", lambda: {name: join(boss, name) for name in staff})}
    channel = new_channel("billing", [])
    later_topics = FAVORITES + sum(PARTS[1:], []) * 5
    topics = [PARTS[number % 12][:1] for number in range(THREADS - len(later_topics) - 2)]
    timed("posting", lambda: for_each(topics, lambda labels: post(channel, labels)))
    timed("watching", lambda: for_each(tokens, start_watches))
    compare_replies("everyone", SHARED, staff)
    compare_replies("one", labels_of(staff[-1])[0], staff[-1:])

    for_each(staff, lambda name: call(tokens[name], "PUT", f"/channels/{channel}/subscription"))
    later = [post(channel, [topic]) for topic in later_topics]
    parts = split("twelve-way split", channel)
    for part in parts:
        check_watches(part)

    # Once they've opened their favorites, all the staff are dropped from every other part.
    [merged] = carry_out("merger", {"kind": "merge", "channels": parts, "name": "billing"})
    for_each(staff, lambda name: [call(tokens[name], "POST", f"/threads/{id}/open") for id in later[:10]])
    parts = split("split with suggestions", merged)
    server.kill()
    server.wait()
    server = timed("restart", start)
    check_watches(parts[0])
    check_watches(parts[-1], FAVORITES)
    assert timed("review", lambda: call(boss, "POST", "/reviews"))["skipped"] == []
    timed("shutting out", lambda: call(boss, "DELETE", f"/people/{staff[0]}"))
finally:
    server.kill()
    server.wait()
