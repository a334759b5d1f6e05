#!/usr/bin/env python3
"""Reviews many channels that one team reads, of which no two should merge.

In one run, watchers would add too much to each merger. In the other, a review would split each
merged channel again. The argument is the number of channels. It takes about ten minutes. Set
PROGRAM and PORT as for largest.sh.
"""
import concurrent.futures, os, random, sys, tempfile, time

sys.path.append(os.path.join(os.path.dirname(os.path.abspath(__file__)), "../test"))
from client import call, join, local, log_in, start, timed

[CHANNELS] = map(int, sys.argv[1:] or [200])
MAX_SECONDS = 30


def in_parallel(work, items):
    with concurrent.futures.ThreadPoolExecutor(16) as pool:
        return list(pool.map(work, items))


def new_channel(name, members):
    return call(boss, "POST", "/channels", {"name": name, "is_private": False, "members": members})["id"]


def add_thread(channel, topic, messages, readers):
    id = call(boss, "POST", f"/channels/{channel}/threads", {"title": "t", "topics": [topic], "text": "t"})["id"]
    for _ in range(messages - 1):
        call(boss, "POST", f"/threads/{id}/replies", {"text": "t"})
    for reader in readers:
        call(reader, "POST", f"/threads/{id}/open?limit=200")


def watched_channel(number):
    channel = new_channel(f"team-{number}", team)
    for watcher in random.Random(number).sample(others, 20):
        call(watcher, "PUT", f"/channels/{channel}/watches/invoices")
    for _ in range(5):
        add_thread(channel, "invoices", 200, readers)


def divisible_channel(number):
    """Nobody opens the alerts. Each kind has too few to start a group, until two channels merge."""
    channel = new_channel(f"team-{number}", team)
    for _ in range(3):
        add_thread(channel, "invoices", 200, readers)
    for kind in range(100):
        add_thread(channel, f"alerts-{kind}", 4, [])


for fill in [watched_channel, divisible_channel]:
    folder = tempfile.TemporaryDirectory()
    os.chdir(folder.name)
    server = start()
    try:
        boss = log_in("boss")
        billing_readers = {"tax": join(boss, "ann"), "fraud": join(boss, "bo")}
        billing = new_channel("billing", ["ann", "bo"])
        for topic, reader in list(billing_readers.items()) * 5:
            add_thread(billing, topic, 1, [reader])

        team = [f"clerk-{number}" for number in range(100)]
        readers = [join(boss, name) for name in team[:5]]
        for name in team[5:]:
            call(boss, "POST", "/people", {"name": name})
        others = [join(boss, f"other-{number}") for number in range(1000)]
        timed("posting", lambda: in_parallel(fill, range(CHANNELS)))
        local.connection.close()  # The server may have closed it as idle. The next call opens another.

        time.sleep(0.01)  # A period ends before the current millisecond.
        began = time.monotonic()
        review = timed(f"review with {fill.__name__}", lambda: call(boss, "POST", "/reviews", expect=[200]))
        assert time.monotonic() - began < MAX_SECONDS
        assert [proposal["sources"] for proposal in review["proposals"]] == [[{"id": billing, "name": "billing"}]]
        assert review["skipped"] == []
    finally:
        server.kill()
        server.wait()
        folder.cleanup()
