#!/usr/bin/env python3
"""Runs a billing department through the built server, and checks a split against its own tally.

Three teams share one channel. Each opens most of its own topics, and a little of the others'. The
arguments are the number of threads, and how many subscribers who never log in are there from the
start and come later. With PRIVATE=1 the channel is private.
"""
import collections, concurrent.futures, os, random, sys, time
from client import call, join, log_in, start, timed

THREADS, ABSENT, LATE = map(int, sys.argv[1:] or [600, 30, 200])
IS_PRIVATE = os.environ.get("PRIVATE") == "1"
MAX_THREADS = 50_000
TEAMS = [["fraud", "theft"], ["tax", "vat"], ["refunds", "disputes"]]


def post(number):
    """Starts a thread, has some people open it, and returns what happened."""
    rng = random.Random(number)
    team = number % 3
    topic = rng.choice(TEAMS[team])
    author = rng.choice([name for name in team_of if team_of[name] == team])
    thread = {"title": f"Case {number}", "topics": [topic], "text": "Please have a look."}
    id = call(tokens[author], "POST", f"/channels/{channel}/threads", thread)["id"]
    readers = {name for name in team_of if name != author and rng.random() < (0.8 if team_of[name] == team else 0.03)}
    for name in readers:
        call(tokens[name], "POST", f"/threads/{id}/open")
    return id, topic, author, readers


def post_all():
    with concurrent.futures.ThreadPoolExecutor(16) as pool:
        return list(pool.map(post, range(THREADS)))


def every_thread(token, path):
    cursor = ""
    while cursor is not None:
        page = call(token, "GET", f"{path}?limit=200&from={cursor}")
        yield from page["threads"]
        cursor = page["next"]


def check_counts(proposal, posted):
    assert sorted(sorted(part["topics"]) for part in proposal["parts"]) == sorted(map(sorted, TEAMS))
    dropped = {topic: set(part["dropped"]) for part in proposal["parts"] for topic in part["topics"]}
    counts = collections.Counter(added=0)
    for _, topic, author, readers in posted:
        counts.update(
            messages=1,
            deliveries=len(team_of) + ABSENT - 1,
            useful=len(readers),
            saved=len(dropped[topic] - readers - {author}),
            lost=len(dropped[topic] & readers),
        )
    assert proposal["counts"] == dict(counts), (proposal["counts"], counts)
    print(proposal["counts"])


def carry_out(label, plan):
    id = timed(f"measuring {label}", lambda: call(boss, "POST", "/proposals", {"plan": plan, "weeks": 12}))["id"]
    return [part["channel"] for part in timed(label, lambda: call(boss, "POST", f"/proposals/{id}/accept"))["parts"]]


def check_moves(channel):
    """Moves the oldest thread out of a channel and back, and tries another if the channel is full."""
    def move(thread, to, status=200):
        return call(boss, "POST", f"/threads/{thread}/move", {"channel": to}, expect=[status])

    everyone = call(boss, "GET", "/people")["people"]
    other = call(boss, "POST", "/channels", {"name": "other", "is_private": IS_PRIVATE, "members": everyone})["id"]
    before = list(every_thread(boss, f"/channels/{channel}/threads"))
    oldest = before[-1]
    if THREADS == MAX_THREADS:
        new = {"title": "t", "topics": ["t"], "text": "t"}
        extra = call(boss, "POST", f"/channels/{other}/threads", new)["id"]
        assert move(extra, channel, 409) == call(boss, "POST", f"/channels/{channel}/threads", new, expect=[409])
    assert move(oldest["id"], channel) == oldest
    moved = timed("200 moves", lambda: [move(oldest["id"], to) for to in [other, channel] * 100])
    assert moved == [dict(oldest, channel=other), oldest] * 100
    assert list(every_thread(boss, f"/channels/{channel}/threads")) == before


def check_widest_split(channels):
    """Merges the channels, and splits them twelve ways with every subscriber. Returns one part."""
    [merged] = carry_out("merger", {"kind": "merge", "channels": channels, "name": "billing"})
    if THREADS == MAX_THREADS:
        call(boss, "POST", f"/channels/{merged}/threads", {"title": "t", "topics": ["t"], "text": "t"}, expect=[409])
    for number in range(LATE):
        call(boss, "POST", "/people", {"name": f"late-{number}"})
        call(boss, "PUT", f"/channels/{merged}/members/late-{number}")
    check_moves(merged)
    topics = sum(TEAMS, []) + list("abcdef")
    parts = [{"name": topic, "topics": [topic]} for topic in topics]
    return carry_out("twelve-way split", {"kind": "split", "channel": merged, "parts": parts})[-1]


def check_largest_messages(channel):
    text = "😀" * 8000
    largest = {"title": "😀" * 200, "topics": [letter * 32 for letter in "abcde"], "text": text}
    id = call(boss, "POST", f"/channels/{channel}/threads", largest)["id"]
    call(boss, "POST", f"/threads/{id}/replies", {"text": text + "a"}, expect=[400])
    timed("199 replies", lambda: [call(boss, "POST", f"/threads/{id}/replies", {"text": "Noted"}) for _ in range(199)])
    page = timed("opening them", lambda: call(tokens["clerk-0"], "POST", f"/threads/{id}/open?limit=200"))
    assert page["messages"][0]["text"] == text
    assert [message["was_unread"] for message in page["messages"]] == [True] * 200


server = start()
try:
    boss = log_in("boss")
    team_of = {f"clerk-{number}": number % 3 for number in range(12)}
    tokens = {name: join(boss, name) for name in team_of}
    absent = [f"absent-{number}" for number in range(ABSENT)]
    for name in absent:
        call(boss, "POST", "/people", {"name": name})
    members = list(team_of) + absent + ["boss"]
    channel = call(boss, "POST", "/channels", {"name": "billing", "is_private": IS_PRIVATE, "members": members})["id"]
    call(boss, "DELETE", f"/channels/{channel}/subscription")

    posted = timed("posting and opening", post_all)
    time.sleep(0.01)  # A period ends before the current millisecond.
    [proposal] = timed("review", lambda: call(boss, "POST", "/reviews"))["proposals"]
    check_counts(proposal, posted)
    parts = timed("split", lambda: call(boss, "POST", f"/proposals/{proposal['id']}/accept"))["parts"]

    server.kill()
    server.wait()
    server = timed("restart", start)
    for part in parts:
        listed = [thread["id"] for thread in every_thread(boss, f"/channels/{part['channel']}/threads")]
        assert sorted(listed) == sorted(id for id, topic, _, _ in posted if topic in part["topics"])
    unread = [thread["id"] for thread in every_thread(tokens["clerk-0"], "/inbox")]
    assert sorted(unread) == sorted(id for id, _, author, readers in posted if "clerk-0" not in readers | {author})

    check_largest_messages(check_widest_split([part["channel"] for part in parts]))
    server.terminate()
    assert server.wait(30) == 0, "the server didn't stop cleanly"
finally:
    server.kill()
