#!/usr/bin/env python3
"""Runs a billing department through the built server, and checks a split against its own tally.

Three teams share one channel. Each opens most of its own topics, and a little of the others'. The
arguments are the number of threads, and how many subscribers who never log in are there from the
start and come later. With PRIVATE=1 the channel is private.
"""
import collections, os, random, sys
from client import (
    accept, add_absent, call, carry_out, check_clean_stop, in_parallel, invite, join, new_channel, new_thread,
    post_thread, reply, restart, review, running_server, timed,
)

THREADS, ABSENT, LATE = map(int, sys.argv[1:] or [600, 30, 200])
IS_PRIVATE = os.environ.get("PRIVATE") == "1"
MAX_THREADS = 50_000
TEAMS = [["fraud", "theft"], ["tax", "vat"], ["refunds", "disputes"]]


def post(number):
    """Starts a thread, has some people open it, and returns what happened."""
    rng = random.Random(number)
    team = number % 3
    topic = rng.choice(TEAMS[team])
    author = rng.choice([name for name in team_of if team_of[name] == team])
    id = new_thread(tokens[author], channel, [topic], title=f"Case {number}", text="Please have a look.")
    readers = {name for name in team_of if name != author and rng.random() < (0.8 if team_of[name] == team else 0.03)}
    for name in readers:
        call(tokens[name], "POST", f"/threads/{id}/open")
    return id, topic, author, readers


def every_thread(token, path):
    cursor = ""
    while cursor is not None:
        page = call(token, "GET", f"{path}?limit=200&from={cursor}")
        yield from page["threads"]
        cursor = page["next"]


def check_counts(proposal, posted):
    assert sorted(sorted(part["topics"]) for part in proposal["parts"]) == sorted(map(sorted, TEAMS))
    dropped = {topic: set(part["dropped"]) for part in proposal["parts"] for topic in part["topics"]}
    counts = collections.Counter(added=0)
    for _, topic, author, readers in posted:
        counts.update(
            messages=1,
            deliveries=len(team_of) + ABSENT - 1,
            useful=len(readers),
            saved=len(dropped[topic] - readers - {author}),
            lost=len(dropped[topic] & readers),
        )
    assert proposal["counts"] == dict(counts), (proposal["counts"], counts)
    print(proposal["counts"])


def check_moves(channel):
    """Moves the oldest thread out of a channel and back, and tries another if the channel is full."""
    def move(thread, to, status=200):
        return call(boss, "POST", f"/threads/{thread}/move", {"channel": to}, expect=[status])

    everyone = call(boss, "GET", "/people")["people"]
    other = new_channel(boss, "other", everyone, IS_PRIVATE)
    before = list(every_thread(boss, f"/channels/{channel}/threads"))
    oldest = before[-1]
    if THREADS == MAX_THREADS:
        extra = new_thread(boss, other, ["t"])
        assert move(extra, channel, 409) == post_thread(boss, channel, ["t"], status=409)
    assert move(oldest["id"], channel) == oldest
    moved = timed("200 moves", lambda: [move(oldest["id"], to) for to in [other, channel] * 100])
    assert moved == [dict(oldest, channel=other), oldest] * 100
    assert list(every_thread(boss, f"/channels/{channel}/threads")) == before


def check_widest_split(channels):
    """Merges the channels, and splits them twelve ways with every subscriber. Returns one part."""
    [merged] = carry_out(boss, "merger", {"kind": "merge", "channels": channels, "name": "billing"}, weeks=12)
    if THREADS == MAX_THREADS:
        post_thread(boss, merged, ["t"], status=409)
    for number in range(LATE):
        invite(boss, f"late-{number}")
        call(boss, "PUT", f"/channels/{merged}/members/late-{number}")
    check_moves(merged)
    topics = sum(TEAMS, []) + list("abcdef")
    parts = [{"name": topic, "topics": [topic]} for topic in topics]
    return carry_out(boss, "twelve-way split", {"kind": "split", "channel": merged, "parts": parts}, weeks=12)[-1]


def check_largest_messages(channel):
    text = "😀" * 8000
    id = new_thread(boss, channel, [letter * 32 for letter in "abcde"], title="😀" * 200, text=text)
    reply(boss, id, text + "a", status=400)
    timed("199 replies", lambda: [reply(boss, id) for _ in range(199)])
    page = timed("opening them", lambda: call(tokens["clerk-0"], "POST", f"/threads/{id}/open?limit=200"))
    assert page["messages"][0]["text"] == text
    assert [message["was_unread"] for message in page["messages"]] == [True] * 200


with running_server() as boss:
    team_of = {f"clerk-{number}": number % 3 for number in range(12)}
    tokens = {name: join(boss, name) for name in team_of}
    absent = add_absent(boss, ABSENT)
    members = list(team_of) + absent + ["boss"]
    channel = new_channel(boss, "billing", members, IS_PRIVATE)
    call(boss, "DELETE", f"/channels/{channel}/subscription")

    posted = timed("posting and opening", lambda: in_parallel(post, range(THREADS)))
    [proposal] = review(boss)["proposals"]
    check_counts(proposal, posted)
    parts = accept(boss, "split", proposal)

    restart()
    for part in parts:
        listed = [thread["id"] for thread in every_thread(boss, f"/channels/{part['channel']}/threads")]
        assert sorted(listed) == sorted(id for id, topic, _, _ in posted if topic in part["topics"])
    unread = [thread["id"] for thread in every_thread(tokens["clerk-0"], "/inbox")]
    assert sorted(unread) == sorted(id for id, _, author, readers in posted if "clerk-0" not in readers | {author})

    check_largest_messages(check_widest_split([part["channel"] for part in parts]))
    check_clean_stop()
