#!/usr/bin/env python3
"""Has people come and go until the built server has known 10,000, of whom 1,999 are still here."""
from client import call, invite, running_server, timed


def come_and_go():
    for name in left:
        invite(boss, name)
        call(boss, "DELETE", f"/people/{name}")


with running_server() as boss:
    left = [f"left-{number}" for number in range(8001)]
    here = [f"{number:032}" for number in range(1998)]
    timed("8,001 leavers", come_and_go)
    timed("1,998 invitations", lambda: [invite(boss, name) for name in here])
    assert invite(boss, "one-too-many", 507)["error"] == "full"
    invite(boss, here[0])
    assert timed("the list", lambda: call(boss, "GET", "/people"))["people"] == here + ["boss"]
