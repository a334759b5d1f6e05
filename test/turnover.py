#!/usr/bin/env python3
"""Has people come and go until the built server has known 10,000, of whom 1,999 are still here."""
from client import call, log_in, start, timed


def invite(name, status):
    return call(boss, "POST", "/people", {"name": name}, expect=[status])


def come_and_go():
    for name in left:
        invite(name, 201)
        call(boss, "DELETE", f"/people/{name}")


server = start()
try:
    boss = log_in("boss")
    left = [f"left-{number}" for number in range(8001)]
    here = [f"{number:032}" for number in range(1998)]
    timed("8,001 leavers", come_and_go)
    timed("1,998 invitations", lambda: [invite(name, 201) for name in here])
    assert invite("one-too-many", 507)["error"] == "full"
    invite(here[0], 201)
    assert timed("the list", lambda: call(boss, "GET", "/people"))["people"] == here + ["boss"]
finally:
    server.kill()
    server.wait()
