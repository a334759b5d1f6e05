# Channels due for a split

An HTTP team messaging service that notices when one channel serves separate audiences. Staff post
threads with topic labels, and the service records who opens and answers them. Each night it groups
topics by shared readership, and proposes splits and mergers. It measures each by replaying past
weeks. When an administrator accepts one, threads move with their unread marks, and members get
suggested subscriptions.

## Run it

    stet build
    ADMIN_NAME=boss ADMIN_PASSWORD='a long password' tmp/main

It listens on `HOST` (127.0.0.1) and `PORT` (8080), and keeps its data in the folder `DATA` (data).
In another shell, this makes a channel where Ann reads only tax and Bo only fraud, and splits it:

    api() { curl -s "127.0.0.1:8080$2" -H "Authorization: Bearer $1" --json "${3:-"{}"}"; }
    field() { grep -o "\"$1\":\"[^\"]*" | head -1 | cut -d'"' -f4; }
    log_in() { curl -s 127.0.0.1:8080/login -d "name=$1&password=a+long+password" | field token; }
    join() {
      code=$(api "$boss" /people "{\"name\":\"$1\"}" | field code)
      curl -s 127.0.0.1:8080/join -d "code=$code&password=a+long+password"
      log_in "$1"
    }

    boss=$(log_in boss); ann=$(join ann); bo=$(join bo)
    channel=$(api "$boss" /channels '{"name":"billing","is_private":false,"members":["ann","bo"]}' | field id)
    post() { api "$boss" "/channels/$channel/threads" "{\"title\":\"News\",\"topics\":[\"$1\"],\"text\":\"Hello\"}" | field id; }
    for i in 1 2 3 4 5; do
      api "$ann" "/threads/$(post tax)/open"; api "$bo" "/threads/$(post fraud)/open"
    done > /dev/null

    proposal=$(api "$boss" /reviews | field id)
    api "$boss" "/proposals/$proposal/accept"

The reply has the parts `billing-fraud` and `billing-tax`, and these counts:

    {"messages":10,"deliveries":20,"useful":10,"saved":10,"lost":0,"added":0}

## The API

Bodies are JSON, and a `?` marks an optional field. Send the login's token as a bearer token. An
error is `{"error": code, "message": text}`. Routes marked *paged* take `?limit=` and `?from=`, which
is the last reply's `next`. A write can be retried safely with an `idempotency-key` header.

| Staff | Body | |
|-|-|-|
| `POST /join` | `code`, `password` | Takes up an invitation |
| `POST /login`, `POST /logout` | `name`, `password` to log in | |
| `GET /people`, `GET /channels`, `GET /channels/:id` | | |
| `PUT`, `DELETE /channels/:id/subscription` | | Subscribers receive every message |
| `GET /channels/:id/threads` | | Newest first, *paged* |
| `POST /channels/:id/threads` | `title`, `topics`, `text` | The first label is the main topic |
| `GET /threads/:id` | | Its channel, and your count of unread messages |
| `POST /threads/:id/open` | | Shows its messages and records their opening, *paged* |
| `POST /threads/:id/replies` | `text` | |
| `PUT`, `DELETE /threads/:id/follow` | | |
| `GET /inbox` | | Threads with unread messages, *paged* |
| `GET /suggestions` | | What splits and mergers did to your subscriptions, *paged* |
| `DELETE /suggestions/:id` | | Dismisses one |

| Administrators | Body | |
|-|-|-|
| `POST /people` | `name` | Returns an invitation's `code`, good for a week |
| `DELETE /people/:name` | | Shuts out someone who has left |
| `POST /channels` | `name`, `is_private`, `members?` | Members start as subscribers |
| `PUT`, `DELETE /channels/:id/members/:name` | | |
| `POST /reviews` | `weeks?`, `until?` | Looks for splits and mergers now, over 1 to 12 weeks (4) |
| `POST /proposals` | `plan`, `weeks?`, `until?` | Measures a plan of your own |
| `GET /proposals`, `GET /proposals/:id` | | The list is *paged* |
| `POST /proposals/:id/accept` | `names?` | `names` renames the new channels |
| `POST /proposals/:id/reject` | | |

A `plan` is `{"kind":"split","channel":ID,"parts":[{"name":"tax","topics":["tax","vat"]}, …]}` or
`{"kind":"merge","channels":[ID, …],"name":"billing"}`.

A proposal's `counts` cover the `messages` posted in its `period`. A delivery is one message to one
person, and is `useful` if they opened it or wrote in the thread after it. `saved` and `lost` are the
unwanted and the useful deliveries that the plan would have withheld from the people it lists as
`dropped`. `added` are those that a merger would have made to the other channels' subscribers.
NOTES.md has the thresholds and limits.

## What's proved

- Whatever route or job runs, every thread stays in exactly one channel that's in use. Threads move
  only when an administrator accepts a proposal, and a move never changes who may read a thread. So
  a private channel is never merged into a wider one.
- Carrying out a plan leaves all messages, unread marks, writers and followers as they were.
- No route or job takes a writer off a thread, or a follower other than at their own request. A
  message's list of recipients has every other writer and follower who may read the channel, and
  no outsider to a private one. That the saved message has those writers and followers is checked
  on every write, and their unread marks are only tested.
- `saved` and `lost` are exactly the deliveries that the plan withholds from the history it's given,
  and a saved proposal's counts never change. Gathering that history, and the other counts, are only
  tested, in part by comparing them with a service that was divided that way all along.
- Given someone's use of each part of a split, they keep at least one part, and each one that they
  read. Adding up that use, and subscribing them accordingly, are only tested.
- Looking up a thread in a private channel fails for anyone but its members. That every route makes
  that lookup, and that the channel itself is hidden, are only tested.

Grouping topics, choosing what to propose, the nightly review, races and recovery from crashes are
only tested. test/department.py checks the built server's counts against its own tally, and
slow/largest.sh does so at the limits. There, splitting 50,000 threads took under half a second, as
did replaying 4 million deliveries, and a message to 2,000 people took 20 to 40 ms.
