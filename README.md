# Channels due for a split

This is an HTTP team messaging service that notices when one channel serves separate audiences.
Staff post threads with topic labels, and the service records who opens and answers them. Each night
it reviews the channels: it groups topics by shared readership, and proposes splits and mergers. It
measures each proposal by replaying past weeks. When an administrator accepts one, threads move with
their unread marks, and members get suggested subscriptions. They can also watch a topic, so that a
split doesn't cost them its threads.

SPEC.md is the brief, NOTES.md has the finer rules and thresholds, and AGENTS.md shows a programmer
around the code.

## Run it

Build the server, and start it with the name and password of its first administrator:

    stet build
    ADMIN_NAME=boss ADMIN_PASSWORD='a long password' tmp/main

It listens on `HOST` (127.0.0.1) and `PORT` (8080), and keeps its data in the folder `DATA` (data).
In another shell, this makes a channel where Ann reads only tax and Bo only fraud, and splits it:

    api() { curl -s "127.0.0.1:8080$2" -H "Authorization: Bearer $1" --json "${3:-"{}"}"; }
    field() { grep -o "\"$1\":\"[^\"]*" | head -1 | cut -d'"' -f4; }
    log_in() { curl -s 127.0.0.1:8080/login -d "name=$1&password=a+long+password" | field token; }
    join() {
      code=$(api "$boss" /people "{\"name\":\"$1\"}" | field code)
      curl -s 127.0.0.1:8080/join -d "code=$code&password=a+long+password"
      log_in "$1"
    }

    boss=$(log_in boss); ann=$(join ann); bo=$(join bo)
    channel=$(api "$boss" /channels '{"name":"billing","is_private":false,"members":["ann","bo"]}' | field id)
    post() { api "$boss" "/channels/$channel/threads" "{\"title\":\"News\",\"topics\":[\"$1\"],\"text\":\"Hello\"}" | field id; }
    for i in 1 2 3 4 5; do
      api "$ann" "/threads/$(post tax)/open"; api "$bo" "/threads/$(post fraud)/open"
    done > /dev/null

    proposal=$(api "$boss" /reviews | field id)
    api "$boss" "/proposals/$proposal/accept"

The reply shows two new channels, or *parts*: `billing-fraud`, which drops Ann, and `billing-tax`,
which drops Bo. Ann gets a watch on `tax`, and Bo one on `fraud`. The counts say that the split
would have saved ten unwanted deliveries, and lost no useful one:

    {"messages":10,"deliveries":20,"useful":10,"saved":10,"lost":0,"added":0}

## The API

Bodies are JSON, and a `?` marks an optional field. Send the login's token as a bearer token. An
error is `{"error": code, "message": text}`. Routes marked *paged* take `?limit=` (1 to 200) and
`?from=`, which is the last reply's `next`.

| Staff | Body | |
|-|-|-|
| `POST /join` | `code`, `password` | Takes up an invitation |
| `POST /login`, `POST /logout` | `name`, `password` to log in | |
| `GET /people`, `GET /channels`, `GET /channels/:id` | | |
| `PUT`, `DELETE /channels/:id/subscription` | | Subscribers receive every message |
| `PUT`, `DELETE /channels/:id/watches/:topic` | | Watchers receive every message with that label |
| `GET /channels/:id/threads` | | Newest first, *paged* |
| `POST /channels/:id/threads` | `title`, `topics`, `text` | The first label is the main topic |
| `GET /threads/:id` | | Its channel, and your count of unread messages |
| `POST /threads/:id/open` | | Shows its messages and records their opening, *paged* |
| `POST /threads/:id/replies` | `text` | |
| `POST /threads/:id/move` | `channel` | For its starter or an administrator |
| `PUT`, `DELETE /threads/:id/follow` | | |
| `GET /inbox` | | Threads with unread messages, *paged* |
| `GET /suggestions` | | What splits and mergers did to your subscriptions, *paged* |
| `DELETE /suggestions/:id` | | Dismisses one |

| Administrators | Body | |
|-|-|-|
| `POST /people` | `name` | Returns an invitation's `code`, good for a week |
| `DELETE /people/:name` | | Shuts out someone who has left, even another administrator |
| `PUT /people/:name` | | Lets them back in, with no subscription or private channel |
| `POST /channels` | `name`, `is_private`, `members?` | Members start as subscribers |
| `PUT`, `DELETE /channels/:id/members/:name` | | |
| `POST /reviews` | `weeks?`, `until?` | Looks for splits and mergers now, over 1 to 12 weeks (4) |
| `POST /proposals` | `plan`, `weeks?`, `until?` | Measures a plan of your own |
| `GET /proposals`, `GET /proposals/:id` | | The list is *paged* |
| `POST /proposals/:id/accept` | `names?` | `names` renames the new channels |
| `POST /proposals/:id/reject` | | |

**Watches.** A watch covers one label, in any position, in one channel's old and new threads.
`GET /channels/:id` and each suggestion list your own there as `watching`. A proposal's `watches`,
as `{"name","topics"}` in order of name, are those that a split gives people in the parts that drop
them.

**Moves.** A move puts a thread in another channel, whatever its labels, and replies as
`GET /threads/:id` does. The thread is listed there by when it was started. The channel is refused
as starting a thread there would be, and then with 409 `different_access` unless both are open, or
both are private with the same members. Naming the channel that it's in changes nothing.

**Plans.** A `plan` is `{"kind":"merge","channels":[ID, …],"name":"billing"}` or
`{"kind":"split","channel":ID,"parts":[{"name":"tax","topics":["tax","vat"]}, …]}`.

**Counts.** A proposal's `counts` cover the `messages` posted in its `period`. A delivery is one
message to one person, and is `useful` if they opened it or wrote in the thread after it. `saved`
and `lost` are the unwanted and the useful deliveries that the plan would have withheld from the
people it lists as `dropped`. They leave out any that a watch would preserve, whether it's suggested
or held at the time of measuring. `added` goes by the subscriptions and watches at that time too.
For each message, it counts those who would get it in the merged channel but wouldn't in the one
that now holds it, apart from its author and anyone who got it as a writer or follower.

**Retries.** A write can be retried safely with an `idempotency-key` header. A repeated opening or
invitation then gets 409 `already_done`, as does a review whose reply was over about a megabyte, so
send it with a new key to see a reply. A repeated `POST /proposals` gets 409 `replaced` once one of
its channels has been, though the first was saved.

## Warnings

- **A password can't be changed or reset,** even by shutting someone out and letting them back.
  Someone who forgets theirs, or has it stolen, needs a new name.
- **What's posted in an open channel stays readable by everyone.** It can't be deleted, or moved to
  a private channel.
- **An administrator can learn about a private channel that they aren't in.** Its proposals show its
  main topics, its counts of messages and openings, who ignores which part and which topics those
  people use most, but no title or text. They can also add themselves as a member, and nobody is
  told.
- **People who are dropped from a split's first part may miss replies on unlisted topics.** That
  part takes every thread whose main topic no part lists, such as a topic that's new since the
  review, or was quiet in its period. A review puts the part that drops the fewest people first, and
  a plan of your own keeps your order.
- **A review can miss a merger** where many channels have the same readers. It tries at most three
  partners for each channel, starting with the one whose readers are most like its own. You can
  still measure that merger as a plan of your own.

## Limits

- There can be 2,000 people who aren't shut out, and 10,000 in all. Going over either gets 507
  `full`.
- A channel holds 50,000 threads. A merger of your own that would have more is saved, but accepting
  it gets 409. A split has at most 12 parts, and a merger at most 12 channels.
- A thread has up to five labels and a title of 200 characters. A message has up to 8,000
  characters, and a request's body 128 KiB.
- Starting a watch when you have 20 or more in that channel gets 507 `full`.
- A replay takes up to 40 million deliveries, and each message of the period counts as 20 more.
  That's about 19,800 messages to 2,000 people. A review leaves out a channel that's over the limit,
  or a merger whose channels together are. Its reply's `skipped` lists each channel that is itself
  over, as `{"id","name"}` in order of name, and the nightly review logs their ids. A plan of your
  own that's over it gets 422 `too_large`.
- A replay at that limit takes about 700 MB, so on a small machine set `MAX_REPLAY` to a lower
  number. One that an administrator asks for gets a minute and 1 GiB, and fails if it needs more. A
  review's channels share that minute, or five at night.
- Mergers can add up watches without limit, but an acceptance gets only about a second and 256 MiB.
  Past either limit the store refuses it, and a split with fewer parts takes less.
- With about 4,000 channels of 2,000 people, shutting someone out fails with 413 `over_memory`.

## What's proved

These hold whatever route or job runs (src/rules.stet):

- Every thread is in exactly one channel that's in use, and its main topic is its first label.
- Channels are split or merged only when an administrator accepts a proposal, and only those that it
  names. Their threads go to the part for their main topic, and their subscribers get every part
  that doesn't list them as `dropped`. No message, unread mark, writer or follower changes.
- Otherwise, a thread is moved only by its starter or an administrator, and only if they may read
  it. That changes nothing in the thread, and no unread mark, subscription or watch.
- A private channel stays private, and no move, split or merger changes who may read a thread.
- A message goes once to each of the channel's subscribers, the thread's writers and followers, and
  the watchers of its labels in that channel. It goes to nobody else, and never to its author or to
  someone who may not read it.
- Whoever posts in a thread stays one of its writers, and a follower stays until they leave.
- Only someone who may read a thread can write in it, follow it or mark its messages as opened, and
  they mark only their own deliveries. A message is never edited or removed.
- Everyone's unread count for a thread is the number of its deliveries that they haven't opened.
- A split or a merger keeps every watch, in each new channel. Otherwise, people start only their
  own, in channels that are in use and that they may read, and only they or an administrator ends
  one.
- A saved proposal's plan, period and counts never change, nor does whether it was made by hand, and
  it's decided once.

These hold of the functions that the routes call:

- A proposal's `messages`, `saved` and `lost` are exact for its plan and its whole period, as things
  stood when it was measured.
- Given the tallies of what someone got and used, a split leaves them at least one part, each part
  that they count as reading, and each that they use at least half as much as their favorite. They
  also keep a part of which they got under five messages, and every part if they had no useful
  delivery.
- An acceptance gives each person who still subscribes their suggested watches, in each part that
  drops them. Apart from those and the ones that it moves, it gives nobody any.
- In a review's split, no part drops fewer people than the first.
- A review proposes no merger whose `added` is over a tenth of its `deliveries`, because it checks
  those two counts every time. Looking for mergers takes at most six replays for each channel
  considered.
- A move that succeeds leaves its thread in the channel that was named, and moves no other.
- What's in a private thread makes no difference to what an outsider gets from `GET /threads/:id` or
  `GET /channels/:id/threads`, even as a refusal. The inbox lists a thread, and opening shows its
  texts, only to someone who may read it.

The proofs take the store's word for how its tables work, and go by a channel's saved list of
members. Those of unread counts and of a proposal's counts also rest on src/consistency.stet, which
is proved of a new server and kept by every change. Nothing checks it of data that was saved some
other way.

## What's only tested

Everything else is only tested, including:

- **The routes:** that each accepts valid requests, gives the right refusals, passes the right
  caller, plan and period to the functions above, and sends what they return.
- **People:** signing in, shutting out and letting back, and that a private channel has just the
  members that an administrator chose.
- **Subscribing, following and watching:** that each takes effect and ends when it should, and who
  may change a subscription or add a follower.
- **Messages:** that a post saves its text, that opening marks just what it shows, and that the
  inbox and a channel's list have the right threads in order.
- **Proposals:** `deliveries`, `useful` and `added`, who may see, make or reject a proposal, when it
  expires, and the notices of suggested subscriptions.
- **A review's choices:** grouping topics, tallying what people got and used, who counts as a reader
  and is listed as `dropped`, which watches to suggest, the order of the other parts, what to
  propose, that its advice comes to an end, and the nightly review.
- **Privacy:** other ways that an outsider might learn of a private channel or thread, such as the
  inbox's order. Nothing checks what a reply's timing gives away.
- **The limits, races and recovery from crashes.**

Three unproved rules are also checked on every write: a person is never edited or removed, only an
administrator changes a private channel's members, and a channel has at most 50,000 threads.

`stet prove --thorough` runs the proofs, and `stet test --thorough --scripts` the tests.

## Speed

The scripts in slow/ measure these times, at the limits above.

| Job | Time | Script |
|-|-|-|
| Splitting 50,000 threads, or replaying 4 million deliveries | Up to about 0.5 s | largest.sh |
| Moving one thread, even to or from a full channel | Under 1 ms | largest.sh |
| A message to 2,000 people, even as a thread's 3,000th unopened reply | 15 to 30 ms | largest.sh, busy.sh |
| A message to 2,000 watchers | About as long as to subscribers | watchers.sh |
| A replay at the limit | About 2 s, or 4 s if it drops nearly everyone | huge.py |
| Reviewing 200 channels of 1,000 messages that one team of 100 reads | 6 to 8 s | many_channels.py |
| Splitting 50,000 threads twelve ways, where 2,000 people have 20 watches each | About 0.4 s | watchers.sh |
| Splitting twelve ways, where they have 240 watches each | 0.6 to 0.9 s, and about 190 MB | merged_watches.py |
