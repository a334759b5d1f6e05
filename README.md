# Channels due for a split

An HTTP team messaging service that notices when one channel serves separate audiences. Staff post
threads with topic labels, and the service records who opens and answers them. Each night it groups
topics by shared readership, and proposes splits and mergers. It measures each by replaying past
weeks. When an administrator accepts one, threads move with their unread marks, and members get
suggested subscriptions. They can also watch a topic, so that a split doesn't cost them its threads.

## Run it

    stet build
    ADMIN_NAME=boss ADMIN_PASSWORD='a long password' tmp/main

It listens on `HOST` (127.0.0.1) and `PORT` (8080), and keeps its data in the folder `DATA` (data).
In another shell, this makes a channel where Ann reads only tax and Bo only fraud, and splits it:

    api() { curl -s "127.0.0.1:8080$2" -H "Authorization: Bearer $1" --json "${3:-"{}"}"; }
    field() { grep -o "\"$1\":\"[^\"]*" | head -1 | cut -d'"' -f4; }
    log_in() { curl -s 127.0.0.1:8080/login -d "name=$1&password=a+long+password" | field token; }
    join() {
      code=$(api "$boss" /people "{\"name\":\"$1\"}" | field code)
      curl -s 127.0.0.1:8080/join -d "code=$code&password=a+long+password"
      log_in "$1"
    }

    boss=$(log_in boss); ann=$(join ann); bo=$(join bo)
    channel=$(api "$boss" /channels '{"name":"billing","is_private":false,"members":["ann","bo"]}' | field id)
    post() { api "$boss" "/channels/$channel/threads" "{\"title\":\"News\",\"topics\":[\"$1\"],\"text\":\"Hello\"}" | field id; }
    for i in 1 2 3 4 5; do
      api "$ann" "/threads/$(post tax)/open"; api "$bo" "/threads/$(post fraud)/open"
    done > /dev/null

    proposal=$(api "$boss" /reviews | field id)
    api "$boss" "/proposals/$proposal/accept"

The reply has the parts `billing-fraud` and `billing-tax`, a watch on `tax` for Ann and one on
`fraud` for Bo, and these counts:

    {"messages":10,"deliveries":20,"useful":10,"saved":10,"lost":0,"added":0}

## The API

Bodies are JSON, and a `?` marks an optional field. Send the login's token as a bearer token. An
error is `{"error": code, "message": text}`. Routes marked *paged* take `?limit=` and `?from=`, which
is the last reply's `next`. A write can be retried safely with an `idempotency-key` header. A
repeated opening or invitation then gets 409 `already_done`, as does a review whose reply was over
about a megabyte, so send it with a new key to see a reply. A repeated `POST /proposals` gets 409
`replaced` once one of its channels has been, though the first was saved.

**A password can't be changed or reset,** even by shutting someone out and letting them back. Someone
who forgets theirs, or has it stolen, needs a new name.

| Staff | Body | |
|-|-|-|
| `POST /join` | `code`, `password` | Takes up an invitation |
| `POST /login`, `POST /logout` | `name`, `password` to log in | |
| `GET /people`, `GET /channels`, `GET /channels/:id` | | |
| `PUT`, `DELETE /channels/:id/subscription` | | Subscribers receive every message |
| `PUT`, `DELETE /channels/:id/watches/:topic` | | Watchers receive every message with that label |
| `GET /channels/:id/threads` | | Newest first, *paged* |
| `POST /channels/:id/threads` | `title`, `topics`, `text` | The first label is the main topic |
| `GET /threads/:id` | | Its channel, and your count of unread messages |
| `POST /threads/:id/open` | | Shows its messages and records their opening, *paged* |
| `POST /threads/:id/replies` | `text` | |
| `POST /threads/:id/move` | `channel` | For its starter or an administrator |
| `PUT`, `DELETE /threads/:id/follow` | | |
| `GET /inbox` | | Threads with unread messages, *paged* |
| `GET /suggestions` | | What splits and mergers did to your subscriptions, *paged* |
| `DELETE /suggestions/:id` | | Dismisses one |

| Administrators | Body | |
|-|-|-|
| `POST /people` | `name` | Returns an invitation's `code`, good for a week |
| `DELETE /people/:name` | | Shuts out someone who has left, even another administrator |
| `PUT /people/:name` | | Lets them back in, with no subscription or private channel |
| `POST /channels` | `name`, `is_private`, `members?` | Members start as subscribers |
| `PUT`, `DELETE /channels/:id/members/:name` | | |
| `POST /reviews` | `weeks?`, `until?` | Looks for splits and mergers now, over 1 to 12 weeks (4) |
| `POST /proposals` | `plan`, `weeks?`, `until?` | Measures a plan of your own |
| `GET /proposals`, `GET /proposals/:id` | | The list is *paged* |
| `POST /proposals/:id/accept` | `names?` | `names` renames the new channels |
| `POST /proposals/:id/reject` | | |

A watch covers one label, in any position, in one channel's old and new threads. `GET /channels/:id`
and each suggestion list your own there as `watching`. Starting one when you have 20 or more in that
channel gets 507 `full`. Splits and mergers keep them. A proposal's `watches`, as `{"name","topics"}`
in order of name, are those that a split gives people in the parts that drop them.

A move puts a thread in another channel, whatever its labels, and replies as `GET /threads/:id` does.
The thread keeps its messages and unread marks, and is listed by when it was started. The channel is
refused as starting a thread there would be, and then with 409 `different_access` unless both are
open, or both are private with the same members. Naming the channel that it's in changes nothing.

A `plan` is `{"kind":"split","channel":ID,"parts":[{"name":"tax","topics":["tax","vat"]}, …]}` or
`{"kind":"merge","channels":[ID, …],"name":"billing"}`.

**People who are dropped from a split's first part may miss replies on unlisted topics.** That part
takes every thread whose main topic no part lists, such as a topic that's new since the review, or
was quiet in its period. A review puts the part that drops the fewest people first, and a plan of
your own keeps your order.

A proposal's `counts` cover the `messages` posted in its `period`. A delivery is one message to one
person, and is `useful` if they opened it or wrote in the thread after it. `saved` and `lost` are the
unwanted and the useful deliveries that the plan would have withheld from the people it lists as
`dropped`, allowing for the watches that it suggests and those that they hold. `added` goes by the
subscriptions and watches at the time of measuring. For each message, it counts those who would get
it in the merged channel but wouldn't in the one that now holds it, apart from its author and anyone
who got it as a writer or follower. NOTES.md has the thresholds and limits.

**A replay takes up to 40 million deliveries,** and each message of the period counts as 20 more.
That's about 19,800 messages to 2,000 people. A review leaves out a channel that's over the limit,
or a merger whose channels together are. Its reply's `skipped` lists each channel that is itself
over, as `{"id","name"}` in order of name, and the nightly review logs their ids. A plan of your own
that's over it gets 422 `too_large`. A replay at the limit takes about 700 MB, so on a small machine
set `MAX_REPLAY` to a lower number.

**A review tries at most three partners for each channel,** starting with the one whose readers are
most like its own. So where many channels have the same readers, it can miss a merger, which you can
still measure as a plan of your own.

## What's proved

These hold whatever route or job runs (src/rules.stet):

- Every thread is in exactly one channel that's in use, and its main topic is its first label.
- Channels are split or merged only when an administrator accepts a proposal, and only those that it
  names. Each of their threads goes to the new channel, or *part*, for its main topic. Their
  subscribers get every part that doesn't list them as `dropped`. No message, unread mark, writer or
  follower changes.
- Apart from splits and mergers, a thread is moved only by the author of its first message or an
  administrator, and only if they may read it. That changes no title, label, writer, follower,
  message, unread mark, subscription or watch, and delivers nothing.
- A private channel stays private, and no move, split or merger changes who may read a thread. So a
  private channel is never merged into a wider one.
- Whoever posts in a thread stays one of its writers, and a follower stays until they leave.
- A message goes once to each of the channel's subscribers, the thread's writers and followers, and
  the watchers of its labels in that channel. It goes to nobody else, and never to its author or to
  someone who may not read it. So a watch never brings a private channel's message to an outsider.
- An acceptance costs nobody a watch. Each new channel has every watch of those that it replaces,
  and whoever watched a label where a thread was watches it where the thread is now.
- Apart from splits and mergers, people start only their own watches, in channels that are in use
  and that they may read. Only they or an administrator ends one.
- Only someone who may read a thread can write in it, follow it or mark its messages as opened, and
  they mark only their own deliveries. A message is never edited or removed.
- Everyone's unread count for a thread is the number of its deliveries that they haven't opened.
  That their inbox then lists the thread is only tested.
- A saved proposal's plan, period and counts never change, nor does whether it was made by hand, and
  it's decided once.

These are proved of the functions that the routes call. That a route passes them the right caller
and inputs, and sends what they return, is only tested.

- A proposal's `saved` and `lost` are exact for its plan and period, with watches allowed for, as
  things stood when it was measured. `messages` counts all of that period's messages in the threads
  that its channels then held, so no replay is cut short. `deliveries`, `useful` and `added` are only
  tested, as is that the plan and period are the ones that you asked for.
- An acceptance gives each person who still subscribes their suggested watches, in each part that
  drops them. Apart from those and the ones that it moves, it gives nobody any. Choosing which to
  suggest is only tested.
- A move that succeeds leaves its thread in the channel that was named, and moves no other.
- A review never proposes a merger whose `added` is over a tenth of its `deliveries`. That holds
  because every review checks those two counts.
- In a review's split, no part drops fewer people than the first. Ties and the order of the other
  parts are only tested.
- A review's search for mergers makes at most six replays of a channel for each channel that it
  considers. Which partners it tries, and how long that takes, are only tested.
- Changing a private thread's title, labels, writers, followers or messages makes no difference to
  what an outsider gets from `GET /threads/:id` or `GET /channels/:id/threads`, even as a refusal.
- The inbox lists a thread, and opening shows its texts, only to someone who may read it. Other ways
  that an outsider might learn of a private channel or thread, such as the inbox's order, are only
  tested. Nothing checks what a reply's timing gives away.
- In a split, a subscriber keeps at least one part, each part that they count as reading, and each
  that they use at least half as much as their favorite. They also keep each part of which they got
  fewer than five messages, and every part if they had no useful delivery. Adding up their
  deliveries and their use, deciding what counts as reading, and listing them as `dropped`
  accordingly are only tested.

The proofs take the store's word for how its tables work. Those of the unread counts and of a
proposal's counts also rest on src/consistency.stet, which is proved of a new server and kept by
every change. Nothing checks it of data that was saved some other way.

These are checked on every write, and not proved: a person is never edited or removed, only an
administrator changes a private channel's members, and a channel has at most 50,000 threads.

These are only tested:

- Signing in, shutting people out and letting them back, and the limits on people.
- That a private channel has just the members that an administrator chose, so that someone who is
  taken off it can no longer read it. The proofs above go by the saved list of members.
- That subscribing and following take effect, and who may change a subscription or add a follower.
- That only administrators see, make or reject proposals, and that one expires after four weeks.
- That starting or ending a watch affects just that label, the limit of 20, `watching`, and that
  watches end when someone is taken off a channel or shut out, and at no other act of an
  administrator's.
- Which refusal a move gets, and a moved thread's place in its channel's list.
- That a post saves the text that was sent, and that opening marks just the messages that it shows.
- Grouping topics, leaving out of that what only a watch brought, choosing what to propose, which
  replays are over the limit, the nightly review and the notices of suggested subscriptions.
- That a review never proposes a merger that it would split again, that its advice comes to an end,
  and that a plan made by hand doesn't hold back the nightly review.
- Races, recovery from crashes, and that valid requests are accepted.

src/model.tests compares the server with a plain model, and src/settling.tests follows a review's
advice to its end in drawn departments. test/department.py checks the built server's counts against
its own tally, and slow/largest.sh does so at the limits.

## Speed

In slow/largest.sh, splitting 50,000 threads takes up to about half a second, open or private, as
does replaying 4 million deliveries. A message to 2,000 people takes 15 to 30 ms, and in
slow/busy.sh so does the 3,000th reply to a thread that none of them has opened. In slow/huge.py, a
replay at the limit takes about two seconds. One that drops nearly everyone takes about four.
Moving one thread takes under a millisecond, even to or from a full channel.

In slow/many_channels.py, one team of 100 reads 200 channels of 1,000 messages each. A review takes
about six seconds if watchers rule out every merger, and about eight if each would be split again.

In slow/watchers.sh, 2,000 people have 20 watches each. A message to them all takes about as long as
one to as many subscribers, and a twelve-way split of 50,000 threads takes about 0.4 s. Mergers can
add up watches without limit, but an acceptance gets only about a second and 256 MiB. In
slow/merged_watches.py, splitting 240 watches each twelve ways takes 0.6 to 0.9 s and about 190 MB.
Past either limit the store refuses the acceptance, and a split with fewer parts takes less.
