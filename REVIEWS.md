# Reviews

## 2027-01-09, at 51b5e8d

### What I tried
All of it was on the built server.

- 100 runs of 900 random steps against a separate model, with about 5,000 moves, 750 acceptances and
  some restarts. Every proposal's six counts, inbox, channel list and refusal matched.
- Outsiders, other people's cursors and keys, repeats, odd text and dates, moves racing with replies,
  and a kill while posting. Nothing leaked or was lost.
- Long threads to 2,000 people, 50,000 labels in one channel, an inbox with 50,000 hidden threads,
  160 splits of 2,000 people in one review, and up to 4,000 channels.
- I only read the nightly review, and didn't run it.

### Bugs, worst first
**1. With many watched channels that one team reads, a review takes minutes and then fails.**
- Input: 200 open channels with the same 100 subscribers. In each, the administrator posts five
  threads labelled `invoices`, of 200 messages each, and the same five subscribers open them all.
  Each also has 20 watchers of `invoices`, drawn at random from 1,000 other people before the posts.
  `billing` is as in README.md's example. Then `POST /reviews`.
- Right answer: the split of `billing`, in seconds. All the channels together have 24 million
  deliveries, which is under the limit for a single replay. Once the watches are ended, a review of
  the same messages takes 1.4 s.
- What it did: 503 `unavailable` after 120 s, and nothing was saved, not even the split of `billing`.
  With 25, 50 and 100 such channels it took 1.7, 7 and 30 s.

**2. Someone who opened nothing, or got only four of a part's messages, can be dropped from it.**
- Input: README.md's example, with Cy as a third subscriber. Cy starts one tax thread, and opens
  nothing at all, as if on leave. Then review and accept.
- Right answer: Cy keeps both parts. NOTES.md says "someone who opened nothing keeps every part".
- What it did: it dropped Cy from `billing-fraud`, and Cy didn't get the next fraud thread.
- Also: in the example as it stands, let Ann start one of the five fraud threads, so that she gets
  four. NOTES.md drops people "only if they got at least five of its messages". The review lists her
  as `dropped` from `billing-fraud`.

### For the owner to decide
I saw each of these, but don't count them as bugs.

- **Something confidential that's posted in an open channel stays readable by everyone.** Moving it
  to a private channel gets 409 `different_access`, even for an administrator, and nothing can delete
  it. This is the open question in NOTES.md.
- **Some proposals are saved though they can't be accepted.** A merger of two channels of 25,001
  threads gets 201, and accepting it gets 409. After mergers have left 2,000 people with 480 watches
  each, accepting a twelve-way split gets 413, as README.md warns. A six-way one works.
- **Two more repeats with an `idempotency-key` don't get their first reply,** beyond the two that
  README.md names. `POST /proposals` gets 409 `replaced` once its channel has been split, though its
  proposal was saved. `POST /reviews` gets 409 `already_done` if its reply was large (1.6 MB did, and
  0.8 MB didn't).
- **A review differs from NOTES.md in two small ways.** It proposes no merger for a channel with four
  messages, and does with five. And a topic with one reader starts its own group beside a busier one
  with five, even if that reader is one of the five, so that it shares all of its readers.
- **With 4,000 channels of 2,000 people, shutting someone out fails** with 413 `over_memory`. With
  2,000 such channels it takes 0.3 s. No limit on channels is given.
