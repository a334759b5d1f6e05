# Reviews

## 2027-01-09, at 51b5e8d

### What I tried
All of it was on the built server.

- 100 runs of 900 random steps against a separate model, with about 5,000 moves, 750 acceptances and
  some restarts. Every proposal's six counts, inbox, channel list and refusal matched.
- Outsiders, other people's cursors and keys, repeats, odd text and dates, moves racing with replies,
  and a kill while posting. Nothing leaked or was lost.
- Long threads to 2,000 people, 50,000 labels in one channel, an inbox with 50,000 hidden threads,
  160 splits of 2,000 people in one review, and up to 4,000 channels.
- I only read the nightly review, and didn't run it.

### Bugs, worst first
**1. With many watched channels that one team reads, a review takes minutes and then fails.**
- Input: 200 open channels with the same 100 subscribers. In each, the administrator posts five
  threads labelled `invoices`, of 200 messages each, and the same five subscribers open them all.
  Each also has 20 watchers of `invoices`, drawn at random from 1,000 other people before the posts.
  `billing` is as in README.md's example. Then `POST /reviews`.
- Right answer: the split of `billing`, in seconds. All the channels together have 24 million
  deliveries, which is under the limit for a single replay. Once the watches are ended, a review of
  the same messages takes 1.4 s.
- What it did: 503 `unavailable` after 120 s, and nothing was saved, not even the split of `billing`.
  With 25, 50 and 100 such channels it took 1.7, 7 and 30 s.

**2. Someone who opened nothing, or got only four of a part's messages, can be dropped from it.**
- Input: README.md's example, with Cy as a third subscriber. Cy starts one tax thread, and opens
  nothing at all, as if on leave. Then review and accept.
- Right answer: Cy keeps both parts. NOTES.md says "someone who opened nothing keeps every part".
- What it did: it dropped Cy from `billing-fraud`, and Cy didn't get the next fraud thread.
- Also: in the example as it stands, let Ann start one of the five fraud threads, so that she gets
  four. NOTES.md drops people "only if they got at least five of its messages". The review lists her
  as `dropped` from `billing-fraud`.

### For the owner to decide
I saw each of these, but don't count them as bugs.

- **Something confidential that's posted in an open channel stays readable by everyone.** Moving it
  to a private channel gets 409 `different_access`, even for an administrator, and nothing can delete
  it. This is the open question in NOTES.md.
- **Some proposals are saved though they can't be accepted.** A merger of two channels of 25,001
  threads gets 201, and accepting it gets 409. After mergers have left 2,000 people with 480 watches
  each, accepting a twelve-way split gets 413, as README.md warns. A six-way one works.
- **Two more repeats with an `idempotency-key` don't get their first reply,** beyond the two that
  README.md names. `POST /proposals` gets 409 `replaced` once its channel has been split, though its
  proposal was saved. `POST /reviews` gets 409 `already_done` if its reply was large (1.6 MB did, and
  0.8 MB didn't).
- **A review differs from NOTES.md in two small ways.** It proposes no merger for a channel with four
  messages, and does with five. And a topic with one reader starts its own group beside a busier one
  with five, even if that reader is one of the five, so that it shares all of its readers.
- **With 4,000 channels of 2,000 people, shutting someone out fails** with 413 `over_memory`. With
  2,000 such channels it takes 0.3 s. No limit on channels is given.

## 2027-01-09, a second review, at da5846e

### What I tried
I looked where the review above didn't, and didn't try its findings again. All of it was on the built
server, with its clock shifted for the nightly review.

- Accepting all of a review's advice and reviewing again, in 400 random departments.
- The nightly review over 60 days, with missed nights, kills just after it was due, and 2,000 saved
  proposals of 2,000 people each. An expired invitation, and a clock that's set back.
- Upgrading the data of three earlier releases, and then accepting their proposals. Data files that
  were cut short, damaged, missing or behind a link, and two servers on one folder. Nothing was lost
  without warning.
- 1,400 splits and mergers racing with 14,000 messages and their openings. Each watcher and follower
  got each message once.
- 300,000 openings by 2,000 people, a thread of 100,000 replies, a part with 49,000 topics, pages of
  very large proposals and messages, and names that look alike or differ only in case.

### Bugs
**1. Reviews can undo their own advice, splitting and merging the same channel again and again.**
- Input: an open channel `billing` with ten subscribers: Ann, Bo, Cy, Di, Eve and five who open
  nothing. The administrator starts these threads, each with one label and one message. Then
  `POST /reviews`, accept its proposal, and repeat, with nothing else happening in between.

  | Label | Threads | Each is opened by |
  |-|-|-|
  | `tax` | 5 | Ann, Cy, Eve |
  | `vat` | 4 | Ann, Cy, Di, Eve |
  | `fraud` | 5 | Bo, Di, Eve |
  | `refunds` | 4 | Bo, Cy, Di, Eve |

- Right answer: the advice settles. SPEC.md has it propose "a better division". By the same messages
  and openings, two channels can't be better than one and also worse. Each proposal does meet its own
  thresholds in NOTES.md, but no owner would want both.
- What it did: the first review split `billing` into fraud with refunds, dropping Ann, and tax with
  vat, dropping Bo (`saved` 18, `lost` 0). The second proposed merging those two parts (`added` 18 of
  180), which put Ann and Bo back on the same 18 unwanted deliveries. The third split them again, and
  so on for all 20 rounds. The nightly review did the same on eight nights in a row. The name grows
  with each split, as in `billing-fraud-fraud-fraud`.
- Seven of the 400 random departments still hadn't settled after 14 rounds.

### For the owner to decide
I saw each of these, but don't count them as bugs.

- **A split can put a thread that everyone reads into a channel that nobody subscribes to.** Ann and
  Bo ignore six `alerts` threads and open five on `tax`. After the review, and before its acceptance,
  both open a new `payroll` thread. It goes to `billing-alerts`, which drops them both, so neither
  gets its next reply. The proposal says `lost` 0. NOTES.md does give unlisted topics to the first
  part, but that's the one with the busiest topic, even if nobody reads it.
- **Trying out a plan silences the nightly review for that channel.** With a hand-made split of
  README.md's example that saves nothing, pending and then rejected, the nightly review never offered
  the split that saves 10 in the 27 days that I followed it. `POST /reviews` did.
- **A rejected merger hides the others that its channels could make.** With three channels `x`, `y`
  and `z` that have the same readers, the nightly review proposed `x` with `z`. Once that was
  rejected, it proposed neither of them with `y`.
- **A password can never be changed or reset.** Inviting someone again gets 409 `taken`, and shutting
  them out and letting them back keeps the old one. So someone who forgets theirs, or has it stolen,
  needs a new name, and leaves their unread marks and followed threads behind.
