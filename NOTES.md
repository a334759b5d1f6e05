# Notes

## Open questions
None.

## Rules that must always hold
1. A proposal's counts cover its whole period, and `saved` and `lost` are exact for it, with watches
   allowed for. A replay is never cut short to fit.
2. Nobody stops receiving a thread that they wrote in or chose to follow, while they may read it.
3. Every thread is in exactly one channel, and that channel is in use.
4. Only a private channel's members can read its threads or receive its messages, even by a watch.
5. A private channel stays private, and no split, merger or move changes who may read a thread. Even
   a narrower channel is refused, since it would cut writers off from their threads.
6. Channels are split or merged only when an administrator accepts a proposal, and just as it says.
   Apart from that, a thread moves only when its starter or an administrator moves it. Either way,
   it keeps its messages and everyone's unread marks.
7. A message and the record of its deliveries never change, except that a recipient opens theirs.
8. Someone's unread count for a thread is the number of its deliveries that they haven't opened.
9. Until their watch ends, a watcher gets every later message by others under that label in that
   channel exactly once, through any splits and mergers.
10. Someone who is shut out can do nothing until an administrator lets them back, and letting them
    back revives no old session, code, subscription, private membership or watch.
11. A split, even one made by hand, drops someone from a part only if all of these are true:
    - They subscribed to the channel when it was proposed.
    - They had a useful delivery in the channel in the period. What they wrote doesn't count.
    - At least five of the part's messages were delivered to them.
    - They read neither the part, nor any of its topics of which they got or wrote five messages.
    - They use it less than half as much as their favorite part.
12. A review never proposes a merger whose `added` is over a tenth of its `deliveries`.
13. If all of a review's advice is accepted and the same period is reviewed again, with nothing else
    happening, the advice comes to an end.

## Other rules

### People
- Administrators come from `ADMIN_NAME`, so restart with a name that nobody has to add another.
- An administrator can shut out anyone but themselves. That takes the person off their channels, and
  ends the unused invitations that were made for them or by them.
- Someone who is shut out isn't listed and can't be added to a channel. Their name stays taken, and
  stays on what they wrote. Replies in open threads that they wrote in or followed are still
  delivered to them, and count in a replay.
- Someone who is let back has their password, role and unread marks. If they had never joined, they
  need a new invitation.
- People count toward the limit of 2,000 whether or not they've joined yet. An administrator from
  `ADMIN_NAME` is added even beyond the limits on people.

### Private channels
- Administrators manage private channels, but read their threads only as members, and move one only
  as a member of both channels.
- Someone who is taken off a private channel stops receiving its threads, even those that they wrote
  in or followed. They receive those again if they're put back.
- A private channel that has been replaced can be seen by its members at that time, even if they're
  later taken off every part. They see its name, topics, members and successors' ids. That ends
  if they're shut out, and they leave its list of members when they're let back.

### Threads and watches
- Replying doesn't clear unread marks. Opening a message that wasn't delivered to you isn't
  recorded.
- A thread that's moved by hand leaves its old channel's subscribers and watchers behind.
- A watch lasts until its holder ends it, is taken off that channel or is shut out, whether or not
  they subscribe. Starting or ending one is refused as subscribing is, and only then for a malformed
  label.

### Replays
- A replay takes what people wrote, followed and opened as it happened, up to when it's run. It
  counts a thread's past messages in the channel that holds it now, with the deliveries that were
  really made. It credits a plan with nothing for people who have already unsubscribed.
- A delivery that only a watch brought counts in `deliveries`, in `useful` and toward the limit on a
  replay. It plays no part in who reads a topic or a channel, who is dropped, or which watches are
  suggested. It can be `saved` or `lost`, if its recipient has since subscribed and is dropped.
- A topic's or a channel's readers are those who wrote, opened or answered at least a third of the
  messages in it that they wrote or received.
- A plan gets `too_large` only if nothing else is wrong with it.

### Splits
- Only main topics are grouped, from the busiest down, and a group's readers are those of its
  busiest topic. A topic with five or more messages starts a new group if, for each group so far,
  under half of those who read either read both. Other topics join the nearest.
- A split is proposed if it saves at least one delivery for every four useful ones, and loses at
  most a quarter of the useful ones and a quarter as many as it saves.
- A review's parts are in order of their busiest topics, and then by name, except that the earliest
  of those that drop the fewest people comes first. Each is named by the first 47 characters of the
  channel's name, and its busiest topic.
- A split suggests up to ten watches for each person whom it drops from any part. They're the main
  topics of the parts that the person keeps, ranked by the messages that they wrote or had a useful
  delivery of, and then by name. A topic with none isn't suggested, and one that they already watch
  may be.

### Mergers
- A merger is proposed for two channels that each have one audience and at least five messages in
  the period, if two thirds of those who read either read both. A channel with no readers is never
  proposed for one. A merger drops nobody, so it saves and loses nothing.
- A review doesn't propose a merger if it would propose splitting the merged channel over the same
  period, with the subscribers and watches of both. A plan made by hand can still merge them.
- A review takes the channels from the last by name to the first, and looks for each one's partner
  among those before it that have none yet. If the best would take their merger over the limit on a
  replay, add over a tenth or be split from it again, it goes on to the next best. Of two that are
  as good, it first tries the one that it has ruled out less often.

### The nightly review
- It runs at midnight UTC, over the four weeks that ended a day before.
- It doesn't propose anything for the same channels as a review's proposal, nightly or asked for,
  within four weeks of that one's making or its rejection. When that holds back a merger, it doesn't
  offer those channels another partner.
- A plan made by hand never holds it back, unless it was saved before the service recorded which
  proposals those were.

### Accepting a proposal
- A proposal is outdated after four weeks, or once one of its channels has been replaced.
- An acceptance moves the threads that its channels hold at that time. Each goes by its main topic,
  even if it was moved by hand before.
- A suggested subscription takes effect at once, since the counts describe that outcome. The member
  is shown it, and can subscribe or unsubscribe as they like.
- An acceptance can leave someone with over 20 watches in a channel. It moves those of people who
  don't subscribe too, but gives them no notice in their suggestions.
- A replaced channel takes no posts or subscribers, and names its successors in `replaced_by`. Posts
  aren't rerouted by label: a new channel's `topics` are only a guide.
