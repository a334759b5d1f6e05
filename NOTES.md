# Notes

## Open questions
None.

## Rules that must always hold
1. A proposal's counts of saved and lost deliveries are exact for the period that it replayed, with
   watches allowed for.
2. Nobody stops receiving a thread that they wrote in or chose to follow, while they may read it.
3. Every thread is in exactly one channel, and that channel is in use.
4. A private channel is never merged into a wider one: it stays private. A thread never moves
   between channels that different people may read, even to a narrower one.
5. A thread that moves keeps its messages and everyone's unread marks.
6. Only a private channel's members can read its threads.
7. Channels are only split or merged when an administrator accepts a proposal, and just as it says.
8. A message and the record of its deliveries never change, except that a recipient opens theirs.
9. Someone's unread count for a thread is the number of its deliveries that they haven't opened.
10. A review never proposes a merger whose `added` is over a tenth of its `deliveries`.
11. A proposal's counts cover its whole period. A replay is never cut short to fit.
12. Someone who is shut out can do nothing until an administrator lets them back, and letting them
    back revives no old session, code, private membership or watch.
13. Until their watch ends, a watcher gets every later message by others under that label in that
    channel exactly once, through any splits and mergers.
14. A watch never brings anything from a private channel to someone outside it.
15. Apart from splits and mergers, a thread moves only when its starter or an administrator moves it.
16. If all of a review's advice is accepted and the same period is reviewed again, with nothing else
    happening, the advice comes to an end.
17. Nobody is dropped from a part if they got fewer than five of its messages, or opened and answered
    nothing in its channel.

## Other rules
- A thread's first label is its main topic, and decides where a split puts it, even if it was moved
  by hand before. Only main topics are grouped. The other labels describe the thread, and bring it
  to their watchers.
- A thread that's moved by hand leaves its old channel's subscribers and watchers behind. The move
  delivers nothing, and changes no subscription or watch.
- An administrator moves a private thread only as a member of both channels.
- A replay counts a thread's past messages in the channel that holds it now, with the deliveries that
  were really made. A saved proposal keeps its counts after a move, and accepting it moves the
  threads that its channels hold at that time.
- A watch lasts until its holder ends it, is taken off that channel or is shut out. Subscribing and
  unsubscribing leave it alone. Starting or ending one is refused as subscribing is, and only then
  for a malformed label.
- An acceptance can leave someone with over 20 watches in a channel. It moves those of people who
  don't subscribe too, but gives them no notice in their suggestions.
- A delivery that only a watch brought counts in `deliveries`, in `useful` and toward the limit on a
  replay. It plays no part in who reads a topic or a channel, who is dropped, or which watches are
  suggested. It can be `saved` or `lost`, if its recipient has since subscribed and is dropped.
- A topic's or a channel's readers are those who wrote, opened or answered at least a third of the
  messages in it that they wrote or received. Opening a message that wasn't delivered to you isn't
  recorded.
- Topics are grouped from the busiest down, and a group's readers are those of its busiest topic. A
  topic with five or more messages starts a new group if, for each group so far, under half of those
  who read either read both. Other topics join the nearest. A split has at most 12 parts.
- A split's first part also takes the threads whose main topic no part lists. In a review's
  split, that's the part that drops the fewest people, and a tie goes to the one with the busier
  topic. The rest are in order of their busiest topics, and then by name. A plan made by hand keeps
  its order.
- A review names each part by the first 47 characters of the channel's name, and its busiest topic.
- Someone is dropped from a part only if at least five of its messages were delivered to them, they
  read neither it nor any topic of which they got or wrote five, and they use it less than half as
  much as their favorite part. Someone who had no useful delivery in the channel in the period keeps
  every part, whatever they wrote, as does anyone who wasn't a subscriber when it was proposed. All
  of that goes for a plan made by hand too.
- A split suggests up to ten watches for each person whom it drops from any part. They're the main
  topics of the parts that the person keeps, ranked by the messages that they wrote or had a useful
  delivery of, and then by name. A topic with none isn't suggested, and one that they already watch
  may be. If they still subscribe on acceptance, they get those in every part that drops them.
- A delivery isn't `saved` or `lost` if a suggested watch would preserve it, or one that the person
  holds in the channel at the time of measuring. A proposal from before there were watches suggests
  none, and keeps its counts.
- A split is proposed if it saves at least one delivery for every four useful ones, and loses at most
  a quarter of the useful ones and a quarter as many as it saves.
- A merger is proposed for two channels that each have one audience and at least five messages in
  the period, if two thirds of those who read either read both, and it adds at most a tenth to their
  deliveries. It drops nobody, so it saves and loses nothing. A channel with no readers is never
  proposed for one.
- A review doesn't propose a merger if it would propose splitting the merged channel over the same
  period, with the subscribers and watches of both. A plan made by hand can still merge them.
- A channel is "wider" than a private one if it has a reader that the private one lacks. A narrower
  one would cut writers off from their threads, so channels merge only if the same people may read
  them.
- A replay takes what people wrote, followed and opened as it happened, up to when it's run. It
  credits a plan with nothing for people who have already unsubscribed.
- If a channel's best partner would take their merger over the limit on a replay, add over a tenth
  or be split from it again, a review goes on to the next best. It takes the channels from the last
  by name to the first, and looks for each one's partner among those before it that have none yet.
  Of two that are as good, it first tries the one that it has ruled out less often.
- A plan gets `too_large` only if nothing else is wrong with it.
- The nightly review runs at midnight UTC, over the four weeks that ended a day before. It doesn't
  propose anything for the same channels as a review's proposal, nightly or asked for, within four
  weeks of that one's making or its rejection. A plan made by hand never holds it back, unless it was
  saved before the service recorded which proposals those were.
- When the nightly review holds back a merger, it doesn't offer those channels another partner.
- A merger made by hand is saved even if its channels together have over 50,000 threads. Accepting
  it then gets 409.
- A proposal is outdated after four weeks, or once one of its channels has been replaced.
- A suggested subscription takes effect as soon as an administrator accepts, since the counts
  describe that outcome. The member is shown it, and can subscribe or unsubscribe as they like.
- A replaced channel takes no posts or subscribers, and names its successors in `replaced_by`. Posts
  aren't rerouted by label: a new channel's `topics` are only a guide.
- A private channel that has been replaced can be seen by its members at that time, even if they're
  later taken off every part. They see its name, topics, members and successors' ids. That ends
  if they're shut out, and they leave its list of members when they're let back.
- Someone who is taken off a private channel stops receiving its threads, even those that they wrote
  in or followed. They receive those again if they're put back.
- Nobody is sent their own message. Replying doesn't clear unread marks, and a writer can't leave a
  thread.
- Administrators manage private channels, but read their threads only as members. They come from
  `ADMIN_NAME`, so restart with a name that nobody has to add another.
- An administrator may see the proposals for a private channel that they aren't in. A proposal shows
  its main topics, its counts of messages and openings, who ignores which part and which topics
  those people use most, but no title or text. They can also add themselves as a member, and nobody
  is told.
- An administrator can shut out anyone but themselves, even another administrator. That also ends
  the unused invitations that were made for that person, or by them. It's one change, so with
  about 4,000 channels of 2,000 people it fails with 413 `over_memory`.
- Someone who is shut out is taken off their channels, isn't listed and can't be added to one. Their
  name stays taken, and stays on what they wrote. Replies in open threads that they wrote in or
  followed are still delivered to them, and count in a replay.
- Someone who is let back has their password, role and unread marks, and no subscription, watch or
  private channel. If they had never joined, they need a new invitation.
- There can be 2,000 people who aren't shut out, whether or not they've joined yet, and 10,000 in
  all. Going over either gets 507 `full`. An administrator from `ADMIN_NAME` is added even so.
- The other limits are 50,000 threads in a channel, and for a thread a title of 200 characters and
  five labels. A message has up to 8,000 characters, and a request's body 128 KiB. A replay that an
  administrator asks for gets a minute and 1 GiB, and fails if it needs more. A review's channels
  share that minute, or five at night.
