# Notes

## Open questions
- **Does a suggested subscription take effect before its member answers?** Here it does, as soon as
  an administrator accepts, since the counts describe that outcome. The member is shown the
  suggestion, and can subscribe or unsubscribe as they like.
- **What if someone is taken off a private channel in which they wrote or followed a thread?** Two
  rules meet, and privacy wins: they stop receiving it. They receive it again if they're put back.
- **Which of a thread's labels decides where it goes?** The first, which is its main topic. Only
  main topics are grouped. The other labels describe the thread.
- **When is a channel "wider"?** Whenever it has a reader that the private one lacks. A narrower one
  would cut writers off from their threads, so channels merge only if the same people may read them.

## Rules that must always hold
1. A proposal's counts of saved and lost deliveries are exact for the period that it replayed.
2. Nobody stops receiving a thread that they wrote in or chose to follow, while they may read it.
3. Every thread is in exactly one channel, and that channel is in use.
4. A private channel is never merged into a wider one: moving a thread never changes who may read it.
5. A thread that moves keeps its messages and everyone's unread marks.
6. Only a private channel's members can read its threads.
7. Channels are only split or merged when an administrator accepts a proposal.
