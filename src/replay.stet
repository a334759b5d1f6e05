// Measures a new division by replaying past messages through it. What people wrote, followed and
// opened is taken as it happened, and what they watch as it is now.
import ./audience { Audience }
import ./history { History, PastDelivery, PastMessage }
import ./plan { Part, Parts, part_for }
import ./slug { Slug }
import ./state { PersonId }
import ./watching { WatchLists }

pub data Counts {
  messages: Int = 0,
  deliveries: Int = 0,  // that were really made
  useful: Int = 0,      // of those
  saved: Int = 0,       // unwanted deliveries that wouldn't have been made
  lost: Int = 0,        // useful deliveries that wouldn't have been made
  added: Int = 0,       // deliveries that a merger would add to today's subscriptions and watches
}

// How many of these messages' deliveries the new division would withhold, among those that were
// useful or those that weren't. `held` are the watches in their channel.
pub spec fn withheld(
  messages: [PastMessage],
  held: WatchLists,
  parts: Parts,
  suggested: WatchLists,
  useful: Bool,
) -> Int {
  messages.sum(message => message.deliveries.count(sent => {
    sent.was_useful == useful
      and sent.reason is not :involved
      and parts[part_for(parts, message.main_topic)].dropped.has(sent.person)
      and not any label in message.labels.value {
        (held.get(sent.person) is some(own) and own.has(label))
          or (suggested.get(sent.person) is some(new) and new.has(label))
      }
  }))
}

// It never takes credit for more unwanted deliveries than there were.
spec fn Counts.is_possible(self) -> Bool {
  0 <= @saved <= @deliveries - @useful and 0 <= @lost <= @useful
}

pub fn measure(sources: [History], parts: Parts, suggested: WatchLists = Map()) -> Counts {
  claim result.saved
    == sources.sum(source => withheld(source.messages, source.watches, parts, suggested, false))
  claim result.lost
    == sources.sum(source => withheld(source.messages, source.watches, parts, suggested, true))
  claim result.messages == sources.sum(source => source.messages.size)
  claim result.is_possible()

  merged = audience.merged(sources)
  var counts = Counts {}
  for at, source in sources {
    invariant counts.saved
      == sources[..at].sum(done => withheld(done.messages, done.watches, parts, suggested, false))
    invariant counts.lost
      == sources[..at].sum(done => withheld(done.messages, done.watches, parts, suggested, true))
    invariant counts.messages == sources[..at].sum(done => done.messages.size)

    counts.add_channel(source.messages, source.watches, parts, suggested)
    counts.added += added(source, merged)
  }

  counts
}

fn Counts.add_channel(
  edit self,
  messages: [PastMessage],
  held: WatchLists,
  parts: Parts,
  suggested: WatchLists,
) {
  claim @saved == old @saved + withheld(messages, held, parts, suggested, false)
  claim @lost == old @lost + withheld(messages, held, parts, suggested, true)
  claim @messages == old @messages + messages.size
  claim if (old self).is_possible() { @is_possible() }

  for at, message in messages {
    invariant @saved == old @saved + withheld(messages[..at], held, parts, suggested, false)
    invariant @lost == old @lost + withheld(messages[..at], held, parts, suggested, true)
    invariant if (old self).is_possible() { @is_possible() }

    part = parts[part_for(parts, message.main_topic)]
    @messages += 1
    @deliveries += message.deliveries.size
    @useful += message.deliveries.count(sent => sent.was_useful)
    @saved += message.deliveries.count(
      sent => not sent.was_useful and is_withheld(sent, message, part, held, suggested)
    )
    @lost += message.deliveries.count(
      sent => sent.was_useful and is_withheld(sent, message, part, held, suggested)
    )
  }
}

fn is_withheld(
  sent: PastDelivery,
  message: PastMessage,
  part: Part,
  held: WatchLists,
  suggested: WatchLists,
) -> Bool {
  sent.reason is not :involved
    and part.dropped.has(sent.person)
    and not brings(suggested, sent.person, message.labels.value)
    and not brings(held, sent.person, message.labels.value)
}

fn brings(watches: WatchLists, person: PersonId, labels: [Slug]) -> Bool {
  watches.get(person) is some(own) and labels.any(label => own.has(label))
}

// How many more deliveries a channel's messages would have with the merged channel's audience.
fn added(source: History, merged: Audience) -> Int {
  today = audience.of(source)
  if today == merged { return 0 }
  newcomers = merged.subscribers.difference(today.subscribers)
  source.messages.sum(message => {
    reached = today.reached_anyway(message)
    newcomers.count(person => not reached.has(person))
      + merged.watchers_of(message).count(person => not reached.has(person))
  })
}
