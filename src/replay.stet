// Measures a new division by replaying past messages through it. What people wrote, followed and
// opened is taken as it happened, and what they watch as it is now.
import ./audience { Audience }
import ./history { History, PastMessage }
import ./plan { Parts, part_for }
import ./slug { Slug }
import ./state { PersonId, Watches }
import ./watching { WatchLists, are_stored, is_watching }

pub data Counts {
  messages: Int = 0,
  deliveries: Int = 0,  // that were really made
  useful: Int = 0,      // of those
  saved: Int = 0,       // unwanted deliveries that wouldn't have been made
  lost: Int = 0,        // useful deliveries that wouldn't have been made
  added: Int = 0,       // deliveries that a merger would add to today's subscriptions and watches
}

// How many of these messages' deliveries the new division would withhold, among those that were
// useful or those that weren't.
pub spec fn withheld(
  messages: [PastMessage],
  watches: Watches,
  channel_id: Text,
  parts: Parts,
  suggested: WatchLists,
  useful: Bool,
) -> Int {
  messages.sum(message => withheld_of(message, watches, channel_id, parts, suggested, useful))
}

spec fn withheld_of(
  message: PastMessage,
  watches: Watches,
  channel_id: Text,
  parts: Parts,
  suggested: WatchLists,
  useful: Bool,
) -> Int {
  message.deliveries.count(sent => {
    sent.was_useful == useful
      and sent.reason is not :involved
      and parts[part_for(parts, message.main_topic)].dropped.has(sent.person)
      and not any label in message.labels.value {
        is_watching(watches, channel_id, sent.person, label)
          or (suggested.get(sent.person) is some(new) and new.has(label))
      }
  })
}

// It never takes credit for more unwanted deliveries than there were.
spec fn Counts.is_possible(self) -> Bool {
  0 <= @saved <= @deliveries - @useful and 0 <= @lost <= @useful
}

pub fn measure(sources: [History], parts: Parts, suggested: WatchLists = Map()) -> Counts {
  claim every watches: Watches {
    if every source in sources { are_stored(source.watches, watches, source.id) } {
      result.saved == sources.sum(
        source => withheld(source.messages, watches, source.id, parts, suggested, false)
      )
        and result.lost == sources.sum(
          source => withheld(source.messages, watches, source.id, parts, suggested, true)
        )
    }
  }

  claim result.messages == sources.sum(source => source.messages.size)
  claim result.is_possible()

  merged = audience.merged(sources)
  var counts = Counts {}
  for at, source in sources {
    invariant every watches: Watches {
      if every given in sources { are_stored(given.watches, watches, given.id) } {
        counts.saved == sources[..at].sum(
          done => withheld(done.messages, watches, done.id, parts, suggested, false)
        )
          and counts.lost == sources[..at].sum(
            done => withheld(done.messages, watches, done.id, parts, suggested, true)
          )
      }
    }

    counts.add_messages(source.messages, source.watches, parts, suggested)
    counts.added += added(source, merged)
  }

  counts
}

// Measures a split of a channel that doesn't exist yet, where people would hold the watches `held`.
pub fn measure_messages(
  messages: [PastMessage],
  held: WatchLists,
  parts: Parts,
  suggested: WatchLists,
) -> Counts {
  var counts = Counts {}
  counts.add_messages(messages, held, parts, suggested)
  counts
}

fn Counts.add_messages(
  edit self,
  messages: [PastMessage],
  held: WatchLists,
  parts: Parts,
  suggested: WatchLists,
) {
  claim every watches: Watches, id: Text {
    if are_stored(held, watches, id) {
      @saved == old @saved + withheld(messages, watches, id, parts, suggested, false)
        and @lost == old @lost + withheld(messages, watches, id, parts, suggested, true)
    }
  }

  claim @messages == old @messages + messages.size
  claim if (old self).is_possible() { @is_possible() }

  for message in messages {
    @messages += 1
    @deliveries += message.deliveries.size
    @useful += message.deliveries.count(sent => sent.was_useful)
    @saved += count_withheld(message, held, parts, suggested, false)
    @lost += count_withheld(message, held, parts, suggested, true)
  }
}

fn count_withheld(
  message: PastMessage,
  held: WatchLists,
  parts: Parts,
  suggested: WatchLists,
  useful: Bool,
) -> Int {
  claim every watches: Watches, id: Text {
    if are_stored(held, watches, id) {
      result == withheld_of(message, watches, id, parts, suggested, useful)
    }
  }

  part = parts[part_for(parts, message.main_topic)]
  message.deliveries.count(sent => {
    sent.was_useful == useful
      and sent.reason is not :involved
      and part.dropped.has(sent.person)
      and not brings(suggested, sent.person, message.labels.value)
      and not brings(held, sent.person, message.labels.value)
  })
}

fn brings(watches: WatchLists, person: PersonId, labels: [Slug]) -> Bool {
  watches.get(person) is some(own) and labels.any(label => own.has(label))
}

// How many more deliveries a channel's messages would have with the merged channel's audience.
fn added(source: History, merged: Audience) -> Int {
  today = audience.of(source)
  if today == merged { return 0 }
  newcomers = merged.subscribers.difference(today.subscribers)
  source.messages.sum(message => {
    reached = today.reached_anyway(message)
    newcomers.count(person => not reached.has(person))
      + merged.watchers_of(message).count(person => not reached.has(person))
  })
}
