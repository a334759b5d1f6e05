// Who would get a past message by today's subscriptions and watches, in its own channel or once
// several are merged.
import ./history { History, PastMessage }
import ./slug { Slug }
import ./state { PersonId }
import ./watching { WatchLists }

// `watchers` are by label, and leave out the subscribers.
pub data Audience { subscribers: Set<PersonId> = Set(), watchers: Map<Slug, Set<PersonId>> = Map() }

pub fn of(source: History) -> Audience {
  var audience = Audience { subscribers: source.channel.subscribers }
  audience.add_watchers(source)
  audience
}

pub fn merged(sources: [History]) -> Audience {
  var audience = Audience { subscribers: subscribers_of(sources) }
  for source in sources { audience.add_watchers(source) }
  audience
}

pub fn subscribers_of(sources: [History]) -> Set<PersonId> {
  var subscribers = Set<PersonId>()
  for source in sources { subscribers.add_all(source.channel.subscribers) }
  subscribers
}

// What each person would hold. Unlike `watchers`, this has the subscribers' watches, which matter
// only if a split drops them.
pub fn watches_of(sources: [History]) -> WatchLists {
  var held = WatchLists()
  for source in sources {
    for person, labels in source.watches { held.get_or_insert(person, Set()).add_all(labels) }
  }

  held
}

fn Audience.add_watchers(edit self, source: History) {
  for person, labels in source.watches {
    if @subscribers.has(person) { continue }
    for label in labels { @watchers.get_or_insert(label, Set()).add(person) }
  }
}

pub fn Audience.watchers_of(self, message: PastMessage) -> Set<PersonId> {
  var found = Set<PersonId>()
  for label in message.labels.value { found.add_all(@watchers.get(label) else continue) }
  found
}

// Those for whom a new subscription or watch would add nothing to this message, if they aren't
// subscribers already.
pub fn Audience.reached_anyway(self, message: PastMessage) -> Set<PersonId> {
  var reached = @watchers_of(message)
  reached.extend(message.involved())
  reached
}
