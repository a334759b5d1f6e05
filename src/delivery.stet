// Who receives a message.
import ./state { Channel, Delivery, PersonId, Thread }

// `watchers` are those who watch any of the thread's labels in its channel.
pub fn deliveries_for(
  channel: Channel,
  thread: Thread,
  watchers: Set<PersonId>,
  author: PersonId,
) -> List<Delivery> {
  // Writers and followers receive it whatever they subscribe to, and the record says why.
  claim every person: PersonId {
    if person != author
        and channel.access.admits(person)
        and (thread.writers.has(person) or thread.followers.has(person)) {
      result.has(Delivery { person, reason: :involved })
    }
  }

  claim every person in channel.subscribers {
    if person != author and channel.access.admits(person) {
      result.any(sent => sent.person == person)
    }
  }

  claim every person in watchers {
    if person != author and channel.access.admits(person) {
      result.any(sent => sent.person == person)
    }
  }

  // Nothing from a private channel reaches an outsider.
  claim if channel.access is :private(members) {
    every sent in result { members.has(sent.person) }
  }

  // Nobody else receives it, and a replay can trust the reasons.
  claim every sent in result {
    sent.person != author
      and not sent.is_opened
      and if thread.writers.has(sent.person) or thread.followers.has(sent.person) {
        sent.reason is :involved
      } else if channel.subscribers.has(sent.person) {
        sent.reason is :subscribed
      } else {
        sent.reason is :watching and watchers.has(sent.person)
      }
  }

  // Nobody receives it twice.
  claim result.all_distinct(sent => sent.person)

  involved = thread.writers.union(thread.followers)
  var deliveries = List<Delivery>()
  audience = channel.subscribers.union(involved).union(watchers)
  for person in audience {
    invariant every sent in deliveries { not _rest.has(sent.person) }
    invariant every done in audience {
      if not _rest.has(done) and done != author and channel.access.admits(done) {
        deliveries.any(sent => sent.person == done)
          and if involved.has(done) { deliveries.has(Delivery { person: done, reason: :involved }) }
      }
    }

    if person != author and channel.access.admits(person) {
      deliveries.push(Delivery {
        person,
        reason: if involved.has(person) {
          :involved
        } else if channel.subscribers.has(person) {
          :subscribed
        } else {
          :watching
        },
      })
    }
  }

  deliveries
}
