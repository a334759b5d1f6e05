// Who receives a message.
import ./state { Channel, Delivery, PersonId, Thread }

pub fn deliveries_for(channel: Channel, thread: Thread, author: PersonId) -> List<Delivery> {
  // Writers and followers receive it whatever they subscribe to, and the record says why.
  claim every person: PersonId {
    if person != author
        and channel.access.admits(person)
        and (thread.writers.has(person) or thread.followers.has(person)) {
      result.has(Delivery { person, reason: :involved })
    }
  }

  claim every person in channel.subscribers {
    if person != author and channel.access.admits(person) {
      result.any(sent => sent.person == person)
    }
  }

  // Nothing from a private channel reaches an outsider.
  claim if channel.access is :private(members) {
    every sent in result { members.has(sent.person) }
  }

  involved = thread.writers.union(thread.followers)
  var deliveries = List<Delivery>()
  for person in channel.subscribers.union(involved) {
    if person != author and channel.access.admits(person) {
      deliveries.push(Delivery {
        person,
        reason: if involved.has(person) { :involved } else { :subscribed },
      })
    }
  }

  deliveries
}
