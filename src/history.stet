// What happened in a channel during a period, as plain values that a replay can work on.
import ./slug { Slug }
import ./state { Channel, PersonId, Reason, State }

// It includes `from`, but not `until`.
pub data Period { from: Moment, until: Moment }

pub fn Period.has(self, time: Moment) -> Bool { @from <= time < @until }

// A delivery was useful if its recipient has opened it, or wrote in the thread after it.
pub data PastDelivery { person: PersonId, reason: Reason, was_useful: Bool }

pub data PastMessage { main_topic: Slug, author: PersonId, deliveries: List<PastDelivery> }

// A channel as it is now, with the messages that were posted in its threads during a period.
pub data History { id: Text, channel: Channel, messages: List<PastMessage> }

pub fn of_channel(state: State, id: Str, take channel: Channel, period: Period) -> History {
  var messages = List<PastMessage>()
  for row in state.placements.all_with_key(it => it.channel, id) {
    thread_id = row.key()
    last_post_at = state.threads.read(thread_id, thread => thread.last_post_at)
      else panic("only a thread is placed")
    if last_post_at >= period.from {
      messages.append(of_thread(state, thread_id, row.value().main_topic, period))
    }
  }

  History { id, channel, messages }
}

fn of_thread(state: State, id: Str, main_topic: Slug, period: Period) -> List<PastMessage> {
  var messages = List<PastMessage>(), later_writers = Set<PersonId>()
  for row in state.messages.all().under(id).reversed() {
    message = row.value()
    if period.has(message.posted_at) {
      deliveries = message.deliveries.map(sent => PastDelivery {
        person: sent.person,
        reason: sent.reason,
        was_useful: sent.is_opened or later_writers.has(sent.person),
      })

      messages.push(PastMessage { main_topic, author: message.author, deliveries })
    }

    later_writers.add(message.author)
  }

  messages
}
