// What happened in a channel during a period, as plain values that a replay can work on.
import ./slug { Slug }
import ./state { Channel, Message, PersonId, Placement, Reason, State, Topics, message_count }
import ./watching { WatchLists }

// The largest replay, in deliveries. Each takes 16 bytes, and a request's replay may use 1 GiB.
pub const max_replay = 40_000_000

// The limit that a server runs with, which its operator may set below `max_replay`.
pub data ReplayLimit { size: Int }

pub const week = 24h * 7

// It includes `from`, but not `until`.
pub data Period { from: Moment, until: Moment }

pub fn Period.has(self, time: Moment) -> Bool { @from <= time < @until }

// A delivery was useful if its recipient has opened it, or wrote in the thread after it.
pub data PastDelivery { person: PersonId, reason: Reason, was_useful: Bool }

// A thread's messages share its labels, or a replay of many small ones would outgrow its memory.
pub data PastMessage {
  main_topic: Slug,
  labels: Frozen<Topics>,
  author: PersonId,
  deliveries: List<PastDelivery>,
}

// What it counts for toward the limit on a replay. Its own record counts as 20 deliveries.
fn PastMessage.size(self) -> Int { @deliveries.size + 20 }

// Its author, and those who got it as writers or followers. No subscription matters to them.
pub fn PastMessage.involved(self) -> List<PersonId> {
  @deliveries.filter(sent => sent.reason is :involved).map(sent => sent.person) + [@author]
}

// A channel as it is now, with the messages that were posted in its threads during a period.
// Only this module can make one.
pub type History {
  pub readonly id: Text,
  pub readonly channel: Channel,
  pub readonly watches: WatchLists,
  pub readonly period: Period,
  pub readonly messages: List<PastMessage>,
}

pub fn History.size(self) -> Int { @messages.sum(message => message.size()) }

pub spec fn History.is_from(self, state: State) -> Bool {
  @messages == stored_messages(state, @id, @period)
    and watching.are_stored(@watches, state.watches, @id)
}

// What a history has to hold: each stored message of the period, in each of the channel's threads.
pub spec fn stored_messages(state: State, channel_id: Text, period: Period) -> [PastMessage] {
  threads_in(state, channel_id)
    .flat_map(((id, place)) => stored_since(state, id, place.main_topic, period, 1))
}

spec fn threads_in(state: State, channel_id: Text) -> [(Text, Placement)] {
  state.placements.entries().filter(((_, place)) => place.channel == channel_id)
}

// A thread's messages of the period, from its last one back to the one with this number.
spec fn stored_since(
  state: State,
  id: Text,
  main_topic: Slug,
  period: Period,
  number: Int,
) -> [PastMessage] {
  decreases message_count(state.threads, id) + 1 - number

  if not (1 <= number <= message_count(state.threads, id)) { return [] }
  later = stored_since(state, id, main_topic, period, number + 1)
  message = state.messages.row((id, number)) else return later
  thread = state.threads.row(id) else return later
  if not (period.from <= message.posted_at < period.until) { return later }
  later + [
    PastMessage {
      main_topic,
      labels: Frozen.of(thread.topics),
      author: message.author,
      deliveries: message.deliveries.map(sent => PastDelivery {
        person: sent.person,
        reason: sent.reason,
        was_useful: sent.is_opened or wrote_after(state, id, number, sent.person),
      }),
    },
  ]
}

spec fn wrote_after(state: State, id: Text, number: Int, person: PersonId) -> Bool {
  any later in 1..=message_count(state.threads, id) {
    later > number and state.messages.row((id, later))?.author == person
  }
}

// Returns none if its size would be over `limit`, and stops reading as soon as it knows that.
pub fn of_channel(
  state: State,
  id: Str,
  take channel: Channel,
  period: Period,
  limit: Int,
) -> History? {
  claim if result is some(past) { past.id == id and past.period == period }
  claim if state.is_consistent() and result is some(past) { past.is_from(state) }

  var messages = List<PastMessage>(), room = limit
  threads = placed_in(state, id)
  for done, (thread_id, place) in threads {
    invariant if state.is_consistent() {
      messages == threads[..done].flat_map(
        ((each, where_it_is)) => stored_since(state, each, where_it_is.main_topic, period, 1)
      )
    }

    messages.append(try of_thread(state, thread_id, place.main_topic, period, edit room))
  }

  History { id, channel, watches: watching.in_channel(state.watches, id), period, messages }
}

// The messages of several channels together. It takes the histories, so as not to copy them.
pub fn all_messages(take sources: List<History>) -> List<PastMessage> {
  var messages = List<PastMessage>()
  for source in take sources { messages.append(take source.messages) }
  messages
}

fn placed_in(state: State, channel_id: Str) -> List<(Text, Placement)> {
  claim result == threads_in(state, channel_id)

  found = state.placements.all_with_key(it => it.channel, channel_id).to_list()
  proof same_members_sorted(found, threads_in(state, channel_id), (a, b) => a.0 < b.0)
  found
}

proof fn none_since_last_post(
  state: State,
  id: Text,
  main_topic: Slug,
  period: Period,
  number: Int,
) {
  require state.is_consistent()
  require state.threads.row(id) is some(thread) and thread.last_post_at < period.from
  decreases message_count(state.threads, id) + 1 - number
  claim stored_since(state, id, main_topic, period, number) == []

  if 1 <= number <= message_count(state.threads, id) {
    none_since_last_post(state, id, main_topic, period, number + 1)
  }
}

// Takes the messages' size off `room`, and returns none if they don't fit in it.
fn of_thread(
  state: State,
  id: Str,
  main_topic: Slug,
  period: Period,
  edit room: Int,
) -> List<PastMessage>? {
  claim if state.is_consistent() and result is some(found) {
    found == stored_since(state, id, main_topic, period, 1)
  }

  (last_post_at, labels) = state.threads.read(
    id,
    thread => (thread.last_post_at, Frozen.of(thread.topics)),
  ) else panic("only a thread is placed")
  if last_post_at < period.from {
    proof if state.is_consistent() { none_since_last_post(state, id, main_topic, period, 1) }
    return some([])
  }

  var messages = List<PastMessage>(), later_writers = Set<PersonId>()
  spec var number = message_count(state.threads, id)
  for row in state.messages.all().under(id).reversed() {
    invariant if state.is_consistent() {
      0 <= number <= message_count(state.threads, id)
        and every other: Int { _rest.rows_left().has((id, other)) == (1 <= other <= number) }
    }

    invariant if state.is_consistent() {
      every person: PersonId {
        later_writers.has(person) == wrote_after(state, id, number, person)
      }
    }

    invariant if state.is_consistent() {
      messages == stored_since(state, id, main_topic, period, number + 1)
    }

    message = row.value()
    prove if state.is_consistent() { identical(state.messages.row((id, number)), some(message)) }
    if period.has(message.posted_at) {
      deliveries = message.deliveries.map(sent => PastDelivery {
        person: sent.person,
        reason: sent.reason,
        was_useful: sent.is_opened or later_writers.has(sent.person),
      })

      past = PastMessage { main_topic, labels, author: message.author, deliveries }
      room -= past.size()
      if room < 0 { return none }
      messages.push(past)
    }

    later_writers.add(message.author)
    spec number -= 1
  }

  messages
}
