// Writing in threads and opening them. Callers have checked that the person may read the channel.
import error
import ./delivery
import ./state {
  Delivery, Message, MessageText, PersonId, Placement, State, Thread, Title, Topics, Unread,
  UnreadMarks, marks, unopened_after_saving, unopened_among, unopened_in,
}
import ./watching

pub fn add_thread(
  edit state: State,
  id: Str,
  channel_id: Str,
  title: Title,
  topics: Topics,
  now: Moment,
) {
  claim if (old state).is_consistent() { state.is_consistent() }

  state.threads.insert(id, Thread { title, topics, last_post_at: now })
  state.placements.insert(id, Placement { channel: channel_id, main_topic: topics[0] })
}

// Delivers a message, and returns its number in its thread, counting from 1.
pub fn post(
  edit state: State,
  thread_id: Str,
  author: PersonId,
  text: MessageText,
  now: Moment,
) -> Int {
  claim if succeeds and (old state).is_consistent() { state.is_consistent() }

  var thread = error.found(state.threads.get(thread_id))
  (channel_id, channel) = state.home_of(thread_id)
  watchers = watching.watchers(state.watches, channel_id, thread.topics)
  deliveries = delivery.deliveries_for(channel, thread, watchers, author)
  mark_unread(edit state.unread, thread_id, deliveries, now)

  thread.writers.add(author)
  thread.message_count += 1
  thread.last_post_at = max(thread.last_post_at, now)
  number = thread.message_count
  state.threads.put(thread_id, thread)
  state.messages.insert((thread_id, number), Message { author, posted_at: now, deliveries })
  state.texts.insert((thread_id, number), text)
  proof unopened_after_saving((old state).messages, state.messages, (thread_id, number))
  number
}

fn mark_unread(edit unread: UnreadMarks, thread_id: Str, deliveries: [Delivery], now: Moment) {
  proved require every sent in deliveries { not sent.is_opened }
  claim every id: Text {
    every person: PersonId {
      marks(unread, person, id)
        == marks(old unread, person, id)
          + if id == thread_id { unopened_among(deliveries, person) } else { 0 }
    }
  }

  for done, sent in deliveries {
    invariant every id: Text {
      every person: PersonId {
        marks(unread, person, id)
          == marks(old unread, person, id)
            + if id == thread_id { unopened_among(deliveries[..done], person) } else { 0 }
      }
    }

    key = (Int(sent.person), thread_id)
    count = (unread.get(key)?.count else 0) + 1

    // If a put replaced the row, the store would scan the index entries that all the earlier
    // replies had left behind. A removal doesn't. test/busy_thread.py times this.
    unread.remove(key)
    unread.insert(key, Unread { count, latest_at: now })
  }
}

// Records that someone has been shown a message, and returns whether it was unread for them.
pub fn open(edit state: State, thread_id: Str, number: Int, reader: PersonId) -> Bool {
  claim if (old state).is_consistent() { state.is_consistent() }
  claim if succeeds {
    result == (unopened_in((old state).messages.row((thread_id, number)), reader) > 0)
      and marks(state.unread, reader, thread_id)
        == marks((old state).unread, reader, thread_id) - Int(result)
  }

  var message = error.found(state.messages.get((thread_id, number)))
  at = message.deliveries.find_where(sent => sent.person == reader and not sent.is_opened)
    else return false
  message.deliveries[at].is_opened = true
  state.messages.put((thread_id, number), message)
  proof unopened_after_saving((old state).messages, state.messages, (thread_id, number))

  key = (Int(reader), thread_id)

  // So the panic below can't happen.
  prove if (old state).is_consistent() { state.unread.row(key) is not none }

  unread = state.unread.get(key) else panic("a delivery counts as unread until it's opened")
  if unread.count == 1 {
    state.unread.remove(key)
  } else {
    state.unread.put(key, Unread { ..unread, count: unread.count - 1 })
  }

  true
}

pub fn set_following(edit state: State, thread_id: Str, person: PersonId, is_following: Bool) {
  var thread = error.found(state.threads.get(thread_id))
  if is_following { thread.followers.add(person) } else { thread.followers.swap_remove(person) }
  state.threads.put(thread_id, thread)
}
