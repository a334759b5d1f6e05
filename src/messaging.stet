// Writing in threads and opening them. Callers have checked that the person may read the channel.
import error
import ./delivery
import ./state { Message, MessageText, PersonId, Placement, State, Thread, Title, Topics, Unread }

pub fn add_thread(
  edit state: State,
  id: Str,
  channel_id: Str,
  title: Title,
  topics: Topics,
  now: Moment,
) {
  state.threads.insert(id, Thread { title, topics, last_post_at: now })
  state.placements.insert(id, Placement { channel: channel_id, main_topic: topics[0] })
}

// Delivers a message, and returns its number in its thread, counting from 1.
pub fn post(
  edit state: State,
  thread_id: Str,
  author: PersonId,
  text: MessageText,
  now: Moment,
) -> Int {
  var thread = error.found(state.threads.get(thread_id))
  (_, channel) = state.home_of(thread_id)
  deliveries = delivery.deliveries_for(channel, thread, author)
  for sent in deliveries {
    count = state.unread_count(sent.person, thread_id) + 1
    state.unread.put((Int(sent.person), thread_id), Unread { count, latest_at: now })
  }

  thread.writers.add(author)
  thread.message_count += 1
  thread.last_post_at = max(thread.last_post_at, now)
  number = thread.message_count
  state.threads.put(thread_id, thread)
  state.messages.insert((thread_id, number), Message { author, posted_at: now, deliveries })
  state.texts.insert((thread_id, number), text)
  number
}

// Records that someone has been shown a message, and returns whether it was unread for them.
pub fn open(edit state: State, thread_id: Str, number: Int, reader: PersonId) -> Bool {
  var message = error.found(state.messages.get((thread_id, number)))
  at = message.deliveries.find_where(sent => sent.person == reader and not sent.is_opened)
    else return false
  message.deliveries[at].is_opened = true
  state.messages.put((thread_id, number), message)

  key = (Int(reader), thread_id)
  unread = state.unread.get(key) else panic("a delivery counts as unread until it's opened")
  if unread.count == 1 {
    state.unread.remove(key)
  } else {
    state.unread.put(key, Unread { ..unread, count: unread.count - 1 })
  }

  true
}

pub fn set_following(edit state: State, thread_id: Str, person: PersonId, is_following: Bool) {
  var thread = error.found(state.threads.get(thread_id))
  if is_following { thread.followers.add(person) } else { thread.followers.swap_remove(person) }
  state.threads.put(thread_id, thread)
}
