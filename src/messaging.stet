// Starting threads and writing in them. Callers have checked that the person may read the channel.
import error
import ./state { Message, MessageText, PersonId, Placement, State, Thread, Title, Topics }

pub fn add_thread(
  edit state: State,
  id: Str,
  channel_id: Str,
  title: Title,
  topics: Topics,
  now: Moment,
) {
  state.threads.insert(id, Thread { title, topics, last_post_at: now })
  state.placements.insert(id, Placement { channel: channel_id, main_topic: topics[0] })
}

// Returns the message's number in its thread, counting from 1.
pub fn post(
  edit state: State,
  thread_id: Str,
  author: PersonId,
  text: MessageText,
  now: Moment,
) -> Int {
  var thread = error.found(state.threads.get(thread_id))
  thread.message_count += 1
  thread.last_post_at = max(thread.last_post_at, now)
  number = thread.message_count
  state.threads.put(thread_id, thread)
  state.messages.insert((thread_id, number), Message { author, posted_at: now })
  state.texts.insert((thread_id, number), text)
  number
}
