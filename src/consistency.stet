// What's always true of the stored data as a whole. A new server starts out this way, and
// rules.stet proves that every change keeps it so. None of this runs, since checking would read
// whole threads.
part of state

// Its terms take tables and not the State, so a change to any other table plainly keeps them.
pub spec fn State.is_consistent(self) -> Bool {
  messages_match_threads(@threads, @messages, @texts)
    and unread_matches_messages(@threads, @messages, @unread)
}

pub proof fn new_state_is_consistent() { claim State {}.is_consistent() }

// Someone with a delivery that they haven't opened has an unread mark, which their inbox lists.
pub proof fn unopened_delivery_is_marked(state: State, id: Text, number: Int, person: PersonId) {
  require state.is_consistent()
  claim if state.messages.row((id, number)) is some(message)
      and message.deliveries.any(sent => sent.person == person and not sent.is_opened) {
    state.unread.row((Int(person), id)) is not none
  }
}

// A thread's messages are numbered from 1 with no gaps, each has its text, and none is later than
// the thread's `last_post_at`.
pub spec fn messages_match_threads(threads: Threads, messages: Messages, texts: Texts) -> Bool {
  every id: Text {
    every number: Int {
      (messages.row((id, number)) is not none) == (1 <= number <= message_count(threads, id))
        and (texts.row((id, number)) is not none) == (1 <= number <= message_count(threads, id))
        and if messages.row((id, number)) is some(message) and threads.row(id) is some(thread) {
          message.posted_at <= thread.last_post_at
        }
    }
  }
}

// Everyone's unread count for a thread is the number of its deliveries that they haven't opened.
pub spec fn unread_matches_messages(
  threads: Threads,
  messages: Messages,
  unread: UnreadMarks,
) -> Bool {
  every id: Text {
    every person: PersonId {
      marks(unread, person, id) == unopened(messages, id, message_count(threads, id), person)
    }
  }
}

pub spec fn marks(unread: UnreadMarks, person: PersonId, id: Text) -> Int {
  unread.row((Int(person), id))?.count else 0
}

pub spec fn message_count(threads: Threads, id: Text) -> Int {
  threads.row(id)?.message_count else 0
}

// How many deliveries of a thread's first `count` messages a person hasn't opened.
pub spec fn unopened(messages: Messages, id: Text, count: Int, person: PersonId) -> Int {
  claim result >= 0
  claim every number in 1..=count { unopened_in(messages.row((id, number)), person) <= result }

  if count <= 0 { return 0 }
  unopened(messages, id, count - 1, person) + unopened_in(messages.row((id, count)), person)
}

pub spec fn unopened_in(row: Message?, person: PersonId) -> Int {
  if row is some(message) { unopened_among(message.deliveries, person) } else { 0 }
}

pub spec fn unopened_among(deliveries: [Delivery], person: PersonId) -> Int {
  deliveries.count(sent => sent.person == person and not sent.is_opened)
}

// Saving one message changes each count by just that message's deliveries.
pub proof fn unopened_after_saving(was: Messages, now: Messages, key: (Text, Int)) {
  require now.differs_only_at(was, key)
  claim every id: Text {
    every person: PersonId {
      every count: Size {
        unopened(now, id, count, person)
          == unopened(was, id, count, person)
            + if key.0 == id and 1 <= key.1 <= count {
              unopened_in(now.row(key), person) - unopened_in(was.row(key), person)
            } else {
              0
            }
      }
    }
  }
}
