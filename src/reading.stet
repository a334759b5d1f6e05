// What the routes show of threads. The proofs that it keeps private ones from outsiders, here and
// in privacy.stet, stop at the handlers, so keep that work out of them.
import error
import json { Json }
import server/store { Page }
import ./access { Viewer }
import ./messaging
import ./paging { Wanted }
import ./state { Channels, Placements, State, Topics, UnreadMarks, may_read }

pub data Summary {
  id: Text,
  channel: Text,
  title: Text,
  topics: Topics,
  message_count: Int,
  last_post_at: Moment,
  unread: Int,
  is_following: Bool,
}

pub Summary is Json

pub fn summary(state: State, viewer: Viewer, id: Str) -> Summary {
  error.found(find_summary(state, viewer, id))
}

// What the viewer may be shown of a thread.
pub spec fn visible(state: State, viewer: Viewer, id: Text) -> Summary? {
  if not may_read(state.placements, state.channels, viewer.id, id) { return none }
  thread = state.threads.row(id) else return none
  place = state.placements.row(id) else return none
  Summary {
    id,
    channel: place.channel,
    title: thread.title,
    topics: thread.topics,
    message_count: thread.message_count,
    last_post_at: thread.last_post_at,
    unread: state.unread.row((Int(viewer.id), id))?.count else 0,
    is_following: thread.followers.has(viewer.id),
  }
}

fn find_summary(state: State, viewer: Viewer, id: Str) -> Summary? {
  claim identical(result, visible(state, viewer, id))

  found = try access.find_thread(state, viewer, id)
  Summary {
    id: found.id,
    channel: found.channel_id,
    title: found.thread.title,
    topics: found.thread.topics,
    message_count: found.thread.message_count,
    last_post_at: found.thread.last_post_at,
    unread: state.unread_count(viewer.id, found.id),
    is_following: found.thread.followers.has(viewer.id),
  }
}

pub data Threads { threads: List<Summary>, next: Text? }
pub Threads is Json { writes_null = true }

pub fn in_channel(state: State, viewer: Viewer, id: Str, wanted: Wanted) -> Threads {
  _ = access.readable_channel(state, viewer, id)
  summaries(state, viewer, newest_in(state.placements, id, wanted))
}

// The threads in which the viewer has unread messages, with the latest delivery first.
pub fn inbox(state: State, viewer: Viewer, wanted: Wanted) -> Threads {
  claim every shown in result.threads { identical(visible(state, viewer, shown.id), some(shown)) }

  summaries(
    state,
    viewer,
    unread_by(state.unread, state.placements, state.channels, viewer, wanted),
  )
}

fn summaries(state: State, viewer: Viewer, ids: Page<Text>) -> Threads {
  claim identical(result.threads, ids.items.filter_map(id => visible(state, viewer, id)))
  claim identical(result.next, ids.next)

  Threads { threads: ids.items.filter_map(id => find_summary(state, viewer, id)), next: ids.next }
}

// These two aren't given the threads, so what's in one can't affect which are on a page.
fn newest_in(placements: Placements, channel_id: Str, wanted: Wanted) -> Page<Text> {
  rows = placements.all_with_key(it => it.channel, channel_id).reversed()
  rows.page(wanted.from, wanted.limit, (id, _) => id)
}

fn unread_by(
  unread: UnreadMarks,
  placements: Placements,
  channels: Channels,
  viewer: Viewer,
  wanted: Wanted,
) -> Page<Text> {
  rows = unread.all_by(it => it.inbox).under(Int(viewer.id)).reversed()
  rows.page(wanted.from, wanted.limit, ((_, id), _) => {
    if may_read(placements, channels, viewer.id, id) { some(copy id) } else { none }
  })
}

pub data MessageView { number: Int, author: Text, posted_at: Moment, text: Text, was_unread: Bool }

pub data Messages { messages: List<MessageView>, next: Text? }
pub Messages is Json { writes_null = true }

// Shows a page of a thread's messages, and records that they were opened.
pub fn open(edit state: State, viewer: Viewer, id: Str, wanted: Wanted) -> Messages {
  // Texts are shown only to someone who may read the thread, and only that thread's.
  claim if succeeds {
    may_read((old state).placements, (old state).channels, viewer.id, id)
      and every shown in result.messages { (old state).texts.row((id, shown.number)) == shown.text }
  }

  _ = access.thread(state, viewer, id)
  page = state.texts.all()
    .under(id)
    .page(wanted.from, wanted.limit, ((_, number), text) => (number, copy text))
  var messages = List<MessageView>()
  for (number, text) in page.items {
    invariant every shown in messages { (old state).texts.row((id, shown.number)) == shown.text }

    message = state.messages.get((id, number)) else panic("a text is saved with its message")
    messages.push(MessageView {
      number,
      author: state.name_of(message.author),
      posted_at: message.posted_at,
      text,
      was_unread: messaging.open(edit state, id, number, viewer.id),
    })
  }

  Messages { messages, next: page.next }
}
