// The routes for threads and their messages.
import json { Json }
import server/http { Created, Reply, Request, Response, SignedIn }
import server/verbs { Verbs }
import ./access { ReadableThread, Viewer }
import ./messaging
import ./paging { Wanted }
import ./state { MessageText, State, Title, Topics, database }

pub fn add_routes(edit router: http.Router<Text>) {
  router.read("GET /channels/:id/threads", list)
  router.write("POST /channels/:id/threads", create)
  router.read("GET /threads/:id", show)
  router.write("POST /threads/:id/replies", reply)
  router.write("POST /threads/:id/open", open)
  router.write("PUT /threads/:id/follow", follow)
  router.write("DELETE /threads/:id/follow", unfollow)
  router.read("GET /inbox", inbox)
}

data Summary is Json {
  id: Text,
  channel: Text,
  title: Text,
  topics: Topics,
  message_count: Int,
  last_post_at: Moment,
  unread: Int,
  is_following: Bool,
}

fn summary(state: State, viewer: Viewer, found: ReadableThread) -> Summary {
  Summary {
    id: found.id,
    channel: found.channel_id,
    title: found.thread.title,
    topics: found.thread.topics,
    message_count: found.thread.message_count,
    last_post_at: found.thread.last_post_at,
    unread: state.unread_count(viewer.id, found.id),
    is_following: found.thread.followers.has(viewer.id),
  }
}

data Threads { threads: List<Summary>, next: Text? }
Threads is Json { writes_null = true }

fn list(caller: SignedIn<Text>, request: Request, id: Str, wanted: Wanted) -> Threads {
  database.read(request, state => {
    viewer = access.viewer_for(state, caller)
    _ = access.readable_channel(state, viewer, id)
    rows = state.placements.all_with_key(it => it.channel, id).reversed()
    page = rows.page(wanted.from, wanted.limit, (thread_id, _) => {
      summary(state, viewer, try access.find_thread(state, viewer, thread_id))
    })

    Threads { threads: page.items, next: page.next }
  })
}

// The threads in which the caller has unread messages, with the latest delivery first.
fn inbox(caller: SignedIn<Text>, request: Request, wanted: Wanted) -> Threads {
  database.read(request, state => {
    viewer = access.viewer_for(state, caller)
    rows = state.unread.all_by(it => it.inbox).under(Int(viewer.id)).reversed()
    page = rows.page(wanted.from, wanted.limit, ((_, thread_id), _) => {
      summary(state, viewer, try access.find_thread(state, viewer, thread_id))
    })

    Threads { threads: page.items, next: page.next }
  })
}

fn show(caller: SignedIn<Text>, request: Request, id: Str) -> Summary {
  database.read(request, state => {
    viewer = access.viewer_for(state, caller)
    summary(state, viewer, access.thread(state, viewer, id))
  })
}

data NewThread is Json { title: Title, topics: Topics, text: MessageText }

fn create(caller: SignedIn<Text>, request: Request, id: Str, new: NewThread) -> Response {
  database.write(request, caller, (state, tx) => {
    viewer = access.writer_for(state, tx)
    access.readable_channel(state, viewer, id).check_in_use()
    thread_id = tx.new_id()
    messaging.add_thread(edit state, thread_id, id, new.title, new.topics, tx.now)
    _ = messaging.post(edit state, thread_id, viewer.id, new.text, tx.now)
    Created(summary(state, viewer, access.thread(state, viewer, thread_id))).respond()
  })
}

data NewReply is Json { text: MessageText }
data Posted is Json { number: Int }

fn reply(caller: SignedIn<Text>, request: Request, id: Str, new: NewReply) -> Response {
  database.write(request, caller, (state, tx) => {
    viewer = access.writer_for(state, tx)
    _ = access.thread(state, viewer, id)
    number = messaging.post(edit state, id, viewer.id, new.text, tx.now)
    Created(Posted { number }).respond()
  })
}

data MessageView is Json {
  number: Int,
  author: Text,
  posted_at: Moment,
  text: Text,
  was_unread: Bool = false,
}

data Messages { messages: List<MessageView>, next: Text? }
Messages is Json { writes_null = true }

// This is the only route that shows a message's text, so a recipient can't read one unrecorded.
fn open(caller: SignedIn<Text>, request: Request, id: Str, wanted: Wanted) -> Response {
  database.write(request, caller, (state, tx) => {
    viewer = access.writer_for(state, tx)
    _ = access.thread(state, viewer, id)
    var page = state.texts.all().under(id).page(wanted.from, wanted.limit, ((_, number), text) => {
      message = state.messages.get((id, number)) else panic("a text is saved with its message")
      MessageView {
        number,
        author: state.name_of(message.author),
        posted_at: message.posted_at,
        text,
      }
    })

    for edit shown in page.items {
      shown.was_unread = messaging.open(edit state, id, shown.number, viewer.id)
    }

    // A stored reply would keep a copy of the texts, and show them to someone who has since lost
    // access.
    tx.mark_response_secret()
    http.json_of(200, Messages { messages: page.items, next: page.next })
  })
}

fn follow(caller: SignedIn<Text>, request: Request, id: Str) -> Response {
  set_following(caller, request, id, true)
}

fn unfollow(caller: SignedIn<Text>, request: Request, id: Str) -> Response {
  set_following(caller, request, id, false)
}

fn set_following(
  caller: SignedIn<Text>,
  request: Request,
  id: Str,
  is_following: Bool,
) -> Response {
  database.write(request, caller, (state, tx) => {
    viewer = access.writer_for(state, tx)
    _ = access.thread(state, viewer, id)
    messaging.set_following(edit state, id, viewer.id, is_following)
    http.empty(204)
  })
}
