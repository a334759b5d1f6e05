// The routes for threads and their messages.
import json { Json }
import server/http { Created, Reply, Request, Response, SignedIn }
import server/verbs { Verbs }
import ./access
import ./messaging
import ./moving
import ./paging { Wanted }
import ./reading { Summary, Threads }
import ./state { MessageText, Title, Topics, database }

pub fn add_routes(edit router: http.Router<Text>) {
  router.read("GET /channels/:id/threads", list)
  router.write("POST /channels/:id/threads", create)
  router.read("GET /threads/:id", show)
  router.write("POST /threads/:id/replies", reply)
  router.write("POST /threads/:id/open", open)
  router.write("POST /threads/:id/move", move)
  router.write("PUT /threads/:id/follow", follow)
  router.write("DELETE /threads/:id/follow", unfollow)
  router.read("GET /inbox", inbox)
}

fn list(caller: SignedIn<Text>, request: Request, id: Str, wanted: Wanted) -> Threads {
  database.read(
    request,
    state => reading.in_channel(state, access.viewer_for(state, caller), id, wanted),
  )
}

fn inbox(caller: SignedIn<Text>, request: Request, wanted: Wanted) -> Threads {
  database.read(request, state => reading.inbox(state, access.viewer_for(state, caller), wanted))
}

fn show(caller: SignedIn<Text>, request: Request, id: Str) -> Summary {
  database.read(request, state => reading.summary(state, access.viewer_for(state, caller), id))
}

data NewThread is Json { title: Title, topics: Topics, text: MessageText }

fn create(caller: SignedIn<Text>, request: Request, id: Str, new: NewThread) -> Response {
  database.write(request, caller, (state, tx) => {
    viewer = access.writer_for(state, tx)
    _ = access.writable_channel(state, viewer, id)
    thread_id = tx.new_id()
    messaging.add_thread(edit state, thread_id, id, new.title, new.topics, tx.now)
    _ = messaging.post(edit state, thread_id, viewer.id, new.text, tx.now)
    Created(reading.summary(state, viewer, thread_id)).respond()
  })
}

data NewReply is Json { text: MessageText }
data Posted is Json { number: Int }

fn reply(caller: SignedIn<Text>, request: Request, id: Str, new: NewReply) -> Response {
  database.write(request, caller, (state, tx) => {
    viewer = access.writer_for(state, tx)
    _ = access.thread(state, viewer, id)
    number = messaging.post(edit state, id, viewer.id, new.text, tx.now)
    Created(Posted { number }).respond()
  })
}

// This is the only route that shows a message's text, so a recipient can't read one unrecorded.
fn open(caller: SignedIn<Text>, request: Request, id: Str, wanted: Wanted) -> Response {
  database.write(request, caller, (state, tx) => {
    page = reading.open(edit state, access.writer_for(state, tx), id, wanted)

    // A stored reply would keep a copy of the texts, and show them to someone who has since lost
    // access.
    tx.mark_response_secret()
    http.json_of(200, page)
  })
}

data Destination is Json { channel: Text }

fn move(caller: SignedIn<Text>, request: Request, id: Str, to: Destination) -> Response {
  database.write(request, caller, (state, tx) => {
    viewer = access.writer_for(state, tx)
    moving.move_thread(edit state, viewer, id, to.channel)
    http.json_of(200, reading.summary(state, viewer, id))
  })
}

fn follow(caller: SignedIn<Text>, request: Request, id: Str) -> Response {
  set_following(caller, request, id, true)
}

fn unfollow(caller: SignedIn<Text>, request: Request, id: Str) -> Response {
  set_following(caller, request, id, false)
}

fn set_following(
  caller: SignedIn<Text>,
  request: Request,
  id: Str,
  is_following: Bool,
) -> Response {
  database.write(request, caller, (state, tx) => {
    viewer = access.writer_for(state, tx)
    _ = access.thread(state, viewer, id)
    messaging.set_following(edit state, id, viewer.id, is_following)
    http.empty(204)
  })
}
