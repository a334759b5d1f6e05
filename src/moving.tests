import tasks
import server/saved_state
import server/scenarios { TestClient }
import ./samples { add_open_channel, people, start_thread }
import ./scenes {
  Billing, accept_proposal, billing, channel_of, counts_in, halves, halving_of, joined, move,
  new_channel, new_thread, path_of, propose, restart, reviewed, signed_in, thread_count, unread_in,
  watch, watching_in, with_server, write_in,
}
import ./state { Channel, Placement }

with scenarios

// Ann and Bo subscribe to fraud, and Cy to tax. Ann has started a thread on tax in fraud.
data Misplaced {
  boss: TestClient,
  ann: TestClient,
  bo: TestClient,
  cy: TestClient,
  fraud: Text,
  tax: Text,
  thread: Text,
}

fn misplaced() -> Misplaced {
  boss = signed_in("boss")
  (ann, bo, cy) = (joined(boss, "ann"), joined(boss, "bo"), joined(boss, "cy"))
  (fraud, tax) = (new_channel(boss, "fraud", ["ann", "bo"]), new_channel(boss, "tax", ["cy"]))
  Misplaced { boss, ann, bo, cy, fraud, tax, thread: new_thread(ann, fraud, "tax") }
}

fn ids_in(reader: TestClient, channel: Str) -> List<Text> {
  reply = reader.get("/channels/{channel}/threads")
  List.filled_by(reply.int_at("threads.size"), at => reply.text_at("threads.{at}.id"))
}

test "a moved thread keeps its unread marks, and later messages go to its new channel" {
  with_server(() => {
    Misplaced { boss, ann, bo, cy, fraud, tax, thread } = misplaced()
    shown = ann.get("/threads/{thread}").body
    moved = move(ann, thread, tax)
    expect moved.status() == 200 and moved.text_at("id") == thread
    expect moved.text_at("channel") == tax and moved.body == shown.replace(fraud, tax)
    expect moved.body == ann.get("/threads/{thread}").body
    expect ids_in(ann, tax) == [thread] and ids_in(ann, fraud).is_empty()

    inbox = bo.get("/inbox")
    expect inbox.text_at("threads.0.id") == thread and inbox.text_at("threads.0.channel") == tax
    expect inbox.int_at("threads.0.unread") == 1 and cy.get("/inbox").int_at("threads.size") == 0

    write_in(boss, thread)
    expect [ann, bo, cy].map(reader => unread_in(reader, thread)) == [1, 1, 1]
    expect cy.post("/threads/{thread}/open", "").int_at("messages.size") == 2
  })
}

test "a moved thread keeps its followers, and leaves its old channel's watchers behind" {
  with_server(() => {
    Misplaced { boss, ann, bo, fraud, tax, thread, .. } = misplaced()
    (di, eve) = (joined(boss, "di"), joined(boss, "eve"))
    expect bo.put("/threads/{thread}/follow", "").status() == 204
    watch(di, fraud, ["tax"])
    watch(eve, tax, ["tax"])
    expect move(ann, thread, tax).status() == 200
    write_in(ann, thread)

    expect [bo, eve, di].map(reader => unread_in(reader, thread)) == [2, 1, 0]
    expect watching_in(di, fraud) == `["tax"]` and watching_in(di, tax) == "[]"
  })
}

test "only its starter or an administrator moves a thread, and only to a channel that exists" {
  with_server(() => {
    Misplaced { boss, ann, bo, fraud, tax, thread, .. } = misplaced()
    write_in(bo, thread)
    for channel in [tax, fraud, "unknown"] { expect move(bo, thread, channel).status() == 403 }
    expect move(ann, "unknown", tax).status() == 404
    expect move(ann, thread, "unknown").status() == 404
    expect ann.post("/threads/{thread}/move", `{}`).status() == 400
    expect channel_of(ann, thread) == fraud

    for _ in 0..2 {
      moved = move(boss, thread, tax)
      expect moved.status() == 200 and moved.text_at("channel") == tax
    }

    expect move(ann, thread, fraud).status() == 200 and channel_of(ann, thread) == fraud
  })
}

test "a moved thread is listed by when it was started, even after a restart" {
  with_server(() => {
    boss = signed_in("boss")
    (ann, cy) = (joined(boss, "ann"), joined(boss, "cy"))
    (fraud, tax) = (new_channel(boss, "fraud", []), new_channel(boss, "tax", []))
    oldest = new_thread(cy, tax, "tax")
    moved = new_thread(ann, fraud, "tax")
    newest = new_thread(cy, tax, "tax")
    expect move(ann, moved, tax).status() == 200
    restart()
    expect ids_in(ann, tax) == [newest, moved, oldest]
  })
}

test "a thread moves only between channels that the same people may read" {
  with_server(() => {
    Misplaced { boss, ann, fraud, thread, .. } = misplaced()
    audit = new_channel(boss, "audit", ["ann", "bo", "boss"], is_private: true)
    twin = new_channel(boss, "twin", ["boss", "bo", "ann"], is_private: true)
    wider = new_channel(boss, "wider", ["ann", "bo", "boss", "cy"], is_private: true)
    narrower = new_channel(boss, "narrower", ["ann", "boss"], is_private: true)

    secret = new_thread(ann, audit, "tax")
    for mover in [ann, boss] {
      for (id, to) in [(secret, fraud), (secret, wider), (secret, narrower), (thread, wider)] {
        refused = move(mover, id, to)
        expect refused.status() == 409 and refused.text_at("error") == "different_access"
        expect refused.text_at("message").contains("the same people may read")
      }
    }

    expect channel_of(ann, secret) == audit and channel_of(ann, thread) == fraud
    expect move(ann, secret, twin).text_at("channel") == twin
  })
}

test "an outsider can't move a thread out of a private channel, or into one" {
  with_server(() => {
    Misplaced { boss, ann, bo, thread, .. } = misplaced()
    audit = new_channel(boss, "audit", ["ann"], is_private: true)
    twin = new_channel(boss, "twin", ["ann"], is_private: true)
    secret = new_thread(ann, audit, "tax")
    for channel in [audit, twin] {
      expect boss.delete("/channels/{channel}/members/ann").status() == 204
    }

    for outsider in [ann, bo, boss] { expect move(outsider, secret, twin).status() == 404 }
    for (outsider, status) in [(ann, 404), (boss, 403)] {
      posted = outsider.post("/channels/{audit}/threads", `{"title":"t","topics":["t"],"text":"t"}`)
      refused = move(outsider, thread, audit)
      expect refused.status() == status and refused.body == posted.body
    }
  })
}

test "a full channel takes no more threads, but its own may stay or leave" {
  var state = State {}
  state.add_person("ann", "ann")
  for name in ["full", "other"] { add_open_channel(edit state, name, []) }
  state.add_channel("audit", Channel {
    name: "audit",
    access: :private(people([0])),
    subscribers: Set(),
  })

  last = start_thread(edit state, "other", "tax", 0)
  extra = start_thread(edit state, "other", "tax", 0)
  secret = start_thread(edit state, "audit", "tax", 0)
  for number in 1..50_000 {
    state.placements.insert("filler-{number}", Placement { channel: "full", main_topic: "tax" })
  }

  ann = access.writer_for(state, saved_state.fake_tx("ann", Moment.epoch()))
  for _ in 0..2 { move_thread(edit state, ann, last, "full") }
  for thread in [extra, secret] {
    expect move_thread(edit state, ann, thread, "full") fails error.Error {
      status: 409,
      reason: "A channel holds at most 50,000 threads.",
      ..,
    }
  }

  move_thread(edit state, ann, last, "other")
  move_thread(edit state, ann, extra, "full")
  expect state.thread_count("full") == 50_000
}

test "a saved proposal outlasts a move, and a later replay counts the thread in its new channel" {
  with_server(() => {
    Billing { boss, channel, tax, .. } = billing()
    proposal = reviewed(boss)
    other = new_channel(boss, "other", [])
    expect move(boss, tax[0], other).status() == 200

    expect counts_in(boss.get(path_of(proposal))) == [10, 20, 10, 10, 0, 0]
    expect counts_in(propose(boss, halving_of(channel))) == [9, 18, 9, 5, 0, 0]
    expect counts_in(propose(boss, halving_of(other))) == [1, 2, 1, 0, 0, 0]

    (for_fraud, for_tax) = halves(accept_proposal(boss, proposal))
    expect [for_fraud, for_tax, other].map(id => thread_count(boss, id)) == [5, 4, 1]
  })
}

test "an acceptance takes along a thread that was moved in after the proposal" {
  with_server(() => {
    Billing { boss, channel, .. } = billing()
    thread = new_thread(boss, new_channel(boss, "other", []), "tax")
    proposal = reviewed(boss)
    expect move(boss, thread, channel).status() == 200

    accepted = accept_proposal(boss, proposal)
    expect counts_in(accepted) == [10, 20, 10, 10, 0, 0]
    expect channel_of(boss, thread) == halves(accepted).1
  })
}

test "after a split, a thread moves to any part whatever its labels, but not to the old channel" {
  with_server(() => {
    Billing { boss, bo, channel, tax, .. } = billing()
    (for_fraud, _) = halves(accept_proposal(boss, reviewed(boss)))
    refused = move(boss, tax[0], channel)
    expect refused.status() == 409 and refused.text_at("error") == "replaced"

    moved = move(boss, tax[0], for_fraud)
    expect moved.status() == 200 and moved.text_at("channel") == for_fraud
    expect moved.json_at("topics") == `["tax"]` and unread_in(bo, tax[0]) == 1
  })
}

test "of moves that race with a split, one out is kept, and one in is taken along or refused" {
  with_server(() => {
    boss = signed_in("boss")
    (channel, other) = (new_channel(boss, "billing", []), new_channel(boss, "other", []))
    (leaving, coming) = (new_thread(boss, channel, "tax"), new_thread(boss, other, "tax"))
    proposal = propose(boss, halving_of(channel))
    (accepted, (left, came)) = simulate(
      only: [],
      () => tasks.all(
        () => accept_proposal(boss, proposal),
        () => tasks.all(() => move(boss, leaving, other), () => move(boss, coming, channel)),
      ),
    )

    expect left.status() == 200 and channel_of(boss, leaving) == other
    expect came.status() == 200 or came.text_at("error") == "replaced"
    expect channel_of(boss, coming) == if came.status() == 200 { halves(accepted).1 } else { other }
  })
}

test "a reply that races with a move goes to just one of the two channels" {
  with_server(() => {
    Misplaced { boss, ann, bo, cy, tax, thread, .. } = misplaced()
    (moved, _) = simulate(only: [], () => {
      tasks.all(() => move(ann, thread, tax), () => write_in(boss, thread))
    })

    is_reply_first = moved.int_at("message_count") == 2
    expect [ann, bo, cy].map(reader => unread_in(reader, thread))
      == if is_reply_first { [1, 2, 0] } else { [1, 1, 1] }
  })
}

test "a move that races with a new member is made first, or is refused" {
  with_server(() => {
    boss = signed_in("boss")
    ann = joined(boss, "ann")
    audit = new_channel(boss, "audit", ["boss"], is_private: true)
    twin = new_channel(boss, "twin", ["boss"], is_private: true)
    thread = new_thread(boss, audit, "tax")
    (moved, _) = simulate(only: [], () => {
      tasks.all(() => move(boss, thread, twin), () => boss.put("/channels/{twin}/members/ann", ""))
    })

    expect moved.status() == 200 or moved.text_at("error") == "different_access"
    expect ann.get("/threads/{thread}").status() == if moved.status() == 200 { 200 } else { 404 }
  })
}
