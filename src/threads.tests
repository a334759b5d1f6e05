import tasks
import server/scenarios { power_loss, start }
import ./scenes {
  Billing, billing, joined, new_channel, new_thread, read_thread, signed_in, unread_in, with_server,
  write_in,
}

with scenarios

test "a thread and its replies survive a power loss, and are read in pages" {
  with_server(() => {
    boss = signed_in("boss")
    ann = joined(boss, "ann")
    channel = new_channel(boss, "billing", [])
    (first, second) = (new_thread(ann, channel, "fraud"), new_thread(ann, channel, "tax"))
    write_in(boss, first)
    power_loss()
    start([])

    listed = boss.get("/channels/{channel}/threads")
    expect listed.text_at("threads.0.id") == second
      and listed.int_at("threads.1.message_count") == 2

    page = ann.post("/threads/{first}/open?limit=1", "")
    expect page.text_at("messages.0.author") == "ann" and page.text_at("messages.0.text") == "Hello"
    last = ann.post("/threads/{first}/open?from={page.text_at("next")}", "")
    expect last.text_at("messages.0.author") == "boss" and last.json_at("next") == "null"
  })
}

test "a thread needs one to five different labels" {
  with_server(() => {
    boss = signed_in("boss")
    path = "/channels/{new_channel(boss, "billing", [])}/threads"
    for topics in [`[]`, `["a","a"]`, `["Fraud"]`, `["a","b","c","d","e","f"]`] {
      expect boss.post(path, `{"title":"t","text":"t","topics":` + topics + "}").status() == 400
    }

    expect boss.post(path, `{"title":"t","text":"t","topics":["a","b","c","d","e"]}`).status()
      == 201
  })
}

test "not even an administrator reads a private thread from outside" {
  with_server(() => {
    boss = signed_in("boss")
    (ann, bo) = (joined(boss, "ann"), joined(boss, "bo"))
    channel = new_channel(boss, "audit", ["ann"], is_private: true)
    thread = new_thread(ann, channel, "fraud")
    expect bo.get("/channels/{channel}/threads").status() == 404
    expect boss.get("/channels/{channel}/threads").status() == 403
    for outsider in [bo, boss] {
      expect outsider.get("/threads/{thread}").status() == 404
      expect outsider.post("/threads/{thread}/open", "").status() == 404
      expect outsider.post("/threads/{thread}/replies", `{"text":"t"}`).status() == 404
    }
  })
}

test "replies that are sent together each get their own number" {
  with_server(() => {
    boss = signed_in("boss")
    path = "/threads/{new_thread(boss, new_channel(boss, "billing", []), "tax")}/replies"
    replies = simulate(only: [], () => tasks.map_index(3, _ => boss.post(path, `{"text":"t"}`)))
    expect replies.map(each_reply => each_reply.int_at("number")).sorted() == [2, 3, 4]
  })
}

test "subscribers get unread marks, and opening clears just the messages that were shown" {
  with_server(() => {
    boss = signed_in("boss")
    (ann, bo) = (joined(boss, "ann"), joined(boss, "bo"))
    channel = new_channel(boss, "billing", ["ann", "boss"])
    older = new_thread(boss, channel, "tax")
    _ = new_thread(boss, channel, "fraud")
    write_in(boss, older)
    expect [ann, bo, boss].map(reader => unread_in(reader, older)) == [2, 0, 0]
    expect ann.get("/inbox").text_at("threads.0.id") == older

    for was_unread in ["true", "false"] {
      expect ann.post("/threads/{older}/open?limit=1", "").json_at("messages.0.was_unread")
        == was_unread
      expect unread_in(ann, older) == 1
    }

    expect ann.post("/threads/{older}/open", "").status() == 200
    expect unread_in(ann, older) == 0 and ann.get("/inbox").int_at("threads.size") == 1
  })
}

test "an opening that's repeated with its key isn't shown again" {
  with_server(() => {
    Billing { bo, tax, .. } = billing()
    retrying = bo.with_header("idempotency-key", "open")
    read_thread(retrying, tax[0])
    again = retrying.post("/threads/{tax[0]}/open", "")
    expect again.status() == 409 and again.text_at("error") == "already_done"
  })
}

test "writers and followers receive a thread without a subscription" {
  with_server(() => {
    boss = signed_in("boss")
    (ann, bo) = (joined(boss, "ann"), joined(boss, "bo"))
    thread = new_thread(ann, new_channel(boss, "billing", []), "tax")
    expect bo.put("/threads/{thread}/follow", "").status() == 204
    write_in(boss, thread)
    expect unread_in(ann, thread) == 1 and unread_in(bo, thread) == 1

    // A follower can change their mind, but a writer stays.
    for reader in [ann, bo] {
      expect reader.delete("/threads/{thread}/follow").status() == 204
    }

    write_in(boss, thread)
    expect unread_in(ann, thread) == 2 and unread_in(bo, thread) == 1
  })
}

test "a writer receives a private thread only while they're a member" {
  with_server(() => {
    boss = signed_in("boss")
    ann = joined(boss, "ann")
    channel = new_channel(boss, "audit", ["ann", "boss"], is_private: true)
    thread = new_thread(ann, channel, "fraud")
    write_in(boss, thread)
    expect boss.delete("/channels/{channel}/members/ann").status() == 204
    write_in(boss, thread)
    expect ann.get("/inbox").int_at("threads.size") == 0

    expect boss.put("/channels/{channel}/members/ann", "").status() == 204
    expect ann.delete("/channels/{channel}/subscription").status() == 204
    write_in(boss, thread)
    expect unread_in(ann, thread) == 2
  })
}

test "a reply that races with an opening is either shown or left unread" {
  with_server(() => {
    boss = signed_in("boss")
    ann = joined(boss, "ann")
    thread = new_thread(boss, new_channel(boss, "billing", ["ann"]), "tax")
    (opened, _) = simulate(only: [], () => {
      tasks.all(() => ann.post("/threads/{thread}/open", ""), () => write_in(boss, thread))
    })

    expect opened.int_at("messages.size") + unread_in(ann, thread) == 2
  })
}

test "the longest message is accepted from a client that escapes it" {
  with_server(() => {
    boss = signed_in("boss")
    thread = new_thread(boss, new_channel(boss, "billing", []), "tax")
    body = `{"text":"` + `\ud83d\ude00`.repeat(8_000) + `"}`
    expect boss.post("/threads/{thread}/replies", body).status() == 201
  })
}
