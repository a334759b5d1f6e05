import tasks
import server/scenarios { power_loss, start }
import ./scenes { joined, new_channel, new_thread, signed_in, with_server, write_in }

with scenarios

test "a thread and its replies survive a power loss, and are read in pages" {
  with_server(() => {
    boss = signed_in("boss")
    ann = joined(boss, "ann")
    channel = new_channel(boss, "billing", [])
    (first, second) = (new_thread(ann, channel, "fraud"), new_thread(ann, channel, "tax"))
    write_in(boss, first)
    power_loss()
    start([])

    listed = boss.get("/channels/{channel}/threads")
    expect listed.text_at("threads.0.id") == second
      and listed.int_at("threads.1.message_count") == 2

    page = ann.post("/threads/{first}/open?limit=1", "")
    expect page.text_at("messages.0.author") == "ann" and page.text_at("messages.0.text") == "Hello"
    last = ann.post("/threads/{first}/open?from={page.text_at("next")}", "")
    expect last.text_at("messages.0.author") == "boss" and last.json_at("next") == "null"
  })
}

test "a thread needs one to five different labels" {
  with_server(() => {
    boss = signed_in("boss")
    path = "/channels/{new_channel(boss, "billing", [])}/threads"
    for topics in [`[]`, `["a","a"]`, `["Fraud"]`, `["a","b","c","d","e","f"]`] {
      expect boss.post(path, `{"title":"t","text":"t","topics":` + topics + "}").status() == 400
    }

    expect boss.post(path, `{"title":"t","text":"t","topics":["a","b","c","d","e"]}`).status()
      == 201
  })
}

test "not even an administrator reads a private thread from outside" {
  with_server(() => {
    boss = signed_in("boss")
    (ann, bo) = (joined(boss, "ann"), joined(boss, "bo"))
    channel = new_channel(boss, "audit", ["ann"], is_private: true)
    thread = new_thread(ann, channel, "fraud")
    expect bo.get("/channels/{channel}/threads").status() == 404
    expect boss.get("/channels/{channel}/threads").status() == 403
    for outsider in [bo, boss] {
      expect outsider.get("/threads/{thread}").status() == 404
      expect outsider.post("/threads/{thread}/open", "").status() == 404
      expect outsider.post("/threads/{thread}/replies", `{"text":"t"}`).status() == 404
    }
  })
}

test "replies that are sent together each get their own number" {
  with_server(() => {
    boss = signed_in("boss")
    path = "/threads/{new_thread(boss, new_channel(boss, "billing", []), "tax")}/replies"
    replies = simulate(only: [], () => tasks.map_index(3, _ => boss.post(path, `{"text":"t"}`)))
    expect replies.map(each_reply => each_reply.int_at("number")).sorted() == [2, 3, 4]
  })
}
