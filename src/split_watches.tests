// The watches that a split suggests and gives, and what watches do to its counts.
import json
import server/scenarios
import ./scenes {
  Billing, PartBody, accept_proposal, add_threads, billing, counts_in, halves, joined,
  labelled_thread, new_channel, new_thread, propose, read_thread, restart, reviewed, signed_in,
  split_of, unread_in, watch, watching_in, with_server,
}

with scenarios

const example_watches = `[{"name":"ann","topics":["tax"]},{"name":"bo","topics":["fraud"]}]`

test "a split suggests watches, which bring people their topics from the parts that drop them" {
  with_server(() => {
    Billing { boss, ann, bo, .. } = billing()
    shown = reviewed(boss)
    expect counts_in(shown) == [10, 20, 10, 10, 0, 0]
      and shown.json_at("watches") == example_watches

    (fraud, tax) = halves(accept_proposal(boss, reviewed(boss)))
    expect watching_in(ann, fraud) == `["tax"]` and watching_in(ann, tax) == "[]"
    notices = ann.get("/suggestions")
    expect [0, 1].map(at => notices.json_at("suggestions.{at}.watching")) == [`["tax"]`, "[]"]

    threads = [
      labelled_thread(boss, fraud, ["fraud", "tax"]),
      new_thread(boss, fraud, "tax"),
      new_thread(boss, fraud, "fraud"),
    ]
    expect threads.map(thread => unread_in(ann, thread)) == [1, 1, 0]
    expect threads.map(thread => unread_in(bo, thread)) == [1, 1, 1]
  })
}

test "what a suggested or a held watch would preserve is neither saved nor lost" {
  with_server(() => {
    Billing { boss, ann, bo, channel, .. } = billing()
    both = List.filled_by(2, _ => labelled_thread(boss, channel, ["fraud", "tax"]))
    for thread in both { read_thread(bo, thread) }
    read_thread(ann, both[0])
    expect counts_in(reviewed(boss)) == [12, 24, 13, 10, 0, 0]

    watch(bo, channel, ["tax"])
    shown = reviewed(boss)
    expect counts_in(shown) == [12, 24, 13, 5, 0, 0] and shown.json_at("watches") == example_watches
    (fraud, tax) = halves(accept_proposal(boss, reviewed(boss)))
    expect watching_in(bo, tax) == `["fraud","tax"]` and watching_in(bo, fraud) == `["tax"]`
  })
}

test "a watcher who opens everything is counted, but doesn't change the split" {
  with_server(() => {
    boss = signed_in("boss")
    (bo, ann, cy) = (joined(boss, "bo"), joined(boss, "ann"), joined(boss, "cy"))
    channel = new_channel(boss, "billing", ["bo", "ann"])
    watch(cy, channel, ["tax", "fraud"])
    _ = add_threads(boss, channel, "tax", 5, [ann, cy])
    _ = add_threads(boss, channel, "fraud", 5, [bo, cy])

    shown = reviewed(boss)
    expect counts_in(shown) == [10, 30, 20, 10, 0, 0]
      and shown.json_at("watches") == example_watches
    expect [0, 1].map(at => shown.json_at("parts.{at}.dropped")) == [`["ann"]`, `["bo"]`]
    (fraud, tax) = halves(accept_proposal(boss, reviewed(boss)))
    expect watching_in(cy, channel) == "[]"
    for part in [fraud, tax] {
      expect watching_in(cy, part) == `["fraud","tax"]`
      expect cy.get("/channels/{part}").json_at("is_subscribed") == "false"
    }
  })
}

test "ten watches are suggested at most, and only someone who still subscribes gets them" {
  with_server(() => {
    boss = signed_in("boss")
    (ann, bo) = (joined(boss, "ann"), joined(boss, "bo"))
    channel = new_channel(boss, "billing", ["ann", "bo"])
    topics = List<Text>.filled_by(12, at => "t{(at + 1).zero_pad(2)}")
    for topic in topics + ["t12", "t12"] { read_thread(ann, new_thread(boss, channel, topic)) }
    _ = add_threads(boss, channel, "fraud", 5, [bo])

    parts = [PartBody { name: "most", topics }, PartBody { name: "fraud", topics: ["fraud"] }]
    made = propose(boss, split_of(channel, parts))
    expect counts_in(made) == [19, 38, 19, 19, 0, 0]
    expect made.json_at("watches.0.topics") == json.encode(topics[..9] + ["t12"])
    expect made.json_at("watches.1") == `{"name":"bo","topics":["fraud"]}`

    expect ann.delete("/channels/{channel}/subscription").status() == 204
    accepted = accept_proposal(boss, made)
    restart()
    ids = [0, 1].map(at => accepted.text_at("parts.{at}.channel"))
    expect ids.map(id => watching_in(ann, id)) == ["[]", "[]"]
    expect ids.map(id => watching_in(bo, id)) == [`["fraud"]`, "[]"]
  })
}

test "suggested watches are given even beyond 20" {
  with_server(() => {
    Billing { boss, ann, channel, .. } = billing()
    for number in 0..20 { watch(ann, channel, ["label-{number}"]) }
    (fraud, tax) = halves(accept_proposal(boss, reviewed(boss)))
    expect [fraud, tax].map(id => ann.get("/channels/{id}").int_at("watching.size")) == [21, 20]
  })
}
